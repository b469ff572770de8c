// The contest as it stands.
import server/backend { User }
import ./access
import ./exhibits
import ./exhibits { Exhibit }
import ./state { State }

// The first in the `queue` is the newcomer that's being placed.
pub data Overview { ranking: List<Exhibit>, queue: List<Exhibit> }

export query overview(user: User, db: State) -> Overview {
  who = access.viewer(user)
  Overview {
    ranking: db.ladder.ranking.map(number => exhibits.shown(db, who, number)),
    queue: db.ladder.queue.map(number => exhibits.shown(db, who, number)),
  }
}
