// The contest as it stands.
import server/backend { User }
import ./access
import ./access { Member, Turn }
import ./exhibits
import ./exhibits { Exhibit }
import ./ladder { Comparison, Range }
import ./state { State }

// The comparison that's waiting. `votes` is how many are in, whichever way they went.
pub data Waiting {
  number: Int,
  newcomer: Exhibit,
  rival: Exhibit,
  range: Range,
  votes: Int,
  turn: Turn,
}

// The first in the `queue` is the newcomer that's being placed.
pub data Overview { ranking: List<Exhibit>, queue: List<Exhibit>, waiting: Waiting? }

export query overview(user: User, db: State) -> Overview {
  who = access.viewer(user)
  Overview {
    ranking: db.ladder.ranking.map(number => exhibits.shown(db, who, number)),
    queue: db.ladder.queue.map(number => exhibits.shown(db, who, number)),
    waiting: db.ladder.comparison().map(comparison => shown(db, who, comparison)),
  }
}

fn shown(db: State, who: Member, comparison: Comparison) -> Waiting {
  Waiting {
    number: comparison.number,
    newcomer: exhibits.shown(db, who, comparison.newcomer),
    rival: exhibits.shown(db, who, comparison.rival),
    range: db.ladder.range(),
    votes: db.ballots.count_under(comparison.number),
    turn: access.turn(db, who, comparison),
  }
}
