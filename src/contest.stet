// The contest as it stands.
import server/backend { User }
import ./access
import ./access { Member, Turn }
import ./exhibits
import ./exhibits { Exhibit }
import ./ladder { Comparison, Range }
import ./state { State }
import ./voting

// The comparison that's waiting. `votes` is how many are in, whichever way they went.
pub data Waiting {
  number: Int,
  newcomer: Exhibit,
  rival: Exhibit,
  range: Range,
  votes: Int,
  turn: Turn,
}

pub data Overview {
  ranking: List<Exhibit>,
  waiting: Waiting?,
  up_next: List<Exhibit>,
  is_paused: Bool,
}

export query overview(user: User, db: State) -> Overview {
  // The rules are about what's saved, so this says that the class is sent just that.
  claim if succeeds { result.ranking.map(it => it.number) == db.ladder.ranking }
  claim if succeeds {
    result.waiting.map(it => Comparison {
      number: it.number,
      newcomer: it.newcomer.number,
      rival: it.rival.number,
    }) == db.ladder.comparison()
  }

  // A reader whose vote the server would take is offered one.
  claim if succeeds and result.waiting is some(it) {
    if voting.is_fair_vote(db, user.id, user.role, it.number, it.newcomer.number) {
      it.turn is :may_vote
    }
  }

  who = access.viewer(user)
  behind_newcomer = db.ladder.queue[min(1, db.ladder.queue.size)..]
  Overview {
    ranking: db.ladder.ranking.map(number => exhibits.shown(db, who, number)),
    waiting: db.ladder.comparison().map(comparison => shown(db, who, comparison)),
    up_next: behind_newcomer.map(number => exhibits.shown(db, who, number)),
    is_paused: db.is_paused,
  }
}

fn shown(db: State, who: Member, comparison: Comparison) -> Waiting {
  Waiting {
    number: comparison.number,
    newcomer: exhibits.shown(db, who, comparison.newcomer),
    rival: exhibits.shown(db, who, comparison.rival),
    range: db.ladder.range(),
    votes: db.ballots.count_under(comparison.number),
    turn: access.turn(db, who, comparison),
  }
}
