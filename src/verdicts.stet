// The record of decided comparisons, which the whole class can read.
import fields
import server/backend { User }
import ./access
import ./access { Member }
import ./ladder { Range }
import ./state { State }

pub data Side { number: Int, title: Text }

// `range` is the newcomer's, just before. `my_vote` is an exhibit number, if the reader judged it.
pub data Verdict {
  key number: Int,
  winner: Side,
  loser: Side,
  newcomer_won: Bool,
  range: Range,
  at: Moment,
  my_vote: Int?,
}

pub Verdict is fields.Fields

const latest_count = 4

// Both of these give the newest first.
export query all(user: User, db: State) -> List<Verdict> {
  who = access.viewer(user)
  all_shown(db, who, db.verdicts.all().reversed().to_list())
}

export query latest(user: User, db: State) -> List<Verdict> {
  who = access.viewer(user)
  all_shown(db, who, db.verdicts.all().reversed().limit(latest_count).to_list())
}

// This takes a list, since the proofs in privacy.stet can't follow a walk that reads the ballots.
pub fn all_shown(db: State, who: Member, rows: [(Int, state.Verdict)]) -> List<Verdict> {
  rows.map(((number, saved)) => shown(db, who, number, saved))
}

pub fn shown(db: State, who: Member, number: Int, saved: state.Verdict) -> Verdict {
  claim (result.winner.number, result.loser.number) == (saved.winner(), saved.loser())

  Verdict {
    number,
    winner: side(db, saved.winner()),
    loser: side(db, saved.loser()),
    newcomer_won: saved.newcomer_won(),
    range: saved.range,
    at: saved.at,
    my_vote: access.own_vote(db, who, number),
  }
}

fn side(db: State, number: Int) -> Side { Side { number, title: db.entry(number).illusion.title } }
