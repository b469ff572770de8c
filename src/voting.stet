// Votes, and the verdict that the last of them brings.
import calls
import server/backend { Tx }
import server/private_rows { Private }
import ./access
import ./ladder { Comparison }
import ./roles { Role }
import ./state { Ballot, State, Verdict, VoteCount }

// `number` is the comparison that the voter was looking at, and `stronger` is an exhibit number.
export mutation vote(edit db: State, edit tx: Tx, number: Int, stronger: Int) {
  // The rules can't see a request or a refusal. So this says that a vote is refused just when it
  // has to be, and is otherwise saved as it was cast.
  spec deadline = (old db).bench.calls.row((number, (old tx).user_id))?.deadline
  spec account = (old tx).members.get((old tx).user_id)
  claim succeeds
    == (account is some(voter)
      and is_fair_vote(old db, (old tx).user_id, voter.role, number, stronger)
      and not (deadline is some(at) and at <= (old tx).now))
  claim if succeeds { db.has_vote(number, tx.user_id, stronger) }

  who = access.actor(tx)
  waiting = open_comparison(db, number)
  access.check_may_vote(db, who, waiting, tx.now)
  if stronger != waiting.newcomer and stronger != waiting.rival {
    fail calls.invalid("That entry isn't in this comparison.")
  }

  db.ballots.insert((number, who.id), Private(who.id, Ballot { stronger }))
  db.bench.end_call(number, who.id)
  if access.final_tally(db, waiting) is some(for_newcomer) {
    decide(edit db, waiting, for_newcomer, tx.now)
  }
}

pub spec fn is_fair_vote(db: State, voter_id: Text, rank: Int, number: Int, stronger: Int) -> Bool {
  db.ladder.comparison() is some(waiting)
    and waiting.number == number
    and db.verdicts.row(number) is none
    and (stronger == waiting.newcomer or stronger == waiting.rival)
    and Role.student.rank() <= rank < Role.instructor.rank()
    and not db.is_paused
    and (not db.bench.is_calling or db.bench.calls.row((number, voter_id)) is not none)
    and db.ballots.row((number, voter_id)) is none
    and not db.is_work_of(waiting.newcomer, voter_id)
    and not db.is_work_of(waiting.rival, voter_id)
}

fn open_comparison(db: State, number: Int) -> Comparison {
  if db.verdicts.has(number) {
    fail calls.invalid("That comparison has already been decided, so your vote wasn't counted.")
  }

  if db.ladder.comparison() is some(waiting) and waiting.number == number { return waiting }
  if not (1 <= number <= db.ladder.last_comparison) {
    fail calls.not_found("There's no such comparison.")
  }

  fail calls.invalid(
    "That comparison was called off when an entry was taken out, so your vote wasn't counted."
  )
}

fn decide(edit db: State, decided: Comparison, for_newcomer: VoteCount, now: Moment) {
  verdict = Verdict(decided, for_newcomer, db.ladder.range(), now)
  db.ladder.decide(verdict.newcomer_won())
  db.verdicts.insert(decided.number, verdict)
}
