// Votes, and the verdict that the last of them brings.
import calls
import server/backend { Tx }
import server/private_rows { Private }
import ./access
import ./ladder { Comparison }
import ./state { Ballot, State, Verdict, VoteCount }

// `number` is the comparison that the voter was looking at, and `stronger` is an exhibit number.
export mutation vote(edit db: State, edit tx: Tx, number: Int, stronger: Int) {
  who = access.actor(tx)
  waiting = open_comparison(db, number)
  access.check_may_vote(db, who, waiting)
  if stronger != waiting.newcomer and stronger != waiting.rival {
    fail calls.invalid("That entry isn't in this comparison.")
  }

  db.ballots.insert((number, who.id), Private(who.id, Ballot { stronger }))
  if access.final_tally(db, waiting) is some(for_newcomer) {
    decide(edit db, waiting, for_newcomer, tx.now)
  }
}

fn open_comparison(db: State, number: Int) -> Comparison {
  if db.verdicts.has(number) {
    fail calls.invalid("That comparison has already been decided, so your vote wasn't counted.")
  }

  if db.ladder.comparison() is some(waiting) and waiting.number == number { return waiting }
  if not (1 <= number <= db.ladder.last_comparison) {
    fail calls.not_found("There's no such comparison.")
  }

  fail calls.invalid(
    "That comparison was called off when an entry was taken out, so your vote wasn't counted."
  )
}

fn decide(edit db: State, decided: Comparison, for_newcomer: VoteCount, now: Moment) {
  verdict = Verdict(decided, for_newcomer, db.ladder.range(), now)
  db.ladder.decide(verdict.newcomer_won())
  db.verdicts.insert(decided.number, verdict)
}
