// What's proved of the contest as a whole, by the `proved require` lines in rules.stet. None of
// this runs, so it can speak of every row that has ever been saved.
part of state

// ## True of a new contest, and kept true by every change

spec fn State.has_every_entry(self) -> Bool {
  every number: Int {
    if @ladder.has(number) { @entries.row(number) is not none }
  }
}

// The queue is in the order of admission, so nothing gets ahead of the newcomer.
spec fn takes_turns(current: Ladder) -> Bool {
  every i in 0..current.queue.size {
    every j in 0..i { current.queue[j] < current.queue[i] }
  }
}

// Every verdict's winner is above its loser, or will be when both are ranked.
spec fn State.honors_verdicts(self) -> Bool {
  every number: Int {
    if @verdicts.row(number) is some(verdict) {
      @ladder.is_settled(verdict.winner(), verdict.loser())
    }
  }
}

pub proof fn a_new_contest_is_in_order() {
  claim State {}.has_every_entry() and State {}.honors_verdicts() and takes_turns(State {}.ladder)
}

// ## True of every change

// So an entry that has been taken out never comes back.
spec fn reuses_no_number(before: Ladder, after: Ladder) -> Bool {
  after.last_entry >= before.last_entry and every entry: Int {
    if after.has(entry) and not before.has(entry) { entry > before.last_entry }
  }
}

// No student's entry ends up below another's unless classmates have said so.
spec fn settles_nothing(before: Ladder, after: Ladder) -> Bool {
  every stronger: Int {
    every weaker: Int {
      if after.has(stronger) and after.has(weaker) and after.is_settled(stronger, weaker) {
        before.is_settled(stronger, weaker)
      }
    }
  }
}

// ## Votes

// Whether the comparison has just three votes, and `score` of them are for the entry.
pub spec fn State.is_score(self, number: Int, entry: Int, score: Int) -> Bool {
  @ballots.count_in(:under(number)) == 3 and every a: Text {
    every b: Text {
      every c: Text {
        (x, y, z) =
          (@ballots.row((number, a)), @ballots.row((number, b)), @ballots.row((number, c)))
        if a != b and b != c and a != c and x is not none and y is not none and z is not none {
          score == points(x, entry) + points(y, entry) + points(z, entry)
        }
      }
    }
  }
}
