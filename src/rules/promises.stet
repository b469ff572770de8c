// What's proved of the contest as a whole, by the `proved require` lines in `State.rules`. None of
// this runs, so it can speak of every row that has ever been saved.
part of state

// ## True of a new contest, and kept true by every change

spec fn State.has_every_entry(self) -> Bool {
  every number: Int {
    if @ladder.has(number) { @entries.row(number) is not none }
  }
}

// The queue is in the order of admission, so nothing gets ahead of the newcomer.
spec fn takes_turns(current: Ladder) -> Bool {
  every i in 0..current.queue.size {
    every j in 0..i { current.queue[j] < current.queue[i] }
  }
}

// Every verdict's winner is above its loser, or will be when both are ranked.
spec fn State.honors_verdicts(self) -> Bool {
  every number: Int {
    if @verdicts.row(number) is some(verdict) {
      @ladder.is_settled(verdict.winner(), verdict.loser())
    }
  }
}

spec fn State.is_fairly_judged(self) -> Bool {
  @has_fair_verdicts() and @has_fair_panel() and @has_no_early_votes()
}

// Every verdict rests on three impartial votes, which are still on record.
spec fn State.has_fair_verdicts(self) -> Bool {
  every number: Int {
    if @verdicts.row(number) is some(verdict) {
      number <= @ladder.last_comparison
        and @has_only_fair_votes(number, verdict.newcomer, verdict.rival)
        and @is_score(number, verdict.newcomer, verdict.for_newcomer)
    }
  }
}

// The waiting comparison has only impartial votes too, and room for another.
spec fn State.has_fair_panel(self) -> Bool {
  if @ladder.comparison() is some(waiting) {
    @verdicts.row(waiting.number) is none
      and @ballots.count_in(:under(waiting.number)) < 3
      and @has_only_fair_votes(waiting.number, waiting.newcomer, waiting.rival)
  }
}

// So each comparison starts with no votes.
spec fn State.has_no_early_votes(self) -> Bool {
  every number: Int {
    if number > @ladder.last_comparison { @has_no_votes(number) }
  }
}

// While a comparison has an open call, its votes and calls make three at most. Without one,
// `has_fair_panel` says the same of its votes.
spec fn State.has_a_seat_for_each_call(self) -> Bool {
  every key: (Int, Text) {
    if @bench.calls.row(key) is not none {
      @ballots.count_in(:under(key.0)) + @bench.calls.count_in(:under(key.0)) <= 3
    }
  }
}

spec fn State.has_no_calls_while_off(self) -> Bool {
  @bench.is_calling or every key: (Int, Text) { @bench.calls.row(key) is none }
}

pub proof fn a_new_contest_is_in_order() {
  claim State {}.has_every_entry() and State {}.honors_verdicts() and takes_turns(State {}.ladder)
  claim State {}.is_fairly_judged()
  claim State {}.has_a_seat_for_each_call() and State {}.has_no_calls_while_off()
}

// ## True of every change

// So an entry that has been taken out never comes back.
spec fn reuses_no_number(before: Ladder, after: Ladder) -> Bool {
  after.last_entry >= before.last_entry and every entry: Int {
    if after.has(entry) and not before.has(entry) { entry > before.last_entry }
  }
}

// No student's entry ends up below another's unless classmates have said so.
spec fn settles_nothing(before: Ladder, after: Ladder) -> Bool {
  every stronger: Int {
    every weaker: Int {
      if after.has(stronger) and after.has(weaker) and after.is_settled(stronger, weaker) {
        before.is_settled(stronger, weaker)
      }
    }
  }
}

// ## Votes

pub spec fn State.is_work_of(self, number: Int, user_id: Text) -> Bool {
  @entries.row(number) is some(entry) and (entry.maker_id == user_id or entry.partner_id == user_id)
}

pub spec fn State.is_judge_of(self, entry: Int, voter_id: Text) -> Bool {
  any number: Int {
    @ballots.row((number, voter_id)) is not none and @compares(number, entry)
  }
}

pub spec fn State.has_vote(self, number: Int, voter_id: Text, stronger: Int) -> Bool {
  points(@ballots.row((number, voter_id)), stronger) == 1
}

spec fn State.has_no_votes(self, number: Int) -> Bool {
  @ballots.count_in(:under(number)) == 0
    and every voter_id: Text { @ballots.row((number, voter_id)) is none }
}

// Each vote on this comparison is for one of its two entries, and from someone who is the maker or
// partner of neither.
spec fn State.has_only_fair_votes(self, number: Int, newcomer: Int, rival: Int) -> Bool {
  every voter_id: Text {
    ballot = @ballots.row((number, voter_id))
    if ballot is not none {
      points(ballot, newcomer) + points(ballot, rival) == 1
        and @entries.row(newcomer) is some(one)
        and one.maker_id != voter_id
        and one.partner_id != voter_id
        and @entries.row(rival) is some(other)
        and other.maker_id != voter_id
        and other.partner_id != voter_id
    }
  }
}

// Whether the comparison has just three votes, and `score` of them are for the entry.
pub spec fn State.is_score(self, number: Int, entry: Int, score: Int) -> Bool {
  @ballots.count_in(:under(number)) == 3 and every a: Text {
    every b: Text {
      every c: Text {
        (x, y, z) =
          (@ballots.row((number, a)), @ballots.row((number, b)), @ballots.row((number, c)))
        if a != b and b != c and a != c and x is not none and y is not none and z is not none {
          score == points(x, entry) + points(y, entry) + points(z, entry)
        }
      }
    }
  }
}

// This checks `is_fairly_judged` against what it's meant to say: nobody loses to an entry that most
// of the judges voted against.
pub proof fn most_judges_chose_the_winner(db: State, number: Int, verdict: Verdict) {
  require db.is_fairly_judged() and db.verdicts.row(number) == verdict
  claim db.is_score(number, verdict.winner(), max(verdict.for_newcomer, 3 - verdict.for_newcomer))
}
