// The rules about the ranking, the queue and the comparison that's waiting.
part of state

fn check_ranking(before: State, after: State, new_verdict: Verdict?, edit tx: saved_state.Tx) {
  has_cause = after.ladder == before.ladder or is_by_instructor(tx) or new_verdict is not none
  kept_cause = tx.keeps_rule("only a verdict or an instructor moves the contest on", has_cause)
  proved require kept_cause

  tx.guard_rule(
    "only an instructor adds an entry to the contest or takes one out",
    is_by_instructor(tx) or has_same_entries(before.ladder, after.ladder),
  )

  if not tx.skips_proof and not is_by_instructor(tx) {
    proved require every entry: Int { after.ladder.has(entry) == before.ladder.has(entry) }
  }

  in_order = keeps_order(before.ladder.ranking, after.ladder.ranking)
  tx.guard_rule("ranked entries never change their order", in_order)

  halved = new_verdict.map(verdict => halves(verdict, before.ladder, after.ladder)) else true
  kept_halved = tx.keeps_rule("a verdict halves the range, once", halved)
  proved require kept_halved

  no_shortcut = new_verdict is not none
    or after.ladder == before.ladder
    or narrowing.assumes_nothing(before.ladder, after.ladder)
  kept_no_shortcut = tx.keeps_rule("only a verdict puts one entry above another", no_shortcut)
  proved require kept_no_shortcut

  moves_on = after.ladder == before.ladder
    or after.ladder.queue.is_empty()
    or after.ladder.best < after.ladder.worst
  kept_moves_on = tx.keeps_rule("a newcomer slots in when one place is left", moves_on)
  proved require kept_moves_on
}

// The verdict that this change gives on the comparison that was waiting, if it gives one.
fn verdict_on_waiting(before: State, after: State) -> Verdict? {
  waiting = try before.ladder.comparison()
  if before.verdicts.has(waiting.number) { none } else { after.verdicts.get(waiting.number) }
}

fn halves(verdict: Verdict, before: Ladder, after: Ladder) -> Bool {
  verdict.range.rival > 0
    and narrowing.is_halved(before, after, verdict.range.rival - 1, verdict.newcomer_won())
}

fn has_same_entries(before: Ladder, after: Ladder) -> Bool {
  (before.ranking + before.queue).sorted() == (after.ranking + after.queue).sorted()
}

fn keeps_order(before: [Int], after: [Int]) -> Bool {
  before == after
    or before.filter(entry => after.has(entry)) == after.filter(entry => before.has(entry))
}

fn check_comparison_numbers(before: State, after: State, edit tx: saved_state.Tx) {
  waiting = before.ladder.comparison()

  // Otherwise votes for one pair could decide another, even one with a voter's own work in it.
  renumbered = after.ladder.last_comparison >= before.ladder.last_comparison
    and (after.ladder.comparison() is none
      or after.ladder.comparison() == waiting
      or after.ladder.last_comparison > before.ladder.last_comparison)
  kept_renumbered = tx.keeps_rule("a new comparison gets a new number", renumbered)
  proved require kept_renumbered

  // Otherwise its votes would be thrown away, and its judges could vote again the other way.
  stays_open = not is_restarted(waiting, after.ladder.comparison())
  kept_stays_open = tx.keeps_rule("a comparison keeps its votes while its pair stays", stays_open)
  proved require kept_stays_open
}

// Whether these are the same pair under two numbers.
fn is_restarted(before: Comparison?, after: Comparison?) -> Bool {
  before is some(was)
    and after is some(now)
    and now.newcomer == was.newcomer
    and now.rival == was.rival
    and now.number != was.number
}

// This is the part of `honors_verdicts` that shows in the ranking, in a form that can run.
fn State.ranks_winners_higher(self) -> Bool {
  @verdicts.all().values().all(verdict => {
    winner_at = @ladder.ranking.find(verdict.winner()) else return true
    loser_at = @ladder.ranking.find(verdict.loser()) else return true
    winner_at < loser_at
  })
}
