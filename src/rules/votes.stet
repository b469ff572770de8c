// The rules about votes, and the verdicts that they bring.
part of state

fn check_votes(before: State, after: State, edit tx: saved_state.Tx) {
  waiting = before.ladder.comparison()

  one_each = after.ballots.all_changes(before.ballots, ((_, voter_id), was, now) => {
    was is none and is_by_student(tx) and voter_id == tx.user_id and now?.owner == tx.user_id
  })

  kept_one_each = tx.keeps_rule("a student votes once, in their own name, for good", one_each)
  proved require kept_one_each

  in_time = after.ballots.all_changes(before.ballots, ((number, _), _, now) => {
    choice = now.map(stored => inside(stored).stronger)
    waiting is some(pair)
      and pair.number == number
      and (choice == pair.newcomer or choice == pair.rival)
      and not before.verdicts.has(number)
  })

  kept_in_time = tx.keeps_rule("a vote is only for the comparison that's waiting", in_time)
  proved require kept_in_time

  impartial = after.ballots.all_changes(before.ballots, ((_, voter_id), _, _) => {
    waiting is some(pair)
      and after.is_by_someone_else(pair.newcomer, voter_id)
      and after.is_by_someone_else(pair.rival, voter_id)
  })

  kept_impartial = tx.keeps_rule("nobody votes on their own work", impartial)
  proved require kept_impartial

  pause_holds = (after.is_paused == before.is_paused or is_by_instructor(tx))
    and after.ballots.all_changes(before.ballots, (_, _, _) => not before.is_paused)
  kept_pause = tx.keeps_rule("only an instructor pauses, and then nobody votes", pause_holds)
  proved require kept_pause
}

// This is false of a number that has no entry, since anyone could have made that.
fn State.is_by_someone_else(self, number: Int, voter_id: Str) -> Bool {
  @entries.get(number) is some(entry)
    and entry.maker_id != voter_id
    and entry.partner_id != voter_id
}

fn check_verdicts(before: State, after: State, edit tx: saved_state.Tx) {
  waiting = before.ladder.comparison()

  earned = after.verdicts.all_changes(before.verdicts, (number, was, now) => {
    was is none
      and now is some(verdict)
      and waiting == Comparison { number, newcomer: verdict.newcomer, rival: verdict.rival }
      and after.ballots.count_under(number) == 3
  })

  kept_earned = tx.keeps_rule("a verdict takes three votes, and is final", earned)
  proved require kept_earned

  counted = after.verdicts.all_changes(before.verdicts, (number, _, now) => {
    now is some(verdict) and after.has_true_score(number, verdict)
  })

  kept_counted = tx.keeps_rule("a verdict's score is a true count of its votes", counted)
  proved require kept_counted

  as_it_stood = after.verdicts.all_changes(before.verdicts, (_, _, now) => {
    now is some(verdict) and records_range(verdict, before.ladder)
  })

  kept_as_it_stood = tx.keeps_rule("a verdict records the range as it stood", as_it_stood)
  proved require kept_as_it_stood

  prompt = after.ballots.all_changes(before.ballots, ((number, _), _, _) => {
    after.ballots.count_under(number) != 3 or after.verdicts.has(number)
  })

  kept_prompt = tx.keeps_rule("the third vote decides a comparison", prompt)
  proved require kept_prompt
}

fn State.has_true_score(self, number: Int, verdict: Verdict) -> Bool {
  claim result == @is_score(number, verdict.newcomer, verdict.for_newcomer)

  [a, b, c] = @ballots.keys_in(:under(number)) else return false
  prove a == (number, a.1) and b == (number, b.1) and c == (number, c.1)
  (x, y, z) = (@ballots.get(a), @ballots.get(b), @ballots.get(c))
  verdict.for_newcomer
    == points(x, verdict.newcomer) + points(y, verdict.newcomer) + points(z, verdict.newcomer)
}

// This is 1 for a vote for the entry, and otherwise 0.
fn points(ballot: Private<Ballot>?, entry: Int) -> Int {
  stored = ballot else return 0
  if stored.read(private_rows.read_as(stored.owner))?.stronger == entry { 1 } else { 0 }
}

// A range counts places from 1, and the ladder counts positions from 0.
fn records_range(verdict: Verdict, current: Ladder) -> Bool {
  range = verdict.range
  range.best == current.best + 1
    and range.worst == current.worst + 1
    and range.places == current.ranking.size + 1
    and range.best <= range.rival < range.worst
    and current.ranking[range.rival - 1] == verdict.rival
}
