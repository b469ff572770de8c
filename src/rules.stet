// The rules that every change has to follow, whichever mutation makes it. If one is broken, nothing
// is saved. Each `proved require` has `stet prove` show that no mutation can break that rule.
//
// These don't call access.stet, since a mistake there would then be in the rule too.
part of state

pub State is saved_state.Stored {
  keeps_members = true
  keeps_jobs = true
  staff_role = Role.instructor.rank()  // The lowest rank for an export that takes `Staff`.

  // Almost any change can end a call or make room for one, so each is followed by this.
  fn add_to_change(_before: State, edit after: State, edit tx: saved_state.Tx) {
    after.update_calls(tx.now)
  }

  fn rules(before: State, after: State, edit tx: saved_state.Tx) {
    // A new table won't compile until it's listed here, as a reminder to give it a rule.
    State {
      names,
      invitations,
      registrations,
      entries,
      ballots,
      verdicts,
      ladder: _,
      is_paused,
      bench: _,
    } = after

    is_instructor = tx.role >= Role.instructor.rank()
    waiting = before.ladder.comparison()

    // `tx.role` is from when the request began, so it can miss a promotion.
    rank_now = tx.members.get(tx.user_id)?.role else tx.role
    is_student = Role.student.rank() <= rank_now < Role.instructor.rank()

    // ## People and entries

    own_name = names.all_changes(before.names, (id, _, _) => id == tx.user_id or is_instructor)
    tx.guard_rule("only an instructor can set someone else's name", own_name)

    name_held = names.all_changes(before.names, (id, was, _) => {
      was is none or is_instructor or (id == tx.user_id and not is_student)
    })

    kept_name = tx.keeps_rule("only an instructor changes a student's name", name_held)
    proved require kept_name

    // Older rows may have these, so UserName and Title can't rule them out.
    plain_names =
      names.all_new_values(before.names, name => name, name => not direction.has_controls(name))
    kept_plain_names = tx.keeps_rule("a new name has no direction control", plain_names)
    proved require kept_plain_names

    plain_titles = registrations.all_new_values(
      before.registrations,
      stored => inside(stored).illusion.title,
      title => not direction.has_controls(title),
    )

    kept_plain_titles = tx.keeps_rule("a new title has no direction control", plain_titles)
    proved require kept_plain_titles

    sender_known = invitations.all_changes(before.invitations, (id, _, now) => match now {
      some(invitation) => invitation.sender_id == tx.user_id
      none => tx.members.get(id)?.invited != true
    })

    tx.guard_rule("an open invitation names whoever sent it last", sender_known)

    // A sender can be removed by a change that touches no table, so this reads every row.
    vouched_for = invitations.all().values().all(invitation => {
      tx.members.get(invitation.sender_id) is some(sender)
        and sender.role >= Role.instructor.rank()
        and not sender.disabled
    })

    tx.guard_rule("an open invitation's sender is an active instructor", vouched_for)

    by_contestant = registrations.all_changes(before.registrations, (_, was, _) => {
      was is not none or rank_now < Role.instructor.rank()
    })

    kept_by_contestant = tx.keeps_rule("an instructor registers nothing", by_contestant)
    proved require kept_by_contestant

    no_stake = tx.members.new_roles().all(given => {
      given.role < Role.instructor.rank() or not after.has_work_by(given.id)
    })

    tx.guard_rule("nobody with work in the contest becomes an instructor", no_stake)

    own_words = registrations.all_changes(before.registrations, (_, was, now) => {
      may_change_registration(was, now, tx.user_id, is_instructor)
    })

    kept_own_words = tx.keeps_rule("only its maker can write a registration", own_words)
    proved require kept_own_words

    admitted = entries.all_changes(before.entries, (_, was, now) => {
      if was is none { is_instructor } else { differ_only_in_partner(was, now) }
    })

    kept_admitted = tx.keeps_rule("only an instructor admits an entry, and for good", admitted)
    proved require kept_admitted

    credited = entries.all_changes(before.entries, (_, was, now) => {
      was is not none or (now is some(entry) and uses_up_its_registration(before, after, entry))
    })

    kept_credited = tx.keeps_rule("an entry is what its maker registered", credited)
    proved require kept_credited

    check_partners(before, after, edit tx)

    // ## Votes

    one_each = ballots.all_changes(before.ballots, ((_, voter_id), was, now) => {
      was is none and is_student and voter_id == tx.user_id and now?.owner == tx.user_id
    })

    kept_one_each = tx.keeps_rule("a student votes once, in their own name, for good", one_each)
    proved require kept_one_each

    in_time = ballots.all_changes(before.ballots, ((number, _), _, now) => {
      choice = now.map(stored => inside(stored).stronger)
      waiting is some(pair)
        and pair.number == number
        and (choice == pair.newcomer or choice == pair.rival)
        and not before.verdicts.has(number)
    })

    kept_in_time = tx.keeps_rule("a vote is only for the comparison that's waiting", in_time)
    proved require kept_in_time

    impartial = ballots.all_changes(before.ballots, ((_, voter_id), _, _) => {
      waiting is some(pair)
        and after.is_by_someone_else(pair.newcomer, voter_id)
        and after.is_by_someone_else(pair.rival, voter_id)
    })

    kept_impartial = tx.keeps_rule("nobody votes on their own work", impartial)
    proved require kept_impartial

    pause_holds = (is_paused == before.is_paused or is_instructor)
      and ballots.all_changes(before.ballots, (_, _, _) => not before.is_paused)
    kept_pause = tx.keeps_rule("only an instructor pauses, and then nobody votes", pause_holds)
    proved require kept_pause

    // ## Verdicts

    earned = verdicts.all_changes(before.verdicts, (number, was, now) => {
      was is none
        and now is some(verdict)
        and waiting == Comparison { number, newcomer: verdict.newcomer, rival: verdict.rival }
        and ballots.count_under(number) == 3
    })

    kept_earned = tx.keeps_rule("a verdict takes three votes, and is final", earned)
    proved require kept_earned

    counted = verdicts.all_changes(before.verdicts, (number, _, now) => {
      now is some(verdict) and after.has_true_score(number, verdict)
    })

    kept_counted = tx.keeps_rule("a verdict's score is a true count of its votes", counted)
    proved require kept_counted

    as_it_stood = verdicts.all_changes(before.verdicts, (_, _, now) => {
      now is some(verdict) and records_range(verdict, before.ladder)
    })

    kept_as_it_stood = tx.keeps_rule("a verdict records the range as it stood", as_it_stood)
    proved require kept_as_it_stood

    prompt = ballots.all_changes(before.ballots, ((number, _), _, _) => {
      ballots.count_under(number) != 3 or verdicts.has(number)
    })

    kept_prompt = tx.keeps_rule("the third vote decides a comparison", prompt)
    proved require kept_prompt

    // ## The ranking

    new_verdict = verdict_on_waiting(before, after)
    has_cause = after.ladder == before.ladder or is_instructor or new_verdict is not none
    kept_cause = tx.keeps_rule("only a verdict or an instructor moves the contest on", has_cause)
    proved require kept_cause

    tx.guard_rule(
      "only an instructor adds an entry to the contest or takes one out",
      is_instructor or has_same_entries(before.ladder, after.ladder),
    )

    if not tx.skips_proof and not is_instructor {
      proved require every entry: Int { after.ladder.has(entry) == before.ladder.has(entry) }
    }

    in_order = keeps_order(before.ladder.ranking, after.ladder.ranking)
    tx.guard_rule("ranked entries never change their order", in_order)

    halved = new_verdict.map(verdict => halves(verdict, before.ladder, after.ladder)) else true
    kept_halved = tx.keeps_rule("a verdict halves the range, once", halved)
    proved require kept_halved

    no_shortcut = new_verdict is not none
      or after.ladder == before.ladder
      or narrowing.assumes_nothing(before.ladder, after.ladder)
    kept_no_shortcut = tx.keeps_rule("only a verdict puts one entry above another", no_shortcut)
    proved require kept_no_shortcut

    moves_on = after.ladder == before.ladder
      or after.ladder.queue.is_empty()
      or after.ladder.best < after.ladder.worst
    kept_moves_on = tx.keeps_rule("a newcomer slots in when one place is left", moves_on)
    proved require kept_moves_on

    // Otherwise votes for one pair could decide another, even one with a voter's own work in it.
    renumbered = after.ladder.last_comparison >= before.ladder.last_comparison
      and (after.ladder.comparison() is none
        or after.ladder.comparison() == waiting
        or after.ladder.last_comparison > before.ladder.last_comparison)
    kept_renumbered = tx.keeps_rule("a new comparison gets a new number", renumbered)
    proved require kept_renumbered

    // Otherwise its votes would be thrown away, and its judges could vote again the other way.
    stays_open = not is_restarted(waiting, after.ladder.comparison())
    kept_stays_open = tx.keeps_rule("a comparison keeps its votes while its pair stays", stays_open)
    proved require kept_stays_open

    // These are in promises.stet. The tests that break a rule on purpose skip them.
    if not tx.skips_proof {
      proved require if before.has_every_entry() { after.has_every_entry() }
      proved require reuses_no_number(before.ladder, after.ladder)
      proved require if takes_turns(before.ladder) { takes_turns(after.ladder) }
      proved require after.ladder.follows_from(before.ladder)
      proved require new_verdict is not none or settles_nothing(before.ladder, after.ladder)
      proved require if before.honors_verdicts() { after.honors_verdicts() }
      proved require if before.is_fairly_judged() { after.has_no_early_votes() }
      proved require if before.is_fairly_judged() { after.has_fair_panel() }
      proved require if before.is_fairly_judged() { after.has_fair_verdicts() }
      proved require after.has_no_calls_while_off()
      proved require if before.has_a_seat_for_each_call() and before.has_no_calls_while_off() {
        after.has_a_seat_for_each_call()
      }
    }

    check_calling(before, after, edit tx)
  }

  // A release also tests this on the rows that it starts with.
  fn invariants(before: State, after: State, edit checks: saved_state.Checks) {
    is_unchanged = after.ladder.ranking == before.ladder.ranking
      and after.verdicts.all_changes(before.verdicts, (_, _, _) => false)
    agrees = is_unchanged or after.ranks_winners_higher()
    checks.guard_rule("the ranking agrees with every verdict", agrees)

    on_file = after.ladder.ranking.all(number => after.entries.has(number))
      and after.ladder.queue.all(number => after.entries.has(number))
    checks.guard_rule("every number in the contest has an entry", on_file)
  }
}

// Whether they have a registration, or an entry that hasn't been taken out.
fn State.has_work_by(self, id: Str) -> Bool {
  @registrations.count_by(it => it.maker, id) > 0
    or @entries.all_with_key(it => it.credited, id).keys().any(number => @ladder.has(number))
}

// An instructor may send a registration back or remove it, but can't put words in a maker's mouth.
fn may_change_registration(
  old_row: Private<Registration>?,
  new_row: Private<Registration>?,
  user_id: Str,
  is_instructor: Bool,
) -> Bool {
  was = old_row else return new_row?.owner == user_id
  if was.owner != user_id and not is_instructor { return false }
  now = new_row else return true
  now.owner == was.owner and (now.owner == user_id or inside(now).illusion == inside(was).illusion)
}

fn differ_only_in_partner(old_row: Entry?, new_row: Entry?) -> Bool {
  old_row is some(was) and new_row == Entry { ..was, partner_id: new_row?.partner_id }
}

// Whether this change removes a registration that has the entry's maker, title and note.
fn uses_up_its_registration(before: State, after: State, entry: Entry) -> Bool {
  change_in_count = after.registrations.total_change(before.registrations, stored => {
    // This is none if the registration is someone else's.
    registered = stored.read(private_rows.read_as(entry.maker_id))?.illusion
    if registered == entry.illusion { 1 } else { 0 }
  })

  change_in_count < 0
}

// This is false of a number that has no entry, since anyone could have made that.
fn State.is_by_someone_else(self, number: Int, voter_id: Str) -> Bool {
  @entries.get(number) is some(entry)
    and entry.maker_id != voter_id
    and entry.partner_id != voter_id
}

fn State.has_true_score(self, number: Int, verdict: Verdict) -> Bool {
  claim result == @is_score(number, verdict.newcomer, verdict.for_newcomer)

  [a, b, c] = @ballots.keys_in(:under(number)) else return false
  prove a == (number, a.1) and b == (number, b.1) and c == (number, c.1)
  (x, y, z) = (@ballots.get(a), @ballots.get(b), @ballots.get(c))
  verdict.for_newcomer
    == points(x, verdict.newcomer) + points(y, verdict.newcomer) + points(z, verdict.newcomer)
}

// This is 1 for a vote for the entry, and otherwise 0.
fn points(ballot: Private<Ballot>?, entry: Int) -> Int {
  stored = ballot else return 0
  if stored.read(private_rows.read_as(stored.owner))?.stronger == entry { 1 } else { 0 }
}

// The verdict that this change gives on the comparison that was waiting, if it gives one.
fn verdict_on_waiting(before: State, after: State) -> Verdict? {
  waiting = try before.ladder.comparison()
  if before.verdicts.has(waiting.number) { none } else { after.verdicts.get(waiting.number) }
}

// Whether these are the same pair under two numbers.
fn is_restarted(before: Comparison?, after: Comparison?) -> Bool {
  before is some(was)
    and after is some(now)
    and now.newcomer == was.newcomer
    and now.rival == was.rival
    and now.number != was.number
}

fn halves(verdict: Verdict, before: Ladder, after: Ladder) -> Bool {
  verdict.range.rival > 0
    and narrowing.is_halved(before, after, verdict.range.rival - 1, verdict.newcomer_won())
}

// A range counts places from 1, and the ladder counts positions from 0.
fn records_range(verdict: Verdict, current: Ladder) -> Bool {
  range = verdict.range
  range.best == current.best + 1
    and range.worst == current.worst + 1
    and range.places == current.ranking.size + 1
    and range.best <= range.rival < range.worst
    and current.ranking[range.rival - 1] == verdict.rival
}

// This is the part of `honors_verdicts` that shows in the ranking, in a form that can run.
fn State.ranks_winners_higher(self) -> Bool {
  @verdicts.all().values().all(verdict => {
    winner_at = @ladder.ranking.find(verdict.winner()) else return true
    loser_at = @ladder.ranking.find(verdict.loser()) else return true
    winner_at < loser_at
  })
}

fn has_same_entries(before: Ladder, after: Ladder) -> Bool {
  (before.ranking + before.queue).sorted() == (after.ranking + after.queue).sorted()
}

fn keeps_order(before: [Int], after: [Int]) -> Bool {
  before == after
    or before.filter(entry => after.has(entry)) == after.filter(entry => before.has(entry))
}

// The claim in main.stet lets only the rules call this.
fn inside<T: Copy>(stored: Private<T>) -> T {
  stored.read(private_rows.read_as(stored.owner)) else panic("its owner can always read a row")
}
