// The rules that every change has to follow, whichever mutation makes it. If one is broken, nothing
// is saved. Each `proved require` has `stet prove` show that no mutation can break that rule.
//
// Each subject's rules are in a file in rules/. None of them calls access.stet, since a mistake
// there would then be in the rule too.
part of state

pub State is saved_state.Stored {
  keeps_members = true
  keeps_jobs = true
  staff_role = Role.instructor.rank()  // The lowest rank for an export that takes `Staff`.

  // Almost any change can end a call or make room for one, so each is followed by this.
  fn add_to_change(_before: State, edit after: State, edit tx: saved_state.Tx) {
    after.update_calls(tx.now)
  }

  fn rules(before: State, after: State, edit tx: saved_state.Tx) {
    // A new table won't compile until it's listed here, as a reminder to give it a rule.
    State {
      names: _,
      invitations: _,
      registrations: _,
      entries: _,
      ballots: _,
      verdicts: _,
      ladder: _,
      is_paused: _,
      bench: _,
    } = after

    check_names(before, after, edit tx)
    check_invitations(before, after, edit tx)
    check_registrations(before, after, edit tx)
    check_promotions(after, edit tx)
    check_entries(before, after, edit tx)
    check_partners(before, after, edit tx)
    check_votes(before, after, edit tx)
    check_verdicts(before, after, edit tx)
    new_verdict = verdict_on_waiting(before, after)
    check_ranking(before, after, new_verdict, edit tx)
    check_comparison_numbers(before, after, edit tx)

    // These are in rules/promises.stet, and the tests that break a rule on purpose skip them. Keep
    // them here: the `proved require` lines in the other functions are only passed on to each
    // mutation if this one has some too.
    if not tx.skips_proof {
      proved require if before.has_every_entry() { after.has_every_entry() }
      proved require reuses_no_number(before.ladder, after.ladder)
      proved require if takes_turns(before.ladder) { takes_turns(after.ladder) }
      proved require after.ladder.follows_from(before.ladder)
      proved require new_verdict is not none or settles_nothing(before.ladder, after.ladder)
      proved require if before.honors_verdicts() { after.honors_verdicts() }
      proved require if before.is_fairly_judged() { after.has_no_early_votes() }
      proved require if before.is_fairly_judged() { after.has_fair_panel() }
      proved require if before.is_fairly_judged() { after.has_fair_verdicts() }
      proved require after.has_no_calls_while_off()
      proved require if before.has_a_seat_for_each_call() and before.has_no_calls_while_off() {
        after.has_a_seat_for_each_call()
      }
    }

    check_calling(before, after, edit tx)
  }

  // A release also tests this on the rows that it starts with.
  fn invariants(before: State, after: State, edit checks: saved_state.Checks) {
    is_unchanged = after.ladder.ranking == before.ladder.ranking
      and after.verdicts.all_changes(before.verdicts, (_, _, _) => false)
    agrees = is_unchanged or after.ranks_winners_higher()
    checks.guard_rule("the ranking agrees with every verdict", agrees)

    on_file = after.ladder.ranking.all(number => after.entries.has(number))
      and after.ladder.queue.all(number => after.entries.has(number))
    checks.guard_rule("every number in the contest has an entry", on_file)
  }
}

// ## Who is making the change

// `tx.role` is from when the request began. That's safe for what only an instructor may do, since
// the store refuses a change whose caller has since been demoted.
fn is_by_instructor(tx: saved_state.Tx) -> Bool { is_instructor_rank(tx.role) }

// It isn't safe here, since the store does take a change whose caller has since been promoted, and
// a higher role can't do everything. So this goes by their role as the change is saved.
fn is_by_student(tx: saved_state.Tx) -> Bool { is_student_rank(present_rank(tx)) }

// A job has no account, and nor does a test's made-up user.
fn present_rank(tx: saved_state.Tx) -> Int { tx.members.get(tx.user_id)?.role else tx.role }

// ## Accounts

fn is_instructor_rank(rank: Int) -> Bool { rank >= Role.instructor.rank() }

fn is_student_rank(rank: Int) -> Bool { Role.student.rank() <= rank < Role.instructor.rank() }

fn is_active_student(tx: saved_state.Tx, id: Str) -> Bool {
  tx.members.get(id) is some(person)
    and is_student_rank(person.role)
    and not person.disabled
    and not person.invited
}

// ## Private rows

// The claim in main.stet lets only the rules call this.
fn inside<T: Copy>(stored: Private<T>) -> T {
  stored.read(private_rows.read_as(stored.owner)) else panic("its owner can always read a row")
}
