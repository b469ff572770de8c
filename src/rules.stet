// The rules that every change has to follow, whichever mutation makes it. If one is broken, nothing
// is saved. Each `proved require` has `stet prove` show that no mutation can break that rule.
part of state

pub State is saved_state.Stored {
  keeps_members = true
  keeps_jobs = true
  staff_role = Role.instructor.rank()  // The lowest rank for an export that takes `Staff`.

  fn rules(before: State, after: State, edit tx: saved_state.Tx) {
    // A new table won't compile until it's listed here, as a reminder to give it a rule.
    State { names, registrations: _, entries, ladder: _, ballots: _, verdicts: _ } = after
    is_instructor = tx.role >= Role.instructor.rank()

    only_own_name = names.all_changes(before.names, (id, _, _) => id == tx.user_id)
    tx.guard_rule("only an instructor can set someone else's name", only_own_name or is_instructor)

    tx.guard_rule(
      "only its maker can write a registration",
      registrations_are_their_makers(before, after, tx.user_id, is_instructor),
    )

    only_admitted =
      entries.all_changes(before.entries, (_, was, _) => was is none and is_instructor)
    kept_entries =
      tx.keeps_rule("only an instructor admits an entry, and it never changes", only_admitted)
    proved require kept_entries

    tx.guard_rule(
      "ranked entries never change their order",
      keeps_order(before.ladder.ranking, after.ladder.ranking),
    )
    if not tx.skips_proof {
      proved require after.ladder.follows_from(before.ladder)
    }
  }
}

// An instructor may send a registration back or remove it, but can't put words in a maker's mouth.
fn registrations_are_their_makers(
  before: State,
  after: State,
  user_id: Str,
  is_instructor: Bool,
) -> Bool {
  after.registrations.all_changes(before.registrations, (_, old_row, new_row) => {
    was = old_row else return new_row?.owner == user_id
    if was.owner != user_id and not is_instructor { return false }
    now = new_row else return true
    now.owner == was.owner
      and (now.owner == user_id or inside(now).illusion == inside(was).illusion)
  })
}

fn keeps_order(before: [Int], after: [Int]) -> Bool {
  before == after
    or before.filter(entry => after.has(entry)) == after.filter(entry => before.has(entry))
}

// The claim in main.stet lets only the rules call this.
fn inside<T: Copy>(stored: Private<T>) -> T {
  stored.read(private_rows.read_as(stored.owner)) else panic("its owner can always read a row")
}
