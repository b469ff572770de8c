// The rules about registrations, and the entries that they become.
part of state

fn check_registrations(before: State, after: State, edit tx: saved_state.Tx) {
  // Older rows may have these, so Title can't rule them out.
  plain_titles = after.registrations.all_new_values(
    before.registrations,
    stored => inside(stored).illusion.title,
    title => not direction.has_controls(title),
  )

  kept_plain_titles = tx.keeps_rule("a new title has no direction control", plain_titles)
  proved require kept_plain_titles

  by_contestant = after.registrations.all_changes(before.registrations, (_, was, _) => {
    was is not none or not is_instructor_rank(present_rank(tx))
  })

  kept_by_contestant = tx.keeps_rule("an instructor registers nothing", by_contestant)
  proved require kept_by_contestant

  own_words = after.registrations.all_changes(before.registrations, (_, was, now) => {
    may_change_registration(was, now, tx.user_id, is_by_instructor(tx))
  })

  kept_own_words = tx.keeps_rule("only its maker can write a registration", own_words)
  proved require kept_own_words
}

// An instructor may send a registration back or remove it, but can't put words in a maker's mouth.
fn may_change_registration(
  old_row: Private<Registration>?,
  new_row: Private<Registration>?,
  user_id: Str,
  is_instructor: Bool,
) -> Bool {
  was = old_row else return new_row?.owner == user_id
  if was.owner != user_id and not is_instructor { return false }
  now = new_row else return true
  now.owner == was.owner and (now.owner == user_id or inside(now).illusion == inside(was).illusion)
}

fn check_entries(before: State, after: State, edit tx: saved_state.Tx) {
  admitted = after.entries.all_changes(before.entries, (_, was, now) => {
    if was is none { is_by_instructor(tx) } else { differ_only_in_partner(was, now) }
  })

  kept_admitted = tx.keeps_rule("only an instructor admits an entry, and for good", admitted)
  proved require kept_admitted

  credited = after.entries.all_changes(before.entries, (_, was, now) => {
    was is not none or (now is some(entry) and uses_up_its_registration(before, after, entry))
  })

  kept_credited = tx.keeps_rule("an entry is what its maker registered", credited)
  proved require kept_credited
}

fn differ_only_in_partner(old_row: Entry?, new_row: Entry?) -> Bool {
  old_row is some(was) and new_row == Entry { ..was, partner_id: new_row?.partner_id }
}

// Whether this change removes a registration that has the entry's maker, title and note.
fn uses_up_its_registration(before: State, after: State, entry: Entry) -> Bool {
  change_in_count = after.registrations.total_change(before.registrations, stored => {
    // This is none if the registration is someone else's.
    registered = stored.read(private_rows.read_as(entry.maker_id))?.illusion
    if registered == entry.illusion { 1 } else { 0 }
  })

  change_in_count < 0
}
