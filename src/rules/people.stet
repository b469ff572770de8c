// The rules about names, invitations and promotions.
part of state

fn check_names(before: State, after: State, edit tx: saved_state.Tx) {
  own_name =
    after.names.all_changes(before.names, (id, _, _) => id == tx.user_id or is_by_instructor(tx))
  tx.guard_rule("only an instructor can set someone else's name", own_name)

  name_held = after.names.all_changes(before.names, (id, was, _) => {
    was is none or is_by_instructor(tx) or (id == tx.user_id and not is_by_student(tx))
  })

  kept_name = tx.keeps_rule("only an instructor changes a student's name", name_held)
  proved require kept_name

  // Older rows may have these, so UserName can't rule them out.
  plain_names =
    after.names.all_new_values(before.names, name => name, name => not direction.has_controls(name))
  kept_plain_names = tx.keeps_rule("a new name has no direction control", plain_names)
  proved require kept_plain_names
}

fn check_invitations(before: State, after: State, edit tx: saved_state.Tx) {
  sender_known = after.invitations.all_changes(before.invitations, (id, _, now) => match now {
    some(invitation) => invitation.sender_id == tx.user_id
    none => tx.members.get(id)?.invited != true
  })

  tx.guard_rule("an open invitation names whoever sent it last", sender_known)

  // A sender can be removed by a change that touches no table, so this reads every row.
  vouched_for = after.invitations.all().values().all(invitation => {
    tx.members.get(invitation.sender_id) is some(sender)
      and is_instructor_rank(sender.role)
      and not sender.disabled
  })

  tx.guard_rule("an open invitation's sender is an active instructor", vouched_for)
}

fn check_promotions(after: State, edit tx: saved_state.Tx) {
  no_stake = tx.members.new_roles().all(given => {
    not is_instructor_rank(given.role) or not after.has_work_by(given.id)
  })

  tx.guard_rule("nobody with work in the contest becomes an instructor", no_stake)
}

// Whether they have a registration, or an entry that hasn't been taken out.
fn State.has_work_by(self, id: Str) -> Bool {
  @registrations.count_by(it => it.maker, id) > 0
    or @entries.all_with_key(it => it.credited, id).keys().any(number => @ladder.has(number))
}
