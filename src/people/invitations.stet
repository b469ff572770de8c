// Inviting someone by mail, and ending an invitation that hasn't been accepted.
part of people

// Adds a member, and mails them a link. Until they've used it, inviting them again sends a new one.
// Checking the mail settings needs a port, which a transaction can't use. So this returns `After`,
// and Invitation's `save` is the transaction.
export mutation invite(_: Staff, name: UserName, email: Text, role: Role) -> After<Invitation, ()> {
  account_mail.check_can_send()
  After(Invitation { name, email, role })
}

data Invitation { name: UserName, email: Text, role: Role }

Invitation is backend.Change {
  fn save(self, staff: Staff, edit db: State, edit tx: Tx) {
    account.check_new_name(@name)
    member = password_reset.invite(edit tx, @email, members.as_staff(staff), database)
    appoint(staff, edit db, edit tx, member.id, @role)
    db.names.put(member.id, @name)
    db.invitations.put(member.id, state.Invitation { sender_id: tx.user_id })
  }
}

// Removes someone who hasn't accepted, which ends their link and frees their address.
export mutation withdraw(staff: Staff, edit db: State, edit tx: Tx, id: Text) {
  members.withdraw_invitation(edit tx, id, members.as_staff(staff), database)
  db.names.remove(id)
  db.invitations.remove(id)
}

// How many invitations would end if this person were disabled or demoted.
export query invitations_from(_: Staff, db: State, id: Text) -> Int {
  db.invitations.count_by(it => it.sender, id)
}

// Otherwise an instructor who is removed could come back by inviting another address of their own.
fn withdraw_all_from(staff: Staff, edit db: State, edit tx: Tx, sender_id: Str) {
  for id in db.invitations.all_with_key(it => it.sender, sender_id).keys() {
    withdraw(staff, edit db, edit tx, id)
  }
}
