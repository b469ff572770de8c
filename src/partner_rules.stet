// The rules about partners, which `State.rules` applies to every change.
part of state

fn check_partners(before: State, after: State, edit tx: saved_state.Tx) {
  entries = after.entries

  // A new entry wasn't in the contest before, so this also says that it starts with no partner.
  allowed = entries.all_changes(before.entries, (number, was, now) => {
    now?.partner_id == was?.partner_id
      or (tx.role >= Role.instructor.rank() and was is not none and before.ladder.has(number))
  })

  kept_allowed =
    tx.keeps_rule("only an instructor changes a partner, on an entry in the contest", allowed)
  proved require kept_allowed

  distinct = entries.all_changes(before.entries, (_, _, now) => {
    not (now is some(entry) and entry.partner_id == entry.maker_id)
  })

  kept_distinct = tx.keeps_rule("a partner isn't the maker", distinct)
  proved require kept_distinct

  in_class = entries.all_changes(before.entries, (_, _, now) => {
    id = now?.partner_id else return true
    tx.members.get(id) is some(person)
      and Role.student.rank() <= person.role < Role.instructor.rank()
      and not person.disabled
      and not person.invited
  })

  kept_in_class = tx.keeps_rule("a new partner is an active student", in_class)
  proved require kept_in_class

  harmless = entries.all_changes(before.entries, (_, was, now) => {
    now?.partner_id == was?.partner_id
      or (after.ladder == before.ladder
        and after.ballots.all_changes(before.ballots, (_, _, _) => false)
        and after.verdicts.all_changes(before.verdicts, (_, _, _) => false))
  })

  kept_harmless = tx.keeps_rule("changing a partner leaves the contest as it was", harmless)
  proved require kept_harmless
}
