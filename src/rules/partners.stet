// The rules about partners.
part of state

fn check_partners(before: State, after: State, edit tx: saved_state.Tx) {
  entries = after.entries

  // A new entry wasn't in the contest before, so this also says that it starts with no partner.
  allowed = entries.all_changes(before.entries, (number, was, now) => {
    now?.partner_id == was?.partner_id
      or (is_by_instructor(tx) and was is not none and before.ladder.has(number))
  })

  kept_allowed =
    tx.keeps_rule("only an instructor changes a partner, on an entry in the contest", allowed)
  proved require kept_allowed

  distinct = entries.all_changes(before.entries, (_, _, now) => {
    not (now is some(entry) and entry.partner_id == entry.maker_id)
  })

  kept_distinct = tx.keeps_rule("a partner isn't the maker", distinct)
  proved require kept_distinct

  impartial = entries.all_changes(before.entries, (number, _, now) => {
    id = now?.partner_id else return true
    not after.has_voted_on(number, id)
  })

  kept_impartial = tx.keeps_rule("a partner hasn't judged the entry", impartial)
  proved require kept_impartial

  in_class = entries.all_changes(before.entries, (_, _, now) => {
    id = now?.partner_id else return true
    is_active_student(tx, id)
  })

  kept_in_class = tx.keeps_rule("a new partner is an active student", in_class)
  proved require kept_in_class

  harmless = entries.all_changes(before.entries, (_, was, now) => {
    now?.partner_id == was?.partner_id
      or (after.ladder == before.ladder
        and after.ballots.all_changes(before.ballots, (_, _, _) => false)
        and after.verdicts.all_changes(before.verdicts, (_, _, _) => false))
  })

  kept_harmless = tx.keeps_rule("changing a partner leaves the contest as it was", harmless)
  proved require kept_harmless
}

// A vote on a comparison that was called off doesn't count here, since it decided nothing.
fn State.has_voted_on(self, entry: Int, voter_id: Str) -> Bool {
  claim if result { @is_judge_of(entry, voter_id) }

  @ballots
    .all_with_key(it => it.voter, voter_id)
    .keys()
    .any(key => { key.1 == voter_id and @compares(key.0, entry) })
}

// Whether the comparison with this number is waiting or decided, and has the entry in it.
fn State.compares(self, number: Int, entry: Int) -> Bool {
  (@verdicts.get(number) is some(verdict) and (verdict.newcomer == entry or verdict.rival == entry))
    or (@ladder.comparison() is some(waiting)
      and waiting.number == number
      and (waiting.newcomer == entry or waiting.rival == entry))
}
