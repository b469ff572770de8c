// The instructor's marking of who's here. A student marks themselves in calling.stet.
part of people

export mutation set_here(_: Staff, edit db: State, edit tx: Tx, id: Text, is_here: Bool) {
  if not access.is_active_student(account_of(tx, id)) {
    fail calls.invalid("Only an active student can be marked here or away.")
  }

  db.bench.set_here(id, is_here)
}

export mutation mark_everyone_away(_: Staff, edit db: State) { db.bench.mark_everyone_away() }
