// These tests break each rule in `State.rules` on purpose. The mutations never do, so nothing else
// would notice if a rule were weakened or removed. The same works for a rule that you add.

// Returns whether the rules let `user_id` make this edit, starting from a State in which Ann has
// one registration, and Bo's entry is being compared with one of hers.
fn is_allowed(user_id: Str, role: Int = 0, make_edit: fn(edit State)) -> Bool {
  var before = State {}
  before.registrations.insert("1", registration_by("ann", "Spiral"))
  for maker in ["ann", "bo"] {
    before.entries.insert(before.ladder.admit(), entry_by(maker))
  }

  var after = copy before, tx = saved_state.fake_tx(user_id, Moment.epoch(), role)
  make_edit(edit after)
  saved_state.run_rules(before, after, edit tx)
  tx.broken_rule is none  // It's an Error, whose text() is the rule's message, or else its name.
}

test "only an instructor can set someone else's name" {
  expect is_allowed("ann", current => current.names.put("ann", "Ann"))
  expect not is_allowed("bo", current => current.names.put("ann", "Ann"))
  expect is_allowed("bo", Role.instructor.rank(), current => current.names.put("ann", "Ann"))
}

fn registration_by(maker: Str, title: Title) -> Private<Registration> {
  Private(maker, Registration { illusion: Illusion { title }, at: Moment.epoch() })
}

test "only its maker can write a registration" {
  id = each("1", "2")
  expect is_allowed("ann", db => db.registrations.put(id, registration_by("ann", "Grid")))
  expect not is_allowed("bo", db => db.registrations.put(id, registration_by("ann", "Grid")))
  expect not is_allowed("bo", db => db.registrations.put("1", registration_by("bo", "Grid")))
  expect not is_allowed("bo", db => db.registrations.remove("1"))

  rank = Role.instructor.rank()
  expect is_allowed("bo", rank, db => db.registrations.remove("1"))
  expect not is_allowed("bo", rank, db => db.registrations.put(id, registration_by("ann", "Grid")))
  expect not is_allowed(
    "bo",
    rank,
    db => db.registrations.put("1", registration_by("bo", "Spiral")),
  )
}

fn entry_by(maker_id: Str) -> Entry {
  Entry { illusion: Illusion { title: "Spiral" }, maker_id, admitted_at: Moment.epoch() }
}

test "only an instructor admits an entry, and it never changes" {
  rank = Role.instructor.rank()
  expect is_allowed("prof", rank, db => db.entries.put(db.ladder.admit(), entry_by("ann")))
  expect not is_allowed("ann", db => db.entries.put(db.ladder.admit(), entry_by("ann")))
  expect not is_allowed("prof", rank, db => db.entries.put(1, entry_by("cy")))
  expect not is_allowed("prof", rank, db => db.entries.remove(1))
}

test "ranked entries never change their order" {
  expect keeps_order([1, 2, 3], [1, 4, 2, 3]) and keeps_order([1, 2, 3], [1, 3])
  expect not keeps_order([1, 2, 3], [2, 4, 1, 3])
}
