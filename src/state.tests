// These tests break each rule in `State.rules` on purpose. The mutations never do, so nothing else
// would notice if a rule were weakened or removed. The same works for a rule that you add.

// Returns whether the rules let `user_id` make this edit, starting from a State in which Ann has
// one registration.
fn is_allowed(user_id: Str, role: Int = 0, make_edit: fn(edit State)) -> Bool {
  var before = State {}
  before.registrations.insert("1", registration_by("ann", "Spiral"))
  var after = copy before, tx = saved_state.fake_tx(user_id, Moment.epoch(), role)
  make_edit(edit after)
  saved_state.run_rules(before, after, edit tx)
  tx.broken_rule is none  // It's an Error, whose text() is the rule's message, or else its name.
}

test "only an instructor can set someone else's name" {
  expect is_allowed("ann", current => current.names.put("ann", "Ann"))
  expect not is_allowed("bo", current => current.names.put("ann", "Ann"))
  expect is_allowed("bo", Role.instructor.rank(), current => current.names.put("ann", "Ann"))
}

fn registration_by(maker: Str, title: Title) -> Private<Registration> {
  Private(maker, Registration { illusion: Illusion { title }, at: Moment.epoch() })
}

test "only its maker can write a registration" {
  id = each("1", "2")
  expect is_allowed("ann", db => db.registrations.put(id, registration_by("ann", "Grid")))
  expect not is_allowed("bo", db => db.registrations.put(id, registration_by("ann", "Grid")))
  expect not is_allowed("bo", db => db.registrations.put("1", registration_by("bo", "Grid")))
  expect not is_allowed("bo", db => db.registrations.remove("1"))

  rank = Role.instructor.rank()
  expect is_allowed("bo", rank, db => db.registrations.remove("1"))
  expect not is_allowed("bo", rank, db => db.registrations.put(id, registration_by("ann", "Grid")))
  expect not is_allowed(
    "bo",
    rank,
    db => db.registrations.put("1", registration_by("bo", "Spiral")),
  )
}
