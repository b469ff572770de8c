// These tests break each rule in rules/ on purpose. The mutations never do, so nothing else would
// notice if a rule were weakened or removed. The same works for a rule that you add.
import ./bench { force_call, force_end }
import ./ladder { forged }

const student = Role.student.rank()
const instructor = Role.instructor.rank()

// Ann has a registration. Her exhibit 1 is ranked, Bo's exhibit 2 is being compared with it, and
// Cy and Di have both voted for Bo's.
fn sample_state() -> State {
  var db = State {}
  db.registrations.insert("1", registration_by("ann", "Spiral"))
  for maker in ["ann", "bo"] { db.entries.insert(db.ladder.admit(), entry_by(maker)) }
  for voter in ["cy", "di"] { force_vote(edit db, voter, 2) }
  db
}

// Returns the name of the first rule that the edit breaks, or "" if it's allowed.
fn broken_rule(before: State, user_id: Str, role: Int, make_edit: fn(edit State)) -> Text {
  var after = copy before, tx = saved_state.fake_tx(user_id, Moment.epoch(), role)
  make_edit(edit after)
  broken_in(edit tx, before, after)
}

fn is_allowed(user_id: Str, role: Int = student, make_edit: fn(edit State)) -> Bool {
  broken_rule(sample_state(), user_id, role, make_edit).is_empty()
}

fn force_vote(edit db: State, voter_id: Str, stronger: Int, number: Int = 1) {
  db.ballots.put((number, voter_id), Private(voter_id, Ballot { stronger }))
}

fn force_verdict(edit db: State, for_newcomer: VoteCount, newcomer_won: Bool) {
  range = db.ladder.range()
  db.verdicts.put(1, Verdict { newcomer: 2, rival: 1, for_newcomer, range, at: Moment.epoch() })
  db.ladder.decide(newcomer_won)
}

// Casts the third vote, and acts on it as the server should.
fn finish(edit db: State, voter_id: Str) {
  force_vote(edit db, voter_id, 2)
  force_verdict(edit db, 3, true)
}

// ## Names, invitations and promotions

test "only an instructor can set someone else's name" {
  expect is_allowed("ann", current => current.names.put("ann", "Ann"))
  expect not is_allowed("bo", current => current.names.put("ann", "Ann"))
  expect is_allowed("bo", instructor, current => current.names.put("ann", "Ann"))
}

test "only an instructor changes a student's name" {
  role = each(Role.waiting.rank(), student, instructor)
  var db = State {}
  db.names.put("ann", "Ann")
  broken = broken_rule(db, "ann", role, it => {
    if each(true, false) { it.names.put("ann", "Bo") } else { it.names.remove("ann") }
  })

  expect broken == if role == student { "only an instructor changes a student's name" } else { "" }
  expect broken_rule(db, "prof", instructor, it => it.names.put("ann", "Ann Lee")) == ""
}

// Adds an account to `tx`, and returns its id.
fn add_member(edit tx: saved_state.Tx, name: Str, role: Int) -> Text {
  id = members.add_account(edit tx, name, members.no_password(), database).id
  members.set_role(edit tx, id, role, members.allowed_by_app(), database)
  copy id
}

fn broken_in(edit tx: saved_state.Tx, before: State, after: State) -> Text {
  saved_state.run_rules(before, after, edit tx)
  tx.broken_rule.map(rule => "{rule.text()}") else ""
}

test "no change leaves an invitation open once its sender is disabled or demoted" {
  (role, is_disabled) = (each(Role.waiting.rank(), student, instructor), each(false, true))
  var db = State {}, tx = saved_state.fake_tx("prof", Moment.epoch(), instructor)
  sender_id = add_member(edit tx, "tam", role)
  if is_disabled {
    members.disable(edit tx, sender_id, members.allowed_by_app(), database)
  }

  db.invitations.put("cy", Invitation { sender_id })
  is_active = role == instructor and not is_disabled
  expect broken_in(edit tx, db, db)
    == if is_active { "" } else { "an open invitation's sender is an active instructor" }
}

test "an open invitation can't lose its sender, or be put in another instructor's name" {
  var before = State {}, tx = saved_state.fake_tx("prof", Moment.epoch(), instructor)
  (tam, cy) = (add_member(edit tx, "tam", instructor), add_member(edit tx, "cy", student))
  var after = copy before
  edit has_row = if each(true, false) { before } else { after }
  has_row.invitations.put(cy, Invitation { sender_id: tam })
  expect broken_in(edit tx, before, after) == "an open invitation names whoever sent it last"
}

type Work = nothing | registered | sent_back | ranked | being_placed | queued | taken_out

test "nobody becomes an instructor while they have work registered or in the contest" {
  (work, role) = (Work.all[each(0..Work.all.size)], each(student, instructor))
  var db = State {}, tx = saved_state.fake_tx("prof", Moment.epoch(), instructor)
  id = add_member(edit tx, "cy", role)
  for stage in [Work.ranked, Work.being_placed, Work.queued, Work.taken_out] {
    db.entries.insert(db.ladder.admit(), entry_by(if stage == work { id } else { "ann" }))
  }

  db.ladder.take_out(4)
  db.registrations.insert(
    "1",
    Private(if work is :registered | :sent_back { id } else { "ann" }, Registration {
      illusion: Illusion { title: "Vase" },
      at: Moment.epoch(),
      sent_back: if work is :sent_back { "It's torn." } else { none },
    }),
  )

  is_fair = role == student or work is :nothing | :taken_out
  expect broken_in(edit tx, db, db)
    == if is_fair { "" } else { "nobody with work in the contest becomes an instructor" }
}

test "a partner doesn't become an instructor while the entry is in the contest" {
  is_taken_out = each(false, true)
  var db = sample_state(), tx = saved_state.fake_tx("prof", Moment.epoch(), instructor)
  force_partner(edit db, 1, add_member(edit tx, "flo", instructor))
  if is_taken_out { db.ladder.take_out(1) }
  expect broken_in(edit tx, db, db)
    == if is_taken_out { "" } else { "nobody with work in the contest becomes an instructor" }
}

// ## Registrations and entries

fn registration_by(maker: Str, title: Title) -> Private<Registration> {
  Private(maker, Registration { illusion: Illusion { title }, at: Moment.epoch() })
}

test "only its maker can write a registration" {
  id = each("1", "2")
  expect is_allowed("ann", db => db.registrations.put(id, registration_by("ann", "Grid")))
  expect not is_allowed("bo", db => db.registrations.put(id, registration_by("ann", "Grid")))
  expect not is_allowed("bo", db => db.registrations.put("1", registration_by("bo", "Grid")))
  expect not is_allowed("bo", db => db.registrations.remove("1"))

  expect is_allowed("bo", instructor, db => db.registrations.remove("1"))
  expect not is_allowed(
    "bo",
    instructor,
    db => db.registrations.put(id, registration_by("ann", "Grid")),
  )
  expect not is_allowed(
    "bo",
    instructor,
    db => db.registrations.put("1", registration_by("bo", "Spiral")),
  )
}

test "no change saves a new name or title that has a direction control, but an old one may stay" {
  expect broken_by_instructor(db => db.names.put("ann", "Ann\u{202e}"))
    == "a new name has no direction control"

  var db = sample_state()
  turned = registration_by("ann", "\u{2067}Vase")
  expect broken_rule(db, "ann", student, it => it.registrations.put(each("1", "2"), turned))
    == "a new title has no direction control"

  db.names.put("ann", "Ann\u{202e}")
  db.registrations.put("1", turned)
  sent_back = Private("ann", Registration { ..inside(turned), sent_back: "Retype it." })
  expect broken_rule(db, "prof", instructor, it => it.registrations.put("1", sent_back)) == ""
}

test "an instructor registers nothing, even by a request that began when they were a student" {
  var earlier = saved_state.fake_tx("prof", Moment.epoch(), instructor), db = State {}
  id = add_member(edit earlier, "ann", instructor)
  var tx = saved_state.fake_tx(id, Moment.epoch(), student)
  tx.members = copy earlier.members
  db.registrations.insert("1", registration_by(id, "Vase"))
  expect broken_in(edit tx, State {}, db) == "an instructor registers nothing"
}

fn entry_by(maker_id: Str) -> Entry { Entry { illusion: Illusion { title: "Spiral" }, maker_id } }

// Admits Ann's registration as this entry.
fn force_admit(edit db: State, entry: Entry) {
  db.entries.put(db.ladder.admit(), entry)
  db.registrations.remove("1")
}

fn broken_by_instructor(make_edit: fn(edit State)) -> Text {
  broken_rule(sample_state(), "prof", instructor, make_edit)
}

test "only an instructor admits an entry, and it never changes" {
  name = "only an instructor admits an entry, and for good"
  expect is_allowed("prof", instructor, db => force_admit(edit db, entry_by("ann")))
  expect broken_rule(sample_state(), "ann", student, db => force_admit(edit db, entry_by("ann")))
    == name
  expect broken_by_instructor(db => db.entries.put(1, entry_by("cy"))) == name
  expect broken_by_instructor(db => db.entries.remove(1)) == name
}

test "an entry is what its maker registered, and uses that registration up" {
  name = "an entry is what its maker registered"
  for entry in [
    entry_by("bo"),
    Entry { illusion: Illusion { title: "Grid" }, maker_id: "ann" },
    Entry { illusion: Illusion { title: "Spiral", note: "Squint" }, maker_id: "ann" },
  ] {
    expect broken_by_instructor(db => force_admit(edit db, entry)) == name
  }

  expect broken_by_instructor(db => db.entries.put(db.ladder.admit(), entry_by("ann"))) == name
}

// ## Partners

fn force_partner(edit db: State, number: Int, partner_id: Text?) {
  _ = db.entries.update(number, entry => { entry.partner_id = partner_id })
}

// Flo is the partner on exhibit 1.
fn partnered_state() -> State {
  var db = sample_state()
  force_partner(edit db, 1, "flo")
  db
}

test "only an instructor changes a partner, and only on an entry that's in the contest" {
  name = "only an instructor changes a partner, on an entry in the contest"
  var db = partnered_state()
  expect broken_rule(db, "prof", instructor, it => force_partner(edit it, 1, none)) == ""
  expect broken_by_instructor(it => force_admit(edit it, Entry {
    ..entry_by("ann"),
    partner_id: "flo",
  })) == name

  partner_id = each(some("gus"), none).map(it => Text(it))
  for user_id in ["ann", "flo", "gus"] {
    expect broken_rule(db, user_id, student, it => force_partner(edit it, 1, partner_id)) == name
  }

  db.ladder.take_out(1)
  expect broken_rule(db, "prof", instructor, it => force_partner(edit it, 1, partner_id)) == name
}

test "a new partner is an active student, and not the maker" {
  expect broken_by_instructor(db => force_partner(edit db, 1, "ann")) == "a partner isn't the maker"

  var db = sample_state(), tx = saved_state.fake_tx("prof", Moment.epoch(), instructor)
  invitee = add_member(edit tx, "flo", each(Role.waiting.rank(), student))
  force_partner(edit db, 1, each(copy invitee, "nobody"))
  expect broken_in(edit tx, sample_state(), db) == "a new partner is an active student"
}

test "nobody becomes the partner on an entry that they've judged" {
  var db = sample_state()
  if each(false, true) { finish(edit db, "ed") }
  expect broken_rule(db, "prof", instructor, it => force_partner(edit it, each(1, 2), "cy"))
    == "a partner hasn't judged the entry"
}

test "changing a partner is no cover for changing anything else" {
  broken = broken_rule(partnered_state(), "prof", instructor, db => {
    force_partner(edit db, 1, none)
    match each(0..3) {
      0 => db.ladder.take_out(2)
      1 => db.ballots.remove((1, "cy"))
      else => db.verdicts.put(
        1,
        Verdict(
          Comparison { number: 1, newcomer: 2, rival: 1 },
          3,
          db.ladder.range(),
          Moment.epoch(),
        ),
      )
    }
  })

  expect broken == "changing a partner leaves the contest as it was"
}

// ## Votes

test "a student votes once, in their own name, for good" {
  expect is_allowed("ed", db => finish(edit db, "ed"))
  expect not is_allowed("flo", db => finish(edit db, "ed"))
  expect not is_allowed("ed", each(Role.waiting.rank(), instructor), db => finish(edit db, "ed"))
  expect not is_allowed("cy", db => force_vote(edit db, "cy", 1))
  expect not is_allowed("cy", db => db.ballots.remove((1, "cy")))
}

test "a vote is saved only from someone who is a student by then, whatever they were at first" {
  role = each(Role.waiting.rank(), student, instructor)
  var earlier = saved_state.fake_tx("prof", Moment.epoch(), instructor), db = sample_state()
  id = add_member(edit earlier, "ed", role)
  var tx = saved_state.fake_tx(id, Moment.epoch(), student)
  tx.members = copy earlier.members
  finish(edit db, id)
  expect broken_in(edit tx, sample_state(), db)
    == if role == student { "" } else { "a student votes once, in their own name, for good" }
}

test "a vote is only for the comparison that's waiting" {
  var decided = sample_state()
  finish(edit decided, "ed")
  name = "a vote is only for the comparison that's waiting"
  expect broken_rule(decided, "flo", student, db => force_vote(edit db, "flo", 1)) == name
  expect broken_rule(sample_state(), "ed", student, db => force_vote(edit db, "ed", 3)) == name
  expect not is_allowed("ed", db => force_vote(edit db, "ed", 1, number: 2))
}

test "nobody votes on their own work" {
  maker = each("ann", "bo")
  expect broken_rule(sample_state(), maker, student, db => finish(edit db, maker))
    == "nobody votes on their own work"
}

test "a partner on either entry neither votes on the comparison nor is called to it" {
  var db = calling_state()
  force_partner(edit db, each(1, 2), "ed")
  expect broken_calling(db, "prof", instructor, _ => {})
    == "a call is only to a student who could judge"
  expect broken_rule(db, "ed", student, it => finish(edit it, "ed"))
    == "nobody votes on their own work"
}

test "nobody votes on an entry whose maker isn't known" {
  var db = sample_state()
  db.entries.remove(each(1, 2))
  expect broken_rule(db, "ed", student, it => finish(edit it, "ed"))
    == "nobody votes on their own work"
}

test "only an instructor pauses, and then nobody votes" {
  expect is_allowed("prof", instructor, db => { db.is_paused = true })
  expect not is_allowed("bo", db => { db.is_paused = true })

  var paused = sample_state()
  paused.is_paused = true
  expect broken_rule(paused, "ed", student, db => finish(edit db, "ed"))
    == "only an instructor pauses, and then nobody votes"
}

// ## Verdicts

test "a verdict takes three votes, and is final" {
  expect not is_allowed("prof", instructor, db => force_verdict(edit db, 2, true))

  var decided = sample_state()
  finish(edit decided, "ed")
  expect broken_rule(decided, "prof", instructor, db => db.verdicts.remove(1))
    == "a verdict takes three votes, and is final"
}

test "the third vote brings a verdict, which counts the votes truly and which the ranking obeys" {
  (for_newcomer, newcomer_won) = (VoteCount(each(0..=3)), each(true, false))
  is_right = for_newcomer == 2 and newcomer_won
  expect is_right == is_allowed("ed", db => {
    force_vote(edit db, "ed", 1)
    force_verdict(edit db, for_newcomer, newcomer_won)
  })

  expect not is_allowed("ed", db => force_vote(edit db, "ed", 1))
}

test "a verdict's score leaves out the votes on other comparisons" {
  var db = sample_state()
  for number in [0, 2] { force_vote(edit db, "flo", 2, number: number) }
  for for_newcomer in 0..=3 {
    broken = broken_rule(db, "ed", student, it => {
      force_vote(edit it, "ed", 1)
      force_verdict(edit it, VoteCount(for_newcomer), for_newcomer >= 2)
    })

    expect broken
      == if for_newcomer == 2 { "" } else { "a verdict's score is a true count of its votes" }
  }
}

test "a verdict records the range as it stood" {
  range = Range {
    best: each(0, 1, 2),
    worst: each(1, 2, 3),
    rival: each(0, 1, 2),
    places: each(1, 2, 3),
  }

  broken = broken_rule(sample_state(), "ed", student, db => {
    finish(edit db, "ed")
    _ = db.verdicts.update(1, verdict => { verdict.range = range })
  })

  is_right = range == Range { best: 1, worst: 2, rival: 1, places: 2 }
  expect broken == if is_right { "" } else { "a verdict records the range as it stood" }
}

// ## The ranking

test "only a verdict or an instructor moves the contest on" {
  expect not is_allowed("bo", db => db.ladder.decide(true))
}

// Exhibits 1 to 7 are ranked in that order, and exhibit 8 is being compared with exhibit 4. Cy and
// Di have both voted for `stronger`. Exhibit 9 is next.
fn seven_ranked(stronger: Int = 8) -> State {
  var db = State {}
  for _ in 0..9 { db.entries.insert(db.ladder.admit(), entry_by("ann")) }
  while db.ladder.ranking.size < 7 { db.ladder.decide(false) }
  for voter in ["cy", "di"] {
    force_vote(edit db, voter, stronger, number: db.ladder.last_comparison)
  }

  db
}

test "a verdict halves the range just once" {
  (newcomer_won, times) = (each(true, false), each(0..=4))
  stronger = if newcomer_won { 8 } else { 4 }
  broken = broken_rule(seven_ranked(stronger), "ed", student, db => {
    pair = db.ladder.comparison() else panic("exhibit 8 is being placed")
    force_vote(edit db, "ed", stronger, number: pair.number)
    score = if newcomer_won { VoteCount(3) } else { VoteCount(0) }
    db.verdicts.put(pair.number, Verdict(pair, score, db.ladder.range(), Moment.epoch()))
    for _ in 0..times { db.ladder.decide(newcomer_won) }
  })

  expect broken == if times == 1 { "" } else { "a verdict halves the range, once" }
}

test "an instructor can't narrow the newcomer's range, or rank it, with no verdict" {
  (newcomer_won, times) = (each(true, false), each(1..=4))
  broken = broken_rule(seven_ranked(), "prof", instructor, db => {
    for _ in 0..times { db.ladder.decide(newcomer_won) }
  })

  expect broken == "only a verdict puts one entry above another"
}

test "taking an entry out is allowed, but is no cover for narrowing the range" {
  (number, newcomer_won) = (each(1..=9), each(true, false))
  expect broken_rule(seven_ranked(), "prof", instructor, db => db.ladder.take_out(number)) == ""
  broken = broken_rule(seven_ranked(), "prof", instructor, db => {
    db.ladder.take_out(number)
    db.ladder.decide(newcomer_won)
  })

  expect broken == "only a verdict puts one entry above another"
}

test "a newcomer with one place left isn't left waiting for a comparison that will never come" {
  broken = broken_by_instructor(db => { db.ladder = forged([], [2], 0, 0) })
  expect broken == "a newcomer slots in when one place is left"
}

test "the votes on a comparison that's called off can't pass to the next one" {
  before = seven_ranked()
  step = each(-1, 0, 1)
  broken = broken_rule(before, "prof", instructor, db => {
    number = before.ladder.last_comparison + step
    db.ladder = forged([1, 2, 3, 5, 6, 7], [8, 9], 0, 6, last_comparison: number)
  })

  expect broken == if step == 1 { "" } else { "a new comparison gets a new number" }
}

test "a comparison can't be started again, which would throw its votes away" {
  before = seven_ranked()
  step = each(0, 1)
  broken = broken_rule(before, "prof", instructor, db => {
    number = before.ladder.last_comparison + step
    db.ladder = forged([1, 2, 3, 4, 5, 6, 7], [8], 0, 7, last_comparison: number)
  })

  expect broken == if step == 0 { "" } else { "a comparison keeps its votes while its pair stays" }
}

test "a comparison's number isn't handed back while nothing is waiting" {
  broken = broken_by_instructor(db => { db.ladder = forged([1], [], 0, 1, last_comparison: 0) })
  expect broken == "a new comparison gets a new number"
}

test "ranked entries never change their order" {
  var (one_way, other_way) = (sample_state(), sample_state())
  one_way.ladder.decide(true)
  other_way.ladder.decide(false)
  expect broken_rule(one_way, "prof", instructor, db => { db.ladder = copy other_way.ladder })
    == "ranked entries never change their order"
}

test "only an instructor adds an entry to the contest or takes one out" {
  expect is_allowed("prof", instructor, db => db.ladder.take_out(1))
  expect not is_allowed("ed", db => {
    finish(edit db, "ed")
    db.ladder.take_out(1)
  })
}

test "every number in the ranking or the queue has an entry" {
  name = "every number in the contest has an entry"
  expect broken_by_instructor(db => { _ = db.ladder.admit() }) == name
  expect broken_rule(State {}, "prof", instructor, db => { _ = db.ladder.admit() }) == name
}

// ## Calling judges

const only_active = "only an active student is here"

// Like `broken_rule`, but without `add_to_change`, which would put the calls right. A fake `tx` has
// no accounts, so this lets off the rule about those, which comes last.
fn broken_calling(before: State, user_id: Str, role: Int, make_edit: fn(edit State)) -> Text {
  var after = copy before, tx = saved_state.fake_tx(user_id, Moment.epoch(), role)
  make_edit(edit after)
  check_calling(before, after, edit tx)
  broken = tx.broken_rule.map(rule => "{rule.text()}") else ""
  if broken == only_active { "" } else { broken }
}

test "only an instructor marks someone else here or away" {
  is_here = each(true, false)
  var db = sample_state()
  db.bench.set_here("ed", not is_here)
  for (user_id, role) in [("ed", student), ("prof", instructor)] {
    expect broken_calling(db, user_id, role, it => it.bench.set_here("ed", is_here)) == ""
  }

  expect broken_calling(db, "flo", student, it => it.bench.set_here("ed", is_here))
    == "only an instructor or a lapse marks someone else"
}

test "no change leaves someone here who isn't an active student" {
  var db = State {}, tx = saved_state.fake_tx("prof", Moment.epoch(), instructor)
  invitee = add_member(edit tx, "ann", each(Role.waiting.rank(), student, instructor))
  db.bench.set_here(each(copy invitee, "nobody"), true)
  expect broken_in(edit tx, db, db) == only_active
}

// Cy and Di have voted, Ed is called, and Flo and the makers are here too.
fn calling_state() -> State {
  var db = sample_state()
  db.bench.set_calling(true)
  for id in ["ann", "bo", "cy", "ed", "flo"] { db.bench.set_here(id, true) }
  force_call(edit db.bench, (1, "ed"))
  db
}

test "only an instructor turns calling on or off" {
  expect is_allowed("prof", instructor, db => db.bench.set_calling(true))
  expect not is_allowed("ed", db => db.bench.set_calling(true))
}

test "while calling is on, only a called student votes" {
  voter_id = each("ed", "flo", "gus")
  broken = broken_calling(calling_state(), voter_id, student, db => {
    finish(edit db, voter_id)
    force_end(edit db.bench, (1, "ed"))
  })

  expect broken
    == if voter_id == "ed" { "" } else { "while calling is on, only a called student votes" }
}

test "a call is only to a student who could judge" {
  name = "a call is only to a student who could judge"
  for key in [(1, "ann"), (1, "bo"), (1, "cy"), (1, "gus"), (2, "flo")] {
    expect broken_calling(calling_state(), "prof", instructor, db => force_call(edit db.bench, key))
      == name
  }

  expect broken_calling(calling_state(), "prof", instructor, db => db.bench.set_calling(false))
    == name
}

test "votes and open calls make three, and no more, while anyone is free" {
  expect broken_calling(calling_state(), "ed", student, db => force_call(edit db.bench, (1, "flo")))
    == "votes and open calls never exceed three"
  broken = broken_calling(calling_state(), "ed", student, db => {
    db.bench.set_here("ed", false)
    force_end(edit db.bench, (1, "ed"))
  })

  expect broken == "no comparison is short of a judge while one is free"
}

test "only a called student passes, and for good" {
  (user_id, id) = (each("ed", "flo"), each("ed", "flo"))
  broken = broken_rule(calling_state(), user_id, student, db => db.bench.pass(1, id))
  expect (broken == "only a called student passes, and for good") == (user_id != "ed" or id != "ed")

  var passed = sample_state()
  passed.bench.pass(1, "ed")
  expect broken_rule(passed, "ed", student, db => { db.bench = Bench() })
    == "only a called student passes, and for good"
}

test "a vote or a pass isn't saved once its call is overdue" {
  var db = calling_state()
  force_call(edit db.bench, (1, "ed"), deadline: Moment.epoch())
  expect broken_calling(db, "ed", student, it => finish(edit it, "ed"))
    == "while calling is on, only a called student votes"
  expect broken_calling(db, "ed", student, it => it.bench.pass(1, "ed"))
    == "only a called student passes, and for good"
}

test "a call isn't ended early, or given more time, or made during a pause" {
  var db = calling_state()
  db.bench.set_here("flo", false)
  expect broken_calling(db, "", 0, it => it.bench.lapse_if_overdue((1, "ed"), Moment.epoch() + 1h))
    == "only an instructor or a lapse marks someone else"

  timed = "a call gets two minutes, from its start or a pause's end"
  expect broken_calling(db, "prof", instructor, it => {
    force_call(edit it.bench, (1, "ed"), deadline: Moment.epoch() + 2m)
  }) == timed

  expect broken_calling(db, "prof", instructor, it => { it.is_paused = true })
    == "a call's clock stops for a pause, and only then"

  db.is_paused = true
  expect broken_calling(db, "prof", instructor, it => force_end(edit it.bench, (1, "ed")))
    == "a call stays open while its student could judge"
  force_end(edit db.bench, (1, "ed"))
  expect broken_calling(
    db,
    "prof",
    instructor,
    it => force_call(edit it.bench, (1, "ed"), deadline: none),
  ) == timed
}
