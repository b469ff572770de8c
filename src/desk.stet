// What the instructor does to run the contest.
import calls { Seen }
import server/backend { Staff, Tx, User }
import server/members
import server/private_rows { Private }
import ../share/panel { panel_size }
import ./access
import ./access { Member }
import ./account
import ./exhibits
import ./registrations { Registration }
import ./state { database, Entry, State }

pub type Reason = state.Reason

pub data Submission { registration: Registration, maker: Text, at: Moment }

// `judges_short` is how many more students the waiting comparison needs before it can be decided.
// It's none if the reader may not know.
pub data Status { to_admit: Int, at_the_door: Int, judges_short: Int?, is_paused: Bool }

export query status(staff: Staff) -> Status {
  status_of(staff, database.state(), database.members().list().items)
}

pub fn status_of(staff: Staff, db: State, everyone: [members.Member]) -> Status {
  students = everyone.filter(access.is_active_student)
  Status {
    to_admit: every_submission(db, staff).count(it => it.registration.sent_back is none),
    at_the_door: everyone.count(access.is_at_the_door),
    judges_short: judges_short(db, access.viewer(User.of_staff(staff)), students.map(it => it.id)),
    is_paused: db.is_paused,
  }
}

fn judges_short(db: State, who: Member, student_ids: [Text]) -> Int? {
  if not access.may_know_judges(db, who) { return none }
  waiting = db.ladder.comparison() else return 0
  still_free = student_ids.count(
    id => not access.is_own_work(db, id, waiting) and not db.ballots.has((waiting.number, id))
  )
  max(0, panel_size - db.ballots.count_under(waiting.number) - still_free)
}

export mutation set_paused(_: Staff, edit db: State, is_paused: Bool) { db.is_paused = is_paused }

export mutation set_calling(_: Staff, edit db: State, is_calling: Bool) {
  db.bench.set_calling(is_calling)
}

// A call has no deadline during a pause.
pub data OpenCall { key id: Text, name: Text, deadline: Moment? }

// `needed` is how many more judges would have to be called to make three.
pub type Judges =
  | off
  | no_comparison
  | hidden(is_calling: Bool)
  | called(open: List<OpenCall>, needed: Int)

// This isn't part of `status`, since the contest screen asks for that too.
export query judges(staff: Staff, db: State) -> Judges {
  who = access.viewer(User.of_staff(staff))
  if not access.may_know_judges(db, who) { return :hidden(db.bench.is_calling) }
  if not db.bench.is_calling { return :off }
  waiting = db.ladder.comparison() else return :no_comparison
  open = db.bench.calls.all().under(waiting.number).to_list().map((((_, id), call)) => OpenCall {
    id,
    name: account.name_of(db, id),
    deadline: call.deadline,
  })

  :called(open, panel_size - db.ballots.count_under(waiting.number) - open.size)
}

// Every registration, oldest first, including those that have been sent back.
export query submissions(staff: Staff, db: State) -> List<Submission> {
  every_submission(db, staff)
}

fn every_submission(db: State, staff: Staff) -> List<Submission> {
  who = access.viewer(User.of_staff(staff))
  db.registrations.all().to_list().filter_map(((id, stored)) => {
    saved = try access.read_registration(who, stored)
    Submission {
      registration: registrations.shown(id, saved),
      maker: account.name_of(db, stored.owner),
      at: saved.at,
    }
  })
}

// Returns the entry's exhibit number.
export mutation admit(_: Staff, edit db: State, edit tx: Tx, seen: Seen<Registration>) -> Int {
  (maker_id, saved) = registration_as_seen(db, tx, seen)
  if exhibits.is_title_taken(db, saved.illusion.title) {
    fail calls.invalid("Another entry already has that title. Send this one back for a new one.")
  }

  number = db.ladder.admit()
  db.entries.insert(number, Entry { illusion: saved.illusion, maker_id })
  db.registrations.remove(seen.value.id)
  number
}

export mutation send_back(
  _: Staff,
  edit db: State,
  edit tx: Tx,
  seen: Seen<Registration>,
  reason: Reason,
) {
  (maker_id, saved) = registration_as_seen(db, tx, seen)
  db.registrations.put(seen.value.id, Private(maker_id, state.Registration {
    ..saved,
    sent_back: reason,
  }))
}

// For a paper that's lost, or an entry that's disqualified. Its verdicts stay on record.
export mutation take_out(_: Staff, edit db: State, number: Int) {
  if not db.ladder.has(number) {
    fail calls.invalid("That entry isn't in the contest any more.")
  }

  db.ladder.take_out(number)
}

// Returns its maker's id too. It fails if the maker has edited it since the instructor read it.
fn registration_as_seen(db: State, tx: Tx, seen: Seen<Registration>) -> (Text, state.Registration) {
  id = seen.value.id
  (maker_id, saved) = access.registration(db, access.actor(tx), id)
  seen.check_unchanged(registrations.shown(id, saved))
  (maker_id, saved)
}
