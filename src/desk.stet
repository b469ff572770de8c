// What the instructor does to run the contest.
import calls { Seen }
import server/backend { Staff, Tx, User }
import server/private_rows { Private }
import ./access
import ./account
import ./exhibits
import ./registrations { Registration }
import ./state { Entry, State }

pub type Reason = state.Reason

pub data Submission { registration: Registration, maker: Text, at: Moment }

// Every registration, oldest first, including those that have been sent back.
export query submissions(staff: Staff, db: State) -> List<Submission> {
  who = access.viewer(User.of_staff(staff))
  db.registrations.all().to_list().filter_map(((id, stored)) => {
    saved = try access.read_registration(who, stored)
    Submission {
      registration: registrations.shown(id, saved),
      maker: account.name_of(db, stored.owner),
      at: saved.at,
    }
  })
}

// Returns the entry's exhibit number.
export mutation admit(_: Staff, edit db: State, edit tx: Tx, seen: Seen<Registration>) -> Int {
  (maker_id, saved) = registration_as_seen(db, tx, seen)
  if exhibits.is_title_taken(db, saved.illusion.title) {
    fail calls.invalid("Another entry already has that title. Send this one back for a new one.")
  }

  number = db.ladder.admit()
  db.entries.insert(number, Entry { illusion: saved.illusion, maker_id, admitted_at: tx.now })
  db.registrations.remove(seen.value.id)
  number
}

export mutation send_back(
  _: Staff,
  edit db: State,
  edit tx: Tx,
  seen: Seen<Registration>,
  reason: Reason,
) {
  (maker_id, saved) = registration_as_seen(db, tx, seen)
  db.registrations.put(seen.value.id, Private(maker_id, state.Registration {
    ..saved,
    sent_back: reason,
  }))
}

// For a paper that's lost, or an entry that's disqualified. Its verdicts stay on record.
export mutation take_out(_: Staff, edit db: State, number: Int) {
  if not db.ladder.has(number) {
    fail calls.invalid("That entry isn't in the contest any more.")
  }

  db.ladder.take_out(number)
}

// Returns its maker's id too. It fails if the maker has edited it since the instructor read it.
fn registration_as_seen(db: State, tx: Tx, seen: Seen<Registration>) -> (Text, state.Registration) {
  id = seen.value.id
  (maker_id, saved) = access.registration(db, access.actor(tx), id)
  seen.check_unchanged(registrations.shown(id, saved))
  (maker_id, saved)
}
