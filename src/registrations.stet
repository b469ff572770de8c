// A student's illusions, from when they're registered until the instructor admits them.
import calls { Edit, Seen }
import unicode
import server/backend { Tx, User }
import server/private_rows { Private }
import ../share/direction
import ./access
import ./exhibits
import ./state { State, Title, ViewingNote }
import ./titles

pub type Illusion = state.Illusion

pub data Registration { key id: Text, illusion: Illusion, sent_back: Text? }

pub fn shown(id: Str, saved: state.Registration) -> Registration {
  Registration {
    id,
    illusion: saved.illusion,
    sent_back: saved.sent_back.map(reason => Text(reason)),
  }
}

// This keeps one student from burying the instructor's desk.
const max_registrations = 3

export query mine(user: User, db: State) -> List<Registration> {
  // It lists all of the caller's own registrations, and nothing else.
  claim if succeeds {
    every item in result {
      db.registrations.row(item.id) is some(stored)
        and stored.read(private_rows.read_as(user.id)) is some(saved)
        and item == shown(item.id, saved)
    }
  }

  claim if succeeds {
    every id: Text {
      if db.registrations.row(id)?.owner == user.id {
        any item in result { item.id == id }
      }
    }
  }

  access.own_registrations(db, access.viewer(user)).map(((id, saved)) => shown(id, saved))
}

export mutation register(edit db: State, edit tx: Tx, illusion: Illusion) {
  who = access.actor(tx)
  access.check_may_register(who)
  if access.own_registrations(db, who).size >= max_registrations {
    fail calls.invalid(
      "You already have {max_registrations} illusions that aren't admitted yet. Withdraw one, or wait for the instructor."
    )
  }

  db.registrations.insert(
    tx.new_id(),
    Private(who.id, state.Registration { illusion: checked(db, illusion), at: tx.now }),
  )
}

// Saving one that was sent back returns it to the desk, even if only the paper has changed. That
// clears the instructor's reason, so `shown_reason` is the one on the maker's screen.
export mutation update(
  edit db: State,
  edit tx: Tx,
  id: Text,
  shown_reason: Text?,
  change: Edit<Illusion>,
) -> Illusion {
  claim if succeeds
      and (old db).registrations.row(id) is some(stored)
      and stored.read(private_rows.read_as(stored.owner))?.sent_back is some(reason) {
    shown_reason == Text(reason)
  }

  who = access.actor(tx)
  saved = access.own_registration(db, who, id)
  if saved.sent_back is some(reason) and shown_reason != Text(reason) {
    fail calls.invalid(
      "Nothing was saved, since your instructor has just sent this back: “{reason}” Save again to send it in."
    )
  }

  illusion = checked(db, change.over(saved.illusion))
  db.registrations.put(id, Private(who.id, state.Registration { illusion, at: saved.at }))
  illusion
}

export mutation withdraw(edit db: State, edit tx: Tx, seen: Seen<Registration>) {
  id = seen.value.id
  seen.check_unchanged(shown(id, access.own_registration(db, access.actor(tx), id)))
  db.registrations.remove(id)
}

// Returns it as it should be saved, or fails if its title is unreadable or taken.
fn checked(db: State, typed: Illusion) -> Illusion {
  title = Title.of(unicode.trim(typed.title)) else panic("trimming only removes blanks")
  note = ViewingNote.of(unicode.trim(typed.note)) else panic("trimming never lengthens a text")
  if direction.has_controls(title) {
    fail calls.invalid("That title {direction.why_refused}", field: "title")
  }

  if not titles.is_readable(title) {
    fail calls.invalid("That title has hidden characters, so type it afresh.", field: "title")
  }

  if exhibits.is_title_taken(db, title) {
    fail calls.invalid("Another entry already has that title.", field: "title")
  }

  Illusion { title, note }
}
