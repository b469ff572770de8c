// A student's illusions, from when they're registered until the instructor admits them.
import calls
import unicode
import server/backend { Tx, User }
import server/private_rows { Private }
import ./access
import ./state { State, Title, ViewingNote }

pub type Illusion = state.Illusion

pub data Registration { key id: Text, illusion: Illusion }

// This keeps one student from burying the instructor's desk.
const max_registrations = 3

export query mine(user: User, db: State) -> List<Registration> {
  who = access.viewer(user)
  access.own_registrations(db, who)
    .map(((id, saved)) => Registration { id, illusion: saved.illusion })
}

export mutation register(edit db: State, edit tx: Tx, illusion: Illusion) {
  who = access.actor(tx)
  access.check_may_register(who)
  if access.own_registrations(db, who).size >= max_registrations {
    fail calls.invalid(
      "You already have {max_registrations} illusions that aren't admitted yet. Withdraw one, or wait for the instructor."
    )
  }

  db.registrations.insert(
    tx.new_id(),
    Private(who.id, state.Registration { illusion: tidied(illusion), at: tx.now }),
  )
}

fn tidied(typed: Illusion) -> Illusion {
  title = Title.of(unicode.trim(typed.title)) else panic("trimming only removes blanks")
  note = ViewingNote.of(unicode.trim(typed.note)) else panic("trimming never lengthens a text")
  Illusion { title, note }
}
