// Crediting a second student on an entry.
import calls { Edit }
import server/backend { Staff, Tx }
import server/members
import ./access
import ./account
import ./state { database, Entry, State }

pub data Student { user_id: Text, name: Text, email: Text }

// `partner` is the present one, even if they've been disabled. `students` includes those who have
// judged the entry, since leaving them out would say who they are.
pub data Choices { partner: Student?, students: List<Student> }

export query choices(_: Staff, number: Int) -> Choices {
  (db, everyone) = (database.state(), database.members().list().items)
  entry = db.entries.get(number) else fail calls.not_found("There's no such exhibit.")
  others = everyone.filter(it => access.is_active_student(it) and it.id != entry.maker_id)
  Choices {
    partner: everyone.first_where(it => entry.partner_id == it.id).map(it => shown(db, it)),
    students: others.map(it => shown(db, it)),
  }
}

fn shown(db: State, person: members.Member) -> Student {
  Student { user_id: person.id, name: account.name_of(db, person.id), email: person.name }
}

// `partner` is a user id, or none for no partner.
export mutation set(
  _: Staff,
  edit db: State,
  edit tx: Tx,
  number: Int,
  partner: Edit<Text?>,
) -> Text? {
  claim identical(db, State { ..old db, entries: db.entries })
  claim every other: Int {
    if fails or other != number { db.entries.row(other) == (old db).entries.row(other) }
  }

  entry = db.entries.get(number) else fail calls.not_found("There's no such exhibit.")
  if not db.ladder.has(number) {
    fail calls.invalid("That entry has been taken out, so its partner can't be changed.")
  }

  partner_id = partner.over(entry.partner_id)
  if partner_id is some(id) {
    if id == entry.maker_id {
      fail calls.invalid("An entry's maker can't be its partner too.")
    }

    if not (tx.members.get(id) is some(person) and access.is_active_student(person)) {
      fail calls.invalid("Only an active student can be a partner.")
    }

    access.check_may_credit(db, access.actor(tx), number, id)
  }

  db.entries.put(number, Entry { ..entry, partner_id })
  partner_id
}
