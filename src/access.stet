// Who may see and do what. Queries and mutations get their rows from these functions, and don't
// test the user themselves.
import server/backend { User }
import server/private_rows { Private }
import ./state { Registration, State }

// Returns none if the user may not see it.
pub fn read_registration(user: User, stored: Private<Registration>) -> Registration? {
  claim if result is not none { stored.owner == user.id }

  stored.read(private_rows.read_as(user.id))
}

// The user's own registrations and their ids, oldest first.
pub fn own_registrations(db: State, user: User) -> List<(Text, Registration)> {
  rows = db.registrations.all_with_key(it => it.maker, user.id).to_list()
  rows.filter_map(((id, stored)) => (id, try read_registration(user, stored)))
}
