// The Class screen's table of everyone who isn't waiting to be let in.
import extra/data_table
import ../../src/people { Person }
import ./person_menu { PersonMenu }

pub view Roster(people: List<Person>, on.rename: Text) {
  live columns = [
    data_table.column("name", "Name"),
    data_table.column("email", "Email"),
    data_table.column("role", "Role"),
    data_table.column("entries", "Entries", searchable: false),
    data_table.column(
      "votes",
      "Votes cast",
      hidden: people.any(it => it.votes is none),
      searchable: false,
    ),
    data_table.column("is_here", "Here", searchable: false),
    data_table.actions_column("Actions"),
  ]
  live table = data_table.table(people, person => person.id, @columns, default_sort: "name")

  <data_table.Search table={@table}/>
  <data_table.Table table={@table} label="The class">
    view cell(person, field) {
      match field {
        "role" => <RoleBadge person={person}/>
        "is_here" => if person.is_here is some(is_here) {
          <HereSwitch person={person} is_here={is_here}/>
        }
        "actions" => if person.may_change {
          <PersonMenu person={person} on.rename={on.rename(person.id)}/>
        }
        else => "{@table.cell_text(person, field)}"
      }
    }
  </data_table.Table>
  <data_table.Footer table={@table}/>
}

view RoleBadge(person: Person) {
  if person.is_disabled {
    <span class="badge danger">"Disabled"</span>
  } else {
    <span class="badge" class.primary={person.role is :instructor}>
      if person.role is :instructor { "Instructor" } else { "Student" }
      if person.is_invited { ", invited" }
    </span>
  }
}

view HereSwitch(person: Person, is_here: Bool) {
  live shown = Server.people.set_here.pending_for(person.id)?.is_here else is_here

  <input
    type="checkbox"
    role="switch"
    aria-label="{person.email} is here"
    checked={@shown}
    on.change={Server.people.set_here(person.id, checked)}
  />
}
