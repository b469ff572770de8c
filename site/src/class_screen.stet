// The instructor's list of accounts. For anyone else the query is refused.
import avatar { Avatar }
import editing { Draft }
import icons { Icon }
import extra/data_table
import widgets/dialog
import widgets/menus
import widgets/toasts
import ../../share/direction { in_sentence }
import ../../src/people { Applicant, Person }
import ./account_screen { NameField }
import ./layout { Field, Shell }

view ClassScreen() at "/class" in Shell {
  live everyone = await Server.people.list()
  live waiting = @everyone.filter(is_at_the_door)
  var is_inviting = false
  var renaming_id: Text? = none

  <title>"Class"</title>
  <main class="flow">
    <header>
      <hgroup>
        <h1>"Class"</h1>
        <p>"Students create an account at this site's address, and you let them in here."</p>
      </hgroup>
      <button class="ghost" on.click={await mark_everyone_away()}>"Mark everyone away"</button>
      <button on.click={@is_inviting = true}><Icon name={icons.mail}/>"Invite by email"</button>
    </header>
    if not @waiting.is_empty() { <Door waiting={@waiting}/> }
    <Roster
      people={@everyone.filter(person => not is_at_the_door(person))}
      on.rename={@renaming_id = value}
    />
  </main>
  if @is_inviting { <InviteDialog on.close={@is_inviting = false}/> }
  if @everyone.first_where(it => it.id == @renaming_id) is some(person) {
    <RenameDialog person={person} on.close={@renaming_id = none}/>
  }
}

fn is_at_the_door(person: Person) -> Bool { person.role is :waiting and not person.is_disabled }

// The ids of those whom the last press on them didn't let in.
var held_back = Set<Text>()

view Door(waiting: List<Person>) {
  <section class="card stack">
    <div class="row">
      <h2>"Waiting to be let in"</h2>
      if waiting.size > 1 {
        <button class="primary end" on.click={await let_in_all(waiting.map(as_shown))}>
          "Let everyone in"
        </button>
      }
    </div>
    <ul class="list">
      for person in waiting {
        <li class="arrival">
          <Avatar name={person.name}/>
          <div>{person.name}<small class="address">{person.email}</small></div>
          <span class="row">
            <button
              class="ghost"
              aria-label="Turn away {person.email}"
              on.click={await Server.people.set_disabled(person.id, true)}
            >
              "Turn away"
            </button>
            <button aria-label="Let in {person.email}" on.click={await let_in([as_shown(person)])}>
              "Let in"
            </button>
          </span>
          if @held_back.has(person.id) {
            <p class="alert warning address" role="alert">
              "{person.email} wasn't let in, because their name changed."
            </p>
          }
        </li>
      }
    </ul>
  </section>
}

fn as_shown(person: Person) -> Applicant { Applicant { id: person.id, name: person.name } }

// `shown` is the list as it was at the press, so nobody who signs up or takes another name while
// the question is open is let in unseen.
fn let_in_all(shown: List<Applicant>) {
  if await dialog.confirm(
    "Let {shown.size} people in?",
    detail: "Each of them will be able to vote.",
    accept: "Let them in",
  ) {
    await let_in(shown)
  }
}

fn let_in(shown: List<Applicant>) {
  for applicant in shown { _ = @held_back.swap_remove(applicant.id) }
  renamed = await Server.people.let_in(shown)
  for id in renamed { @held_back.add(id) }
}

view Roster(people: List<Person>, on.rename: Text) {
  live columns = [
    data_table.column("name", "Name"),
    data_table.column("email", "Email"),
    data_table.column("role", "Role"),
    data_table.column("entries", "Entries", searchable: false),
    data_table.column(
      "votes",
      "Votes cast",
      hidden: people.any(it => it.votes is none),
      searchable: false,
    ),
    data_table.column("is_here", "Here", searchable: false),
    data_table.actions_column("Actions"),
  ]
  live table = data_table.table(people, person => person.id, @columns, default_sort: "name")

  <data_table.Search table={@table}/>
  <data_table.Table table={@table} label="The class">
    view cell(person, field) {
      match field {
        "role" => <RoleBadge person={person}/>
        "is_here" => if person.is_here is some(is_here) {
          <HereSwitch person={person} is_here={is_here}/>
        }
        "actions" => if person.may_change {
          <PersonMenu person={person} on.rename={on.rename(person.id)}/>
        }
        else => "{@table.cell_text(person, field)}"
      }
    }
  </data_table.Table>
  <data_table.Footer table={@table}/>
}

view RoleBadge(person: Person) {
  if person.is_disabled {
    <span class="badge danger">"Disabled"</span>
  } else {
    <span class="badge" class.primary={person.role is :instructor}>
      if person.role is :instructor { "Instructor" } else { "Student" }
      if person.is_invited { ", invited" }
    </span>
  }
}

view HereSwitch(person: Person, is_here: Bool) {
  live shown = Server.people.set_here.pending_for(person.id)?.is_here else is_here

  <input
    type="checkbox"
    role="switch"
    aria-label="{person.email} is here"
    checked={@shown}
    on.change={Server.people.set_here(person.id, checked)}
  />
}

fn mark_everyone_away() {
  if await dialog.confirm(
    "Mark everyone away?",
    detail: "That ends any open calls, and nobody is called until they're marked here again.",
    accept: "Mark them away",
  ) {
    await Server.people.mark_everyone_away()
  }
}

view PersonMenu(person: Person, on.rename) {
  <menus.Menu class="ghost icon small" aria-label="Change {person.email}">
    view label() { <Icon name={icons.ellipsis}/> }
    if person.role is :student {
      <menus.MenuItem on.click={on.rename()}>"Change their name"</menus.MenuItem>
      <menus.MenuItem on.click={await promote(person)}>"Make an instructor"</menus.MenuItem>
    } else if person.role is :instructor {
      <menus.MenuItem on.click={await demote(person)}>"Make a student"</menus.MenuItem>
    }
    <menus.MenuItem on.click={await set_disabled(person, not person.is_disabled)}>
      if person.is_disabled { "Enable" } else { "Disable" }
    </menus.MenuItem>
    if person.is_invited {
      <menus.MenuItem on.click={await Server.people.withdraw(person.id)}>
        "Withdraw the invitation"
      </menus.MenuItem>
    }
  </menus.Menu>
}

const instructor_warning =
  "An instructor can't vote, and can demote or disable any other instructor, including you."

fn promote(person: Person) {
  if await dialog.confirm(
    "Make {in_sentence(person.name)} an instructor?",
    detail: instructor_warning,
    accept: "Make instructor",
  ) {
    await Server.people.set_role(person.id, :instructor)
  }
}

fn demote(person: Person) {
  question: Text = "Make {in_sentence(person.name)} a student?"
  if await may_end_invitations(person, question, "Make student") {
    await Server.people.set_role(person.id, :student)
  }
}

fn set_disabled(person: Person, is_disabled: Bool) {
  question: Text = "Disable {in_sentence(person.name)}?"
  if is_disabled and not await may_end_invitations(person, question, "Disable them") { return }
  await Server.people.set_disabled(person.id, is_disabled)
}

// This asks the server afresh, since the list may be out of date. The server isn't sent the count
// to check, or an instructor could put off their own removal by inviting more people.
fn may_end_invitations(sender: Person, question: Str, accept: Str) -> Bool {
  count = await Server.people.invitations_from(sender.id)
  if count == 0 { return true }
  ending = count.with_noun("invitation", "invitations")
  await dialog.confirm(
    question,
    detail: "{ending} that they sent will end. You can invite people again afterward.",
    accept: accept,
    is_destructive: true,
  )
}

view RenameDialog(person: Person, on.close) {
  var draft = Draft.of(person.name)

  <dialog.Dialog aria-label="Change a student's name" on.close={on.close()}>
    <form
      edits={edit @draft}
      key={person.id}
      on.submit={
        await Server.people.rename_student(person.id, form)
        on.close()
      }
    >
      <h2>"Change a student's name"</h2>
      <p class="muted address">{person.email}</p>
      <NameField name={edit @draft} autocomplete="off"/>
      <footer>
        <button type="button" on.click={on.close()}>"Cancel"</button>
        <button class="primary">"Change name"</button>
      </footer>
    </form>
  </dialog.Dialog>
}

view InviteDialog(on.close) {
  <dialog.Dialog aria-label="Invite someone" on.close={on.close()}>
    <form
      on.submit={
        await Server.people.invite(form)
        toasts.show("The invitation is on its way.", kind: :success)
        on.close()
      }
    >
      <h2>"Invite someone"</h2>
      <Field label="Their name" name="name" required autocomplete="off"/>
      <Field label="Their email" name="email" type="email" required autocomplete="off"/>
      <label>
        "Their role"
        <select name="role">
          <option value="student">"Student"</option>
          <option value="instructor">"Instructor"</option>
        </select>
      </label>
      <p class="muted">{instructor_warning}</p>
      <footer>
        <button type="button" on.click={on.close()}>"Cancel"</button>
        <button class="primary">"Invite"</button>
      </footer>
    </form>
  </dialog.Dialog>
}
