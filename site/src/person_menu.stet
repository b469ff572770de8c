// What an instructor can do to one person in the roster, and the questions that come first.
import icons { Icon }
import widgets/dialog
import widgets/menus
import ../../share/direction { in_sentence }
import ../../src/people { Person }

pub view PersonMenu(person: Person, on.rename) {
  <menus.Menu class="ghost icon small" aria-label="Change {person.email}">
    view label() { <Icon name={icons.ellipsis}/> }
    if person.role is :student {
      <menus.MenuItem on.click={on.rename()}>"Change their name"</menus.MenuItem>
      <menus.MenuItem on.click={await promote(person)}>"Make an instructor"</menus.MenuItem>
    } else if person.role is :instructor {
      <menus.MenuItem on.click={await demote(person)}>"Make a student"</menus.MenuItem>
    }
    <menus.MenuItem on.click={await set_disabled(person, not person.is_disabled)}>
      if person.is_disabled { "Enable" } else { "Disable" }
    </menus.MenuItem>
    if person.is_invited {
      <menus.MenuItem on.click={await Server.people.withdraw(person.id)}>
        "Withdraw the invitation"
      </menus.MenuItem>
    }
  </menus.Menu>
}

pub const instructor_warning =
  "An instructor can't vote, and can demote or disable any other instructor, including you."

fn promote(person: Person) {
  if await dialog.confirm(
    "Make {in_sentence(person.name)} an instructor?",
    detail: instructor_warning,
    accept: "Make instructor",
  ) {
    await Server.people.set_role(person.id, :instructor)
  }
}

fn demote(person: Person) {
  question: Text = "Make {in_sentence(person.name)} a student?"
  if await may_end_invitations(person, question, "Make student") {
    await Server.people.set_role(person.id, :student)
  }
}

fn set_disabled(person: Person, is_disabled: Bool) {
  question: Text = "Disable {in_sentence(person.name)}?"
  if is_disabled and not await may_end_invitations(person, question, "Disable them") { return }
  await Server.people.set_disabled(person.id, is_disabled)
}

// This asks the server afresh, since the list may be out of date. The server isn't sent the count
// to check, or an instructor could put off their own removal by inviting more people.
fn may_end_invitations(sender: Person, question: Str, accept: Str) -> Bool {
  count = await Server.people.invitations_from(sender.id)
  if count == 0 { return true }
  ending = count.with_noun("invitation", "invitations")
  await dialog.confirm(
    question,
    detail: "{ending} that they sent will end. You can invite people again afterward.",
    accept: accept,
    is_destructive: true,
  )
}
