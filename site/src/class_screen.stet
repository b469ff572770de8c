// The instructor's list of accounts. For anyone else the query is refused.
import icons { Icon }
import widgets/dialog
import ../../src/people { Person }
import ./invite_dialog { InviteDialog }
import ./layout { Shell }
import ./rename_dialog { RenameDialog }
import ./roster { Roster }
import ./waiting_list { WaitingList }

view ClassScreen() at "/class" in Shell {
  live everyone = await Server.people.list()
  live waiting = @everyone.filter(is_at_the_door)
  var is_inviting = false
  var renaming_id: Text? = none

  <title>"Class"</title>
  <main class="flow">
    <header>
      <hgroup>
        <h1>"Class"</h1>
        <p>"Students create an account at this site's address, and you let them in here."</p>
      </hgroup>
      <button class="ghost" on.click={await mark_everyone_away()}>"Mark everyone away"</button>
      <button on.click={@is_inviting = true}><Icon name={icons.mail}/>"Invite by email"</button>
    </header>
    if not @waiting.is_empty() { <WaitingList waiting={@waiting}/> }
    <Roster
      people={@everyone.filter(person => not is_at_the_door(person))}
      on.rename={@renaming_id = value}
    />
  </main>
  if @is_inviting { <InviteDialog on.close={@is_inviting = false}/> }
  if @everyone.first_where(it => it.id == @renaming_id) is some(person) {
    <RenameDialog person={person} on.close={@renaming_id = none}/>
  }
}

fn is_at_the_door(person: Person) -> Bool { person.role is :waiting and not person.is_disabled }

fn mark_everyone_away() {
  if await dialog.confirm(
    "Mark everyone away?",
    detail: "That ends any open calls, and nobody is called until they're marked here again.",
    accept: "Mark them away",
  ) {
    await Server.people.mark_everyone_away()
  }
}
