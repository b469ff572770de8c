// Where an instructor changes a student's name.
import editing { Draft }
import widgets/dialog
import ../../src/people { Person }
import ./name_field { NameField }

pub view RenameDialog(person: Person, on.close) {
  var draft = Draft.of(person.name)

  <dialog.Dialog aria-label="Change a student's name" on.close={on.close()}>
    <form
      edits={edit @draft}
      key={person.id}
      on.submit={
        await Server.people.rename_student(person.id, form)
        on.close()
      }
    >
      <h2>"Change a student's name"</h2>
      <p class="muted address">{person.email}</p>
      <NameField name={edit @draft} autocomplete="off"/>
      <footer>
        <button type="button" on.click={on.close()}>"Cancel"</button>
        <button class="primary">"Change name"</button>
      </footer>
    </form>
  </dialog.Dialog>
}
