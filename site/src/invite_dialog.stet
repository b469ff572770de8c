// Where an instructor invites someone by mail.
import widgets/dialog
import widgets/toasts
import ../../src/people
import ./layout { Field }
import ./person_menu { instructor_warning }

pub view InviteDialog(on.close) {
  <dialog.Dialog aria-label="Invite someone" on.close={on.close()}>
    <form
      on.submit={
        await Server.people.invite(form)
        toasts.show("The invitation is on its way.", kind: :success)
        on.close()
      }
    >
      <h2>"Invite someone"</h2>
      <Field label="Their name" name="name" required autocomplete="off"/>
      <Field label="Their email" name="email" type="email" required autocomplete="off"/>
      <label>
        "Their role"
        <select name="role">
          <option value="student">"Student"</option>
          <option value="instructor">"Instructor"</option>
        </select>
      </label>
      <p class="muted">{instructor_warning}</p>
      <footer>
        <button type="button" on.click={on.close()}>"Cancel"</button>
        <button class="primary">"Invite"</button>
      </footer>
    </form>
  </dialog.Dialog>
}
