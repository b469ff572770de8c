// A student's own illusions, and the form that registers another.
import calls
import editing { Draft }
import icons { Icon }
import widgets/dialog
import widgets/toasts
import ../../share/direction { in_sentence }
import ../../src/exhibits
import ../../src/registrations { Illusion, Registration }
import ./exhibit { Byline, StandingBadge }
import ./layout { Field, Shell }

view MyEntries() at "/my-entries" in Shell {
  live registered = await Server.registrations.mine()
  live admitted = await Server.exhibits.mine()

  <title>"My entries"</title>
  <main class="flow">
    <header>
      <hgroup>
        <h1>"My entries"</h1>
        <p>"Build an illusion on paper, put it up, and register it here by its title."</p>
      </hgroup>
    </header>
    <div class="with-aside">
      <div>
        if @registered.is_empty() and @admitted.is_empty() {
          <p class="empty">"You haven't registered an illusion yet."</p>
        }
        <ul class="list">
          for own in @admitted key own.exhibit.number {
            <li><Byline exhibit={own.exhibit}/><StandingBadge standing={own.standing}/></li>
          }
          for registration in @registered { <RegistrationRow registration={registration}/> }
        </ul>
      </div>
      <RegisterForm/>
    </div>
  </main>
}

view RegistrationRow(registration: Registration) {
  live title = registration.illusion.title
  live decision = calls.deciding_on(registration)
  var is_editing = false

  fn withdraw() {
    question: Text = "Withdraw “{in_sentence(@title)}”?"
    if await dialog.confirm(question, accept: "Withdraw it", is_destructive: true) {
      await Server.registrations.withdraw(@decision.seen)
    }
  }

  <li class="entry-row" tabindex="-1">
    <span class="blank-tag"><Icon name={icons.file_pen}/></span>
    <div>
      <h3>{@title}</h3>
      if registration.sent_back is some(reason) {
        <p class="warning note">"Your instructor says: {reason}"</p>
        <small>"Edit and save it to send it in again."</small>
      } else {
        <small>"Waiting for your instructor to admit it"</small>
      }
      if @is_editing {
        <EditForm registration={registration} on.close={@is_editing = false}/>
      }
    </div>
    if not @is_editing {
      <span class="row">
        <button class="ghost" aria-label="Withdraw {@title}" on.click={await withdraw()}>
          "Withdraw"
        </button>
        <button aria-label="Edit {@title}" on.click={@is_editing = true}>"Edit"</button>
      </span>
    }
  </li>
}

view EditForm(registration: Registration, on.close) {
  var draft = Draft.of(registration.illusion)

  <form
    edits={edit @draft}
    key={registration.id}
    on.submit={
      await Server.registrations.update(registration.id, registration.sent_back, form)
      on.close()
    }
  >
    <IllusionFields illusion={edit @draft}/>
    <footer>
      <button type="button" on.click={on.close()}>"Cancel"</button>
      <button class="primary">"Save"</button>
    </footer>
  </form>
}

view RegisterForm() {
  var draft = Draft<Illusion>.blank()

  <form
    class="card"
    edits={edit @draft}
    key={1}
    on.submit={
      await Server.registrations.register(form)
      form.reset()
      toasts.show("It's registered, and waits for your instructor.", kind: :success)
    }
  >
    <h2>"Register an illusion"</h2>
    <IllusionFields illusion={edit @draft}/>
    <button class="primary">"Register"</button>
  </form>
}

view IllusionFields(edit illusion: Draft<Illusion>) {
  <Field label="Title" value={edit @illusion.title} required autocomplete="off"/>
  <div>
    <label>
      "Viewing note (optional)"
      <textarea
        value={edit @illusion.note}
        placeholder="By the window. Stand two steps back and watch the center."
      ></textarea>
    </label>
  </div>
}
