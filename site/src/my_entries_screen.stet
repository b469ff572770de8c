// A student's own illusions, and the form that registers another.
import editing { Draft }
import ../../src/registrations { Illusion }
import ./layout { Field, Shell }

view MyEntries() at "/" in Shell {
  live mine = await Server.registrations.mine()

  <title>"My entries"</title>
  <main class="flow">
    <h1>"My entries"</h1>
    <ul class="list">
      for registration in @mine { <li><h3>{registration.illusion.title}</h3></li> }
    </ul>
    <RegisterForm/>
  </main>
}

view RegisterForm() {
  var draft = Draft<Illusion>.blank()

  <form
    class="card"
    edits={edit @draft}
    key={1}
    on.submit={
      await Server.registrations.register(form)
      form.reset()
    }
  >
    <h2>"Register an illusion"</h2>
    <IllusionFields illusion={edit @draft}/>
    <button class="primary">"Register"</button>
  </form>
}

view IllusionFields(edit illusion: Draft<Illusion>) {
  <Field label="Title" value={edit @illusion.title} required autocomplete="off"/>
  <div>
    <label>
      "Viewing note (optional)"
      <textarea
        value={edit @illusion.note}
        placeholder="By the window. Stand two steps back and watch the center."
      ></textarea>
    </label>
  </div>
}
