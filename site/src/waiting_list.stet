// Those who are waiting to be let in, at the top of the Class screen.
import avatar { Avatar }
import widgets/dialog
import ../../src/people { Applicant, Person }

// The ids of those whom the last press on them didn't let in. The server doesn't keep this, and a
// var in the view would be lost if the instructor looked at another screen before reading it.
var held_back = Set<Text>()

pub view WaitingList(waiting: List<Person>) {
  <section class="card stack">
    <div class="row">
      <h2>"Waiting to be let in"</h2>
      if waiting.size > 1 {
        <button class="primary end" on.click={await let_in_all(waiting.map(as_shown))}>
          "Let everyone in"
        </button>
      }
    </div>
    <ul class="list">
      for person in waiting {
        <li class="arrival">
          <Avatar name={person.name}/>
          <div>{person.name}<small class="address">{person.email}</small></div>
          <span class="row">
            <button
              class="ghost"
              aria-label="Turn away {person.email}"
              on.click={await Server.people.set_disabled(person.id, true)}
            >
              "Turn away"
            </button>
            <button aria-label="Let in {person.email}" on.click={await let_in([as_shown(person)])}>
              "Let in"
            </button>
          </span>
          if @held_back.has(person.id) {
            <p class="alert warning address" role="alert">
              "{person.email} wasn't let in, because their name changed."
            </p>
          }
        </li>
      }
    </ul>
  </section>
}

fn as_shown(person: Person) -> Applicant { Applicant { id: person.id, name: person.name } }

// `shown` is the list as it was at the press, so nobody who signs up or takes another name while
// the question is open is let in unseen.
fn let_in_all(shown: List<Applicant>) {
  if await dialog.confirm(
    "Let {shown.size} people in?",
    detail: "Each of them will be able to vote.",
    accept: "Let them in",
  ) {
    await let_in(shown)
  }
}

fn let_in(shown: List<Applicant>) {
  for applicant in shown { _ = @held_back.swap_remove(applicant.id) }
  renamed = await Server.people.let_in(shown)
  for id in renamed { @held_back.add(id) }
}
