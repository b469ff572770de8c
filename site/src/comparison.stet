// The comparison that's waiting, with the two entries side by side.
import icons { Icon }
import widgets/dialog
import ../../share/direction { in_sentence }
import ../../share/panel { panel_size }
import ../../src/access { Turn }
import ../../src/calling
import ../../src/contest { Waiting }
import ../../src/exhibits { Exhibit }
import ./exhibit { Tag, credit, one_paragraph, ordinal }
import ./range_strip { RangeStrip, places_text }
import ./vote_dialog { Choice }

pub view Comparison(waiting: Waiting, is_called: Bool, on.choose: Choice) {
  live range = waiting.range

  fn choose(stronger: Exhibit, weaker: Exhibit) {
    on.choose(Choice { comparison: waiting.number, stronger, weaker })
  }

  <section id="comparison" class="card">
    <hgroup>
      <p class="eyebrow">"Comparison {waiting.number}"</p>
      <h1>"Which illusion is stronger?"</h1>
    </hgroup>
    <div class="pair">
      <Contender
        exhibit={waiting.newcomer}
        turn={waiting.turn}
        on.choose={choose(waiting.newcomer, waiting.rival)}
      >
        <p class="eyebrow newcomer">"Newcomer"</p>
      </Contender>
      <span class="versus" aria-hidden="true">"or"</span>
      <Contender
        exhibit={waiting.rival}
        turn={waiting.turn}
        on.choose={choose(waiting.rival, waiting.newcomer)}
      >
        <p class="eyebrow">"Ranked {ordinal(@range.rival)}"</p>
      </Contender>
    </div>
    if is_called {
      <button class="pass" on.click={await pass(waiting.number)}>"Pass on this one"</button>
    }
    <VotesSoFar waiting={waiting}/>
    <div class="stakes">
      <h2>
        "“{in_sentence(waiting.newcomer.title)}” can still come {places_text(@range.best, @range.worst)}"
      </h2>
      <RangeStrip range={@range}/>
      <div class="outcomes">
        <p class="if-won">"If it wins: {places_text(@range.best, @range.rival)}"</p>
        <p class="if-lost">"If it loses: {places_text(@range.rival + 1, @range.worst)}"</p>
      </div>
    </div>
  </section>
}

// The pair can change while the question is open, so this keeps the comparison that it was about.
fn pass(number: Int) {
  if await dialog.confirm(
    "Pass on this comparison?",
    detail: "Pass if you can't see the effect, for instance. You'll stay here, and won't be called to this comparison again.",
    accept: "Pass",
  ) {
    await Server.calling.pass(number)
  }
}

view Contender(exhibit: Exhibit, turn: Turn, children: view(), on.choose) {
  live is_my_choice = turn == :voted(exhibit.number)

  <article class="contender" class.chosen={@is_my_choice}>
    children()
    <Tag number={exhibit.number}/>
    <h2><a class="title-link" href="/exhibits/{exhibit.number}">{exhibit.title}</a></h2>
    <small>{credit(exhibit)}</small>
    <p class="note">{one_paragraph(exhibit.note)}</p>
    if turn is :may_vote {
      <button class="primary" aria-label="Vote for {exhibit.title}" on.click={on.choose()}>
        "Vote for this one"
      </button>
    } else if @is_my_choice {
      <p class="my-vote"><Icon name={icons.check}/>"Your vote"</p>
    }
  </article>
}

view VotesSoFar(waiting: Waiting) {
  <div class="progress" role="status">
    <span class="seats" aria-hidden="true">
      for seat in 0..panel_size { <i class.taken={seat < waiting.votes}></i> }
    </span>
    <b>"{waiting.votes} of {panel_size} votes"</b>
    <span>
      match waiting.turn {
        :may_vote => "Look at both papers, and then choose."
        :voted(_) => "You've voted. The verdict comes with the last vote."
        :paused => "You can vote when the judging resumes."
        :not_called(:passed) => "You passed on this one."
        :not_called(_) => "Only those who are called vote on this one."
        :own_work => "Your own work is in this one, so you sit it out."
        :not_a_student => "Students vote. The verdict comes with the last vote."
      }
    </span>
  </div>
}
