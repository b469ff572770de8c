// The instructor's desk, where registrations are read and decided on.
import calls
import icons { Icon }
import widgets/relative_time { RelativeTime }
import widgets/toasts
import ../../share/direction { in_sentence }
import ../../share/panel { panel_size }
import ../../src/contest { Overview }
import ../../src/desk { Submission }
import ./exhibit { Byline, letters, one_paragraph }
import ./judges { JudgesCard }
import ./layout { Field, Shell }

view DeskScreen() at "/desk" in Shell {
  live status = await Server.desk.status()
  live submissions = await Server.desk.submissions()
  live overview = await Server.contest.overview()
  live judges = await Server.desk.judges()
  live fresh = @submissions.filter(it => it.registration.sent_back is none)
  live sent_back = @submissions.filter(it => it.registration.sent_back is not none)

  <title>"Desk"</title>
  <main class="flow">
    <header>
      <hgroup>
        <h1>"Desk"</h1>
        <p>
          "Admit an illusion once its paper is up. Entries are placed in the order that you admit them."
        </p>
      </hgroup>
      <a class="button ghost" href="/ranking.csv" download>
        <Icon name={icons.download}/>"Download the ranking"
      </a>
      if @status.is_paused {
        <button class="primary" on.click={await Server.desk.set_paused(false)}>
          <Icon name={icons.play}/>"Resume judging"
        </button>
      } else {
        <button on.click={await Server.desk.set_paused(true)}>
          <Icon name={icons.pause}/>"Pause judging"
        </button>
      }
    </header>
    if @status.is_paused {
      <p class="alert warning">"The judging is paused, so nobody can vote."</p>
    }
    if @status.judges_short is some(short) and short > 0 {
      missing = short.with_noun("more student", "more students")
      <p class="alert danger">
        "The waiting comparison needs {missing}, since its makers can't vote. Let someone into the class."
      </p>
    }
    <div class="with-aside">
      <div class="stack">
        <section id="to-admit">
          <h2>"Waiting to be admitted"</h2>
          if @fresh.is_empty() {
            <p class="empty">"Illusions appear here as students register them."</p>
          }
          <Submissions items={@fresh}/>
        </section>
        if not @sent_back.is_empty() {
          <section id="sent-back">
            <h2>"Sent back to their makers"</h2>
            <Submissions items={@sent_back}/>
          </section>
        }
      </div>
      // Calls come and go by themselves, so above the list they'd move its Admit buttons.
      <div class="stack">
        <JudgesCard judges={@judges} is_paused={@status.is_paused}/>
        <ContestSummary overview={@overview}/>
      </div>
    </div>
  </main>
}

view ContestSummary(overview: Overview) {
  <aside class="card stack">
    <h2>"On the wall"</h2>
    if overview.waiting is some(waiting) {
      <p class="eyebrow">"Comparison {waiting.number} · {waiting.votes} of {panel_size} votes"</p>
      <div class="row"><Byline exhibit={waiting.newcomer}/></div>
      <div class="row"><Byline exhibit={waiting.rival}/></div>
    } else {
      <p class="eyebrow">"No comparison is waiting"</p>
    }
    <dl class="stats">
      <div><dt>"Ranked"</dt><dd>"{overview.ranking.size}"</dd></div>
      <div><dt>"Up next"</dt><dd>"{overview.up_next.size}"</dd></div>
    </dl>
    <small class="muted">"To print an entry's label or take it out, open it by its title."</small>
  </aside>
}

view Submissions(items: List<Submission>) {
  <ul class="list">
    for item in items key item.registration.id { <SubmissionRow item={item}/> }
  </ul>
}

view SubmissionRow(item: Submission) {
  live illusion = item.registration.illusion
  live decision = calls.deciding_on(item.registration)
  var is_sending_back = false

  fn admit() {
    title = in_sentence(@illusion.title)
    number = await Server.desk.admit(@decision.seen)
    toasts.show("“{title}” is exhibit {letters(number)}.", kind: :success)
  }

  <li class="entry-row" tabindex="-1">
    <span class="blank-tag"><Icon name={icons.file_pen}/></span>
    <div>
      <h3>{@illusion.title}</h3>
      <small>"{in_sentence(item.maker)} · "<RelativeTime at={item.at} is_past={true}/></small>
      if not @illusion.note.is_empty() { <p class="note">{one_paragraph(@illusion.note)}</p> }
      if item.registration.sent_back is some(reason) {
        <p class="warning">"Sent back: {reason}"</p>
      }
      if @is_sending_back {
        <form
          on.submit={
            await Server.desk.send_back(@decision.seen, form)
            @is_sending_back = false
          }
        >
          <Field
            label="What should {in_sentence(item.maker)} change?"
            name="reason"
            required
            autofocus
            autocomplete="off"
          />
          <footer>
            <button type="button" on.click={@is_sending_back = false}>"Cancel"</button>
            <button class="primary">"Send back"</button>
          </footer>
        </form>
      }
    </div>
    if not @is_sending_back {
      <span class="row">
        if item.registration.sent_back is none {
          <button
            class="ghost"
            aria-label="Send back {@illusion.title}"
            on.click={@is_sending_back = true}
          >
            "Send back"
          </button>
        }
        <button class="primary" aria-label="Admit {@illusion.title}" on.click={await admit()}>
          "Admit"
        </button>
      </span>
    }
  </li>
}
