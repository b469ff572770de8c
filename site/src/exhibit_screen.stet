// One entry, and the verdicts that put it where it is.
import icons { Icon }
import widgets/dialog
import ../../share/direction { in_sentence }
import ../../src/account
import ../../src/desk
import ../../src/exhibits { Story }
import ../../src/verdicts { Verdict }
import ./exhibit { StandingBadge, Tag, letters, one_paragraph, ordinal }
import ./layout { Shell }
import ./partner_dialog { PartnerDialog }
import ./range_strip { RangeStrip }
import ./verdict { SideLink, VerdictRow, effect }

view ExhibitScreen(number: Int) at "/exhibits/{number}" in Shell {
  live me = await Server.account.me()
  live story = await Server.exhibits.story(number)
  live exhibit = @story.exhibit
  var is_choosing_partner = false

  fn take_out() {
    question: Text = "Take “{in_sentence(@exhibit.title)}” out of the contest?"
    detail = "This can't be undone. The others keep their order, but the waiting comparison may be called off."
    if await dialog.confirm(question, detail: detail, accept: "Take it out", is_destructive: true) {
      await Server.desk.take_out(number)
    }
  }

  <title>{@exhibit.title}</title>
  <main class="flow">
    // This is all that's printed, to be pinned up beside the paper.
    <div class="label">
      <Tag number={number}/>
      <div>
        <p class="eyebrow">"Exhibit {letters(number)}"</p>
        <h1>{@exhibit.title}</h1>
        <p class="maker">"by {@exhibit.maker}"</p>
        if not @exhibit.note.is_empty() { <p class="note">{one_paragraph(@exhibit.note)}</p> }
      </div>
    </div>
    <div class="row">
      <StandingBadge standing={@story.standing}/>
      <button class="end" on.click={Window.print()}>
        <Icon name={icons.printer}/>"Print its label"
      </button>
      if @me.role is :instructor and @story.standing is not :taken_out {
        <button on.click={@is_choosing_partner = true}>
          <Icon name={icons.users}/>"Choose partner"
        </button>
        <button class="danger" on.click={await take_out()}>"Take out"</button>
      }
    </div>
    <Placement story={@story}/>
    if not @story.as_rival.is_empty() {
      <section id="challenges">
        <h2>"Later newcomers that it met"</h2>
        <ol class="list">
          for verdict in @story.as_rival { <VerdictRow verdict={verdict}/> }
        </ol>
      </section>
    }
  </main>
  if @is_choosing_partner {
    <PartnerDialog number={number} title={@exhibit.title} on.close={@is_choosing_partner = false}/>
  }
}

view Placement(story: Story) {
  <section id="placement">
    <h2>"Finding its place"</h2>
    <ol>
      for verdict in story.as_newcomer { <Step verdict={verdict}/> }
    </ol>
    match story.standing {
      :ranked(_) => if story.as_newcomer.is_empty() {
        <p class="muted">"There was nothing to compare it with, so it was ranked at once."</p>
      } else {
        <p class="muted">
          "Those were the places at the time. It moves down one whenever a newcomer slots in above it."
        </p>
      }
      :being_placed => <p><a href="/">"It's in the comparison that's waiting now."</a></p>
      :queued(_) => <p class="muted">"Its comparisons begin when those ahead of it are placed."</p>
      :taken_out => <p class="muted">"The instructor has taken it out of the contest."</p>
    }
  </section>
}

view Step(verdict: Verdict) {
  live rival = if verdict.newcomer_won { verdict.loser } else { verdict.winner }

  <li class="step">
    <p>
      if verdict.newcomer_won { "It beat " } else { "It lost to " }
      <SideLink side={@rival}/>
      " ({ordinal(verdict.range.rival)}), and {effect(verdict)}."
    </p>
    <RangeStrip range={verdict.range} newcomer_won={verdict.newcomer_won}/>
  </li>
}
