// How a verdict is put into words.
import widgets/relative_time { RelativeTime }
import ../../share/direction { in_sentence }
import ../../src/verdicts { Side, Verdict }
import ./exhibit { Tag }
import ./range_strip { places_text }

// What the verdict meant for its newcomer, as in "slotted in 3rd".
pub fn effect(verdict: Verdict) -> Text {
  range = verdict.range
  (best, worst) = if verdict.newcomer_won {
    (range.best, range.rival)
  } else {
    (range.rival + 1, range.worst)
  }

  if best == worst {
    "slotted in {places_text(best, worst)}"
  } else {
    "could still come {places_text(best, worst)}"
  }
}

pub view VerdictRow(verdict: Verdict) {
  live newcomer = if verdict.newcomer_won { verdict.winner } else { verdict.loser }

  <li>
    <Tag number={verdict.winner.number}/>
    <div>
      <p><SideLink side={verdict.winner}/>" beat "<SideLink side={verdict.loser}/></p>
      <small>
        <span class="effect">"“{in_sentence(@newcomer.title)}” {effect(verdict)}"</span>
        " · "
        <RelativeTime at={verdict.at} is_past={true}/>
      </small>
    </div>
  </li>
}

pub view SideLink(side: Side) {
  <a class="title-link" href="/exhibits/{side.number}">{in_sentence(side.title)}</a>
}
