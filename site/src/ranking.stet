// The ranking, strongest first, with the stretch that the newcomer will land in.
import icons { Icon }
import ../../share/direction { in_sentence }
import ../../src/contest { Waiting }
import ../../src/exhibits { Exhibit }
import ./exhibit { Byline }

pub view Ranking(ranking: List<Exhibit>, waiting: Waiting?) {
  <section id="ranking">
    <header>
      <h2>"Ranking"</h2>
      if not ranking.is_empty() { <small>"{ranking.size} placed, strongest first"</small> }
    </header>
    if ranking.is_empty() {
      <p class="empty">"The first entry to be admitted takes first place."</p>
    }
    <ol>
      for position, exhibit in ranking {
        <Rung place={position + 1} exhibit={exhibit} waiting={waiting}/>
      }
    </ol>
  </section>
}

view Rung(place: Int, exhibit: Exhibit, waiting: Waiting?) {
  // The newcomer's worst place is just below the last entry that it could still beat.
  live is_in_range = waiting is some(it) and it.range.best <= place < it.range.worst

  <li class.in-range={@is_in_range}>
    if waiting is some(it) and place == it.range.best {
      <p class="bound">
        <Icon name={icons.arrow_down}/>"“{in_sentence(it.newcomer.title)}” lands between here…"
      </p>
    }
    <div class="rung">
      <span class="place" class.podium={place <= 3}>"{place}"</span>
      <Byline exhibit={exhibit}/>
      if waiting?.rival.number == exhibit.number { <span class="badge primary">"Rival"</span> }
    </div>
    if waiting?.range.worst == place + 1 {
      <p class="bound"><Icon name={icons.arrow_up}/>"…and here"</p>
    }
  </li>
}
