// The ranking, strongest first.
import ../../src/exhibits { Exhibit }
import ./exhibit { Byline }

pub view Ranking(ranking: List<Exhibit>) {
  <section id="ranking">
    <h2>"Ranking"</h2>
    if ranking.is_empty() {
      <p class="empty">"The first entry to be admitted takes first place."</p>
    }
    <ol>
      for position, exhibit in ranking {
        <li><span class="place">"{position + 1}"</span><Byline exhibit={exhibit}/></li>
      }
    </ol>
  </section>
}
