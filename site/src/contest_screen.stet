// The first screen, which has the ranking and the entries that are still to be placed.
import ../../src/exhibits { Exhibit }
import ./exhibit { Byline }
import ./layout { Shell }
import ./ranking { Ranking }
import ../../src/contest

view ContestScreen() at "/" in Shell {
  live overview = await Server.contest.overview()

  <main class="flow">
    <h1>"Strongest Illusion Contest"</h1>
    <Ranking ranking={@overview.ranking}/>
    <Queue queue={@overview.queue}/>
  </main>
}

view Queue(queue: List<Exhibit>) {
  if not queue.is_empty() {
    <section id="queue">
      <h2>"Up next"</h2>
      <ol class="list">
        for exhibit in queue { <li><Byline exhibit={exhibit}/></li> }
      </ol>
    </section>
  }
}
