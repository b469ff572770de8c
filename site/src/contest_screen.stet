// The first screen, which has the comparison that's waiting and the ranking.
import ../../src/account
import ../../src/calling
import ../../src/contest
import ../../src/exhibits { Exhibit }
import ../../src/roles { Role }
import ../../src/verdicts { Verdict }
import ./comparison { Comparison }
import ./duty { Attendance }
import ./exhibit { Byline, Tag }
import ./layout { Shell }
import ./ranking { Ranking }
import ./verdict { VerdictRow }
import ./vote_dialog { Choice, VoteDialog }

view ContestScreen() at "/" in Shell {
  live me = await Server.account.me()
  live overview = await Server.contest.overview()
  live latest = await Server.verdicts.latest()
  live duty = await Server.calling.duty()
  var choice: Choice? = none

  // Someone who has left this open in another tab can see that they're needed.
  if @overview.waiting?.turn == :may_vote { <title>"Your vote is needed"</title> }
  <main class="flow with-aside">
    <div class="stage">
      if @overview.is_paused {
        <p class="alert warning">
          "The instructor has paused the judging. Votes already cast are kept."
        </p>
      }
      <Attendance duty={@duty}/>
      if @overview.waiting is some(waiting) {
        <Comparison waiting={waiting} is_called={@duty is :called(_)} on.choose={@choice = value}/>
      } else {
        <Lull leader={@overview.ranking.first()} role={@me.role}/>
      }
      if not @latest.is_empty() { <Latest verdicts={@latest}/> }
      if not @overview.up_next.is_empty() { <UpNext queue={@overview.up_next}/> }
    </div>
    <Ranking ranking={@overview.ranking} waiting={@overview.waiting}/>
  </main>
  if @choice is some(choice) { <VoteDialog choice={choice} on.close={@choice = none}/> }
}

// This is shown when there's nothing to vote on.
view Lull(leader: Exhibit?, role: Role) {
  <section id="lull" class="card">
    if leader is some(exhibit) {
      <p class="eyebrow">"The strongest so far"</p>
      <Tag number={exhibit.number}/>
      <h1>{exhibit.title}</h1>
      <p>"by {exhibit.maker}"</p>
      <p class="muted">"Every entry has its place. Voting starts when another is admitted."</p>
    } else {
      <Tag number={1}/>
      <h1>"The wall is still empty"</h1>
      <p class="muted">
        "Each new entry is compared with one that's already ranked, and three classmates vote for the stronger. Every verdict halves the places that it can take, until one is left."
      </p>
    }
    if role is :student {
      <a class="button primary" href="/my-entries">"Register an illusion"</a>
    } else {
      <a class="button primary" href="/desk">"Go to the desk"</a>
    }
  </section>
}

view Latest(verdicts: List<Verdict>) {
  <section id="latest">
    <header><h2>"Latest verdicts"</h2><a href="/verdicts">"See all"</a></header>
    <ol class="list">
      for verdict in verdicts { <VerdictRow verdict={verdict}/> }
    </ol>
  </section>
}

view UpNext(queue: List<Exhibit>) {
  <section id="queue">
    <h2>"Up next"</h2>
    <ol class="list">
      for exhibit in queue { <li><Byline exhibit={exhibit}/></li> }
    </ol>
  </section>
}
