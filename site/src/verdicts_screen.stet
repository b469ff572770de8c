// Every verdict so far, in a table that can be searched and sorted.
import extra/data_table
import widgets/relative_time { RelativeTime }
import ../../src/account
import ../../src/verdicts { Side, Verdict }
import ./exhibit { Tag }
import ./layout { Shell }
import ./verdict { SideLink }

view VerdictsScreen() at "/verdicts" in Shell {
  live me = await Server.account.me()
  live decided = await Server.verdicts.all()
  live columns = [
    data_table.column("number", "No.", width: 72),
    data_table.column("winner.title", "Stronger", cell_class: "wrap"),
    data_table.column("loser.title", "Weaker", cell_class: "wrap"),
    data_table.column("mine", "Your vote", hidden: @me.role is not :student, has_data: false),
    data_table.column("at", "Decided", searchable: false),
  ]
  live table =
    data_table.table(@decided, verdict => "{verdict.number}", @columns, default_sort: "-number")

  <title>"Verdicts"</title>
  <main class="flow">
    <header>
      <hgroup>
        <h1>"Verdicts"</h1>
        <p>"The ranking agrees with every one of these. Only you see your own votes."</p>
      </hgroup>
    </header>
    <Totals verdicts={@decided} is_judge={@me.role is :student}/>
    <data_table.Search table={@table} label="Search by title"/>
    <data_table.Table table={@table} label="Verdicts" empty="No comparison has been decided yet.">
      view cell(verdict, field) {
        match field {
          "winner.title" => <SideCell side={verdict.winner}/>
          "loser.title" => <SideCell side={verdict.loser}/>
          "mine" => <MyVote verdict={verdict}/>
          "at" => <RelativeTime at={verdict.at} is_past={true}/>
          else => "{verdict.number}"
        }
      }
    </data_table.Table>
    <data_table.Footer table={@table}/>
  </main>
}

view Totals(verdicts: List<Verdict>, is_judge: Bool) {
  <dl class="stats">
    <div><dt>"Decided"</dt><dd>"{verdicts.size}"</dd></div>
    if is_judge {
      <div><dt>"You judged"</dt><dd>"{verdicts.count(it => it.my_vote is not none)}"</dd></div>
      <div>
        <dt>"You dissented"</dt><dd>"{verdicts.count(it => it.my_vote == it.loser.number)}"</dd>
      </div>
    }
  </dl>
}

view SideCell(side: Side) {
  <span class="side"><Tag number={side.number}/><SideLink side={side}/></span>
}

view MyVote(verdict: Verdict) {
  if verdict.my_vote == verdict.winner.number {
    <span class="badge success">"Agreed"</span>
  } else if verdict.my_vote is not none {
    <span class="badge warning">"Dissented"</span>
  }
}
