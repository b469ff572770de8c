// Runs generated actions on the server and on a plain model of NOTES.md, and compares what a member
// of the class is sent after each one. This covers the way from a request to a reply, which no
// proof does.
import server/scenarios { TestClient, kill, start }
import ./desk { enter }
import ./main { play }
import ./people { instructor, student }
import ./state { Title }
import ./voting
import ./contest
import ./verdicts

// With five, three are always free to judge.
type Student = ann | bo | cy | di | ed

type Action =
  | enter(Student)
  | vote(Student, for_newcomer: Bool)
  | everyone_votes(for_newcomer: Bool)
  | late_vote(Student)
  | take_out(u8)
  | pause
  | crash

type Actions = List<Action> where it.size <= 16

// The ranking is `above`, `open` and `below`, where `open` is what the newcomer may yet meet.
data Model {
  makers: List<Student> = [],
  above: List<Int> = [],
  open: List<Int> = [],
  below: List<Int> = [],
  queue: List<Int> = [],
  comparison: Int = 0,
  votes: List<(Student, Int)> = [],
  verdicts: List<(Int, Int)> = [],
  is_paused: Bool = false,
}

fn Model.ranking(self) -> List<Int> { @above + @open + @below }

fn Model.pair(self) -> (Int, Int)? { (try @queue.first(), try @open.get(@open.size / 2)) }

// Ranks a newcomer that has nothing left to meet, and starts afresh if the pair is a new one.
fn Model.settle(edit self, earlier_pair: (Int, Int)?) {
  if @open.is_empty() and not @queue.is_empty() {
    @open.push(@queue.remove(0))
    @reopen()
  }

  if @pair() != earlier_pair {
    @votes.clear()
    if @pair() is not none { @comparison += 1 }
  }
}

fn Model.reopen(edit self) { (@above, @open, @below) = ([], @ranking(), []) }

fn Model.admit(edit self, maker: Student) {
  earlier_pair = @pair()
  @makers.push(maker)
  @queue.push(@makers.size)
  @settle(earlier_pair)
}

fn Model.take_out(edit self, entry: Int) {
  earlier_pair = @pair()
  if @queue.first() == entry { @reopen() }
  @above.retain(it => it != entry)
  @open.retain(it => it != entry)
  @below.retain(it => it != entry)
  @queue.retain(it => it != entry)
  @settle(earlier_pair)
}

fn Model.may_vote(self, voter: Student) -> Bool {
  (newcomer, rival) = @pair() else return false
  not @is_paused
    and @makers[newcomer - 1] != voter
    and @makers[rival - 1] != voter
    and not @votes.any(vote => vote.0 == voter)
}

fn Model.vote(edit self, voter: Student, stronger: Int) {
  (newcomer, rival) = @pair() else panic("may_vote was asked first")
  @votes.push((voter, stronger))
  if @votes.size < 3 { return }
  at = @open.size / 2
  if @votes.count(vote => vote.1 == newcomer) >= 2 {
    @verdicts.push((newcomer, rival))
    @below = @open[at..] + @below
    @open.truncate(at)
  } else {
    @verdicts.push((rival, newcomer))
    @above.extend(@open[..at + 1])
    @open.remove_range(0, at + 1)
  }

  @settle((newcomer, rival))
}

data Scene { teacher: TestClient, students: List<TestClient>, model: Model = Model {} }

fn Scene.act(edit self, action: Action) {
  match action {
    :enter(maker) => {
      title = Title.of("Illusion {@model.makers.size}") else panic("that's a fair title")
      @model.admit(maker)
      expect enter(@teacher, @students[Int(maker)], title) == @model.makers.size
    }
    :vote(voter, for_newcomer) => @vote(voter, for_newcomer)
    :everyone_votes(for_newcomer) => for voter in Student.all { @vote(voter, for_newcomer) }
    :late_vote(voter) => {
      voting = Server.voting.vote(@model.comparison - 1, @model.queue.first() else 1)
      expect @students[Int(voter)].send(voting) fails e and e.kind is :invalid | :not_found
    }
    :take_out(choice) => {
      entry = 1 + Int(choice) % @model.makers.size
      is_in = @model.ranking().has(entry) or @model.queue.has(entry)
      expect (@teacher.post_call(Server.desk.take_out(entry)).status() == 200) == is_in
      @model.take_out(entry)
    }
    :pause => {
      @model.is_paused = not @model.is_paused
      @teacher.send(Server.desk.set_paused(@model.is_paused))
    }
    :crash => {
      kill()
      start([])
    }
  }
}

fn Scene.vote(edit self, voter: Student, for_newcomer: Bool) {
  (newcomer, rival) = @model.pair() else (1, 1)
  stronger = if for_newcomer { newcomer } else { rival }
  (client, voting) = (copy @students[Int(voter)], Server.voting.vote(@model.comparison, stronger))
  if @model.may_vote(voter) {
    client.send(voting)
    @model.vote(voter, stronger)
  } else {
    expect client.send(voting) fails e and e.kind is :invalid | :forbidden
  }
}

fn Scene.compare(self, reader: Student) {
  (client, model) = (@students[Int(reader)], @model)
  overview = client.send(Server.contest.overview())
  expect overview.ranking.map(it => it.number) == model.ranking()
  expect overview.ranking.all(it => it.maker == model.makers[it.number - 1].name)
  expect overview.up_next.map(it => it.number) == model.queue[min(1, model.queue.size)..]
  expect overview.waiting.map(it => (it.newcomer.number, it.rival.number)) == model.pair()
  if overview.waiting is some(waiting) {
    expect (waiting.number, waiting.votes) == (model.comparison, model.votes.size)
    expect waiting.range.best == model.above.size + 1
    expect waiting.range.worst == model.above.size + model.open.size + 1
    expect (waiting.turn is :may_vote) == model.may_vote(reader)
  }

  record = client.send(Server.verdicts.all()).map(it => (it.winner.number, it.loser.number))
  expect record == model.verdicts.reversed()
}

test "the server agrees with a plain model of the contest" (actions: Actions) with scenarios {
  set_time_limit(5m)
  play(() => {
    var scene = Scene { teacher: instructor(), students: Student.all.map(it => student(it.name)) }

    // This start leaves a few entries ranked, and more to place.
    for maker in Student.all + Student.all[..2] { scene.act(:enter(maker)) }
    for for_newcomer in [true, false, true] { scene.act(:everyone_votes(for_newcomer)) }
    for step, action in actions {
      scene.act(action)
      scene.compare(Student.all[step % 5])
    }
  })
}
