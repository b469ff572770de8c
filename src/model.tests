// Runs generated actions on the server and on a plain model of NOTES.md, and compares what a member
// of the class is sent after each one. This covers the way from a request to a reply, which no
// proof does.
import calls { Edit }
import server/scenarios { TestClient, kill, start, wait }
import ./calling
import ./classroom { Class, class_of }
import ./contest
import ./desk
import ./exhibits
import ./helpers { enter, names_here, titled }
import ./main { play }
import ./partners
import ./people
import ./verdicts
import ./voting

// With seven, there's a choice of judges whoever the makers are.
type Student = ann | bo | cy | di | ed | flo | gus

type Action =
  | enter(Student)
  | vote(Student, for_newcomer: Bool)
  | everyone_votes(for_newcomer: Bool)
  | late_vote(Student)
  | take_out(u8)
  | credit(u8, Student?)
  | credit_on_pair(is_newcomer: Bool, Student?)
  | pause
  | crash

type Actions = List<Action> where it.size <= 16

// The ranking is `above`, `open` and `below`, where `open` is what the newcomer may yet meet.
data Model {
  makers: List<Student> = [],
  partners: Map<Int, Student> = Map(),
  above: List<Int> = [],
  open: List<Int> = [],
  below: List<Int> = [],
  queue: List<Int> = [],
  comparison: Int = 0,
  votes: List<(Student, Int)> = [],
  verdicts: List<(Int, Int)> = [],
  judged: List<(Student, Int)> = [],  // each judge of a verdict, with each of its entries
  is_paused: Bool = false,
  is_calling: Bool = false,
  here: List<Student> = [],
  ran_out: List<Student> = [],
  had_turn: List<Student> = [],
  passed: List<Student> = [],
  calls: Map<Student, Moment?> = Map(),
}

fn Model.ranking(self) -> List<Int> { @above + @open + @below }

fn Model.pair(self) -> (Int, Int)? { (try @queue.first(), try @open.get(@open.size / 2)) }

// Ranks a newcomer that has nothing left to meet, and starts afresh if the pair is a new one.
fn Model.settle(edit self, earlier_pair: (Int, Int)?) {
  if @open.is_empty() and not @queue.is_empty() {
    @open.push(@queue.remove(0))
    @reopen()
  }

  if @pair() != earlier_pair {
    @votes.clear()
    @passed.clear()
    @calls.clear()
    if @pair() is not none { @comparison += 1 }
  }
}

fn Model.reopen(edit self) { (@above, @open, @below) = ([], @ranking(), []) }

fn Model.admit(edit self, maker: Student) {
  earlier_pair = @pair()
  @makers.push(maker)
  @queue.push(@makers.size)
  @settle(earlier_pair)
}

fn Model.take_out(edit self, entry: Int) {
  earlier_pair = @pair()
  if @queue.first() == entry { @reopen() }
  @above.retain(it => it != entry)
  @open.retain(it => it != entry)
  @below.retain(it => it != entry)
  @queue.retain(it => it != entry)
  @settle(earlier_pair)
}

fn Model.may_vote(self, voter: Student) -> Bool {
  not @is_paused and @is_impartial(voter) and (not @is_calling or @calls.has(voter))
}

fn Model.is_impartial(self, voter: Student) -> Bool {
  (newcomer, rival) = @pair() else return false
  not @is_work_of(newcomer, voter)
    and not @is_work_of(rival, voter)
    and not @votes.any(vote => vote.0 == voter)
}

fn Model.is_work_of(self, entry: Int, who: Student) -> Bool {
  @makers[entry - 1] == who or @partners.get(entry) == who
}

fn Model.byline(self, entry: Int) -> Text {
  maker = @makers[entry - 1].name
  if @partners.get(entry) is some(partner) { "{maker} and {partner.name}" } else { maker }
}

fn Model.is_in_pair(self, entry: Int) -> Bool { @pair()?.0 == entry or @pair()?.1 == entry }

fn Model.may_credit(self, entry: Int, partner: Student?) -> Bool {
  if not @ranking().has(entry) and not @queue.has(entry) { return false }
  who = partner else return true
  @makers[entry - 1] != who
    and not @judged.has((who, entry))
    and not (@is_in_pair(entry) and @votes.any(vote => vote.0 == who))
}

fn Model.credit(edit self, entry: Int, partner: Student?) {
  _ = @partners.swap_remove(entry)
  who = partner else return
  @partners[entry] = who
  if @is_in_pair(entry) { _ = @calls.swap_remove(who) }
}

fn Model.vote(edit self, voter: Student, stronger: Int) {
  (newcomer, rival) = @pair() else panic("may_vote was asked first")
  @votes.push((voter, stronger))
  _ = @calls.swap_remove(voter)
  if @votes.size < 3 { return }
  for (judge, _) in @votes { @judged.extend([(judge, newcomer), (judge, rival)]) }
  at = @open.size / 2
  if @votes.count(vote => vote.1 == newcomer) >= 2 {
    @verdicts.push((newcomer, rival))
    @below = @open[at..] + @below
    @open.truncate(at)
  } else {
    @verdicts.push((rival, newcomer))
    @above.extend(@open[..at + 1])
    @open.remove_range(0, at + 1)
  }

  @settle((newcomer, rival))
}

data Scene { class: Class, model: Model = Model {} }

fn Scene.act(edit self, action: Action) {
  match action {
    :enter(maker) => {
      title = titled("Illusion {@model.makers.size}")
      @model.admit(maker)
      expect @class.enter(maker.name, title) == @model.makers.size
    }
    :vote(voter, for_newcomer) => @vote(voter, for_newcomer)
    :everyone_votes(for_newcomer) => for voter in Student.all { @vote(voter, for_newcomer) }
    :late_vote(voter) => {
      voting = Server.voting.vote(@model.comparison - 1, @model.queue.first() else 1)
      expect @class.student(voter.name).send(voting) fails e and e.kind is :invalid | :not_found
    }
    :take_out(choice) => {
      entry = 1 + Int(choice) % @model.makers.size
      is_in = @model.ranking().has(entry) or @model.queue.has(entry)
      expect (@class.teacher.post_call(Server.desk.take_out(entry)).status() == 200) == is_in
      @model.take_out(entry)
    }
    :credit(choice, partner) => @credit(1 + Int(choice) % @model.makers.size, partner)
    :credit_on_pair(is_newcomer, partner) => if @model.pair() is some((newcomer, rival)) {
      @credit(if is_newcomer { newcomer } else { rival }, partner)
    }
    :pause => {
      @model.is_paused = not @model.is_paused
      @class.teacher.send(Server.desk.set_paused(@model.is_paused))
    }
    :crash => {
      kill()
      start([])
    }
  }
}

fn Scene.vote(edit self, voter: Student, for_newcomer: Bool) {
  (newcomer, rival) = @model.pair() else (1, 1)
  stronger = if for_newcomer { newcomer } else { rival }
  (client, voting) = (@class.student(voter.name), Server.voting.vote(@model.comparison, stronger))
  if @model.may_vote(voter) {
    client.send(voting)
    @model.vote(voter, stronger)
  } else {
    expect client.send(voting) fails e and e.kind is :invalid | :forbidden
  }
}

fn Scene.credit(edit self, entry: Int, partner: Student?) {
  was = @model.partners.get(entry).map(it => @class.id(it.name))
  change = Edit.of(was, partner.map(it => @class.id(it.name)))
  status = @class.teacher.post_call(Server.partners.set(entry, change)).status()
  expect status == if @model.may_credit(entry, partner) { 200 } else { 400 }
  if status == 200 { @model.credit(entry, partner) }
}

fn Scene.compare(self, reader: Student) {
  (client, model) = (@class.student(reader.name), @model)
  overview = client.send(Server.contest.overview())
  expect overview.ranking.map(it => it.number) == model.ranking()
  expect overview.ranking.all(it => it.maker == model.byline(it.number))
  expect overview.ranking.all(it => it.is_mine == model.is_work_of(it.number, reader))
  every_entry = List.filled_by(model.makers.size, i => i + 1)
  expect client.send(Server.exhibits.mine()).map(it => it.exhibit.number)
    == every_entry.filter(it => model.is_work_of(it, reader))
  expect overview.up_next.map(it => it.number) == model.queue[min(1, model.queue.size)..]
  expect overview.waiting.map(it => (it.newcomer.number, it.rival.number)) == model.pair()
  if overview.waiting is some(waiting) {
    expect (waiting.number, waiting.votes) == (model.comparison, model.votes.size)
    expect waiting.range.best == model.above.size + 1
    expect waiting.range.worst == model.above.size + model.open.size + 1
    expect (waiting.turn is :may_vote) == model.may_vote(reader)
  }

  record = client.send(Server.verdicts.all()).map(it => (it.winner.number, it.loser.number))
  expect record == model.verdicts.reversed()
}

// This start leaves a few entries ranked, and more to place.
fn opening_scene() -> Scene {
  var scene = Scene { class: class_of(Student.all.map(it => it.name)) }
  for maker in Student.all[..5] + Student.all[..2] { scene.act(:enter(maker)) }
  for for_newcomer in [true, false, true] { scene.act(:everyone_votes(for_newcomer)) }
  scene
}

test "the server agrees with a plain model of the contest" (actions: Actions) with scenarios {
  set_time_limit(5m)
  play(() => {
    var scene = opening_scene()
    for step, action in actions {
      scene.act(action)
      scene.compare(Student.all[step % Student.all.size])
    }
  })
}

// ## Calling judges

type Step =
  | act(Action)
  | switch
  | come(Student)
  | go(Student)
  | everyone(is_here: Bool)
  | suspend(Student)
  | pass(Student)
  | judge_votes(u8, for_newcomer: Bool)
  | judge_passes(u8)
  | wait

type Steps = List<Step> where it.size <= 24

fn Model.mark(edit self, who: Student, is_here: Bool) {
  @here.retain(it => it != who)
  @ran_out.retain(it => it != who)
  if is_here { @here.push(who) } else { _ = @calls.swap_remove(who) }
}

fn Model.is_free(self, who: Student) -> Bool {
  @here.has(who) and @is_impartial(who) and not @passed.has(who) and not @calls.has(who)
}

// The draw is random, so the model checks that the server's was one that the rules allow.
fn Model.accept_draw(edit self, drawn: [Student]) {
  free = Student.all.filter(it => @is_free(it))
  seats = if @is_calling and not @is_paused { 3 - @votes.size - @calls.size } else { 0 }
  expect drawn.size == min(seats, free.size) and drawn.all(it => free.has(it))

  due = free.filter(it => not @had_turn.has(it))
  if drawn.size <= due.size {
    expect drawn.all(it => due.has(it))
    @had_turn.extend(drawn)
  } else {
    expect due.all(it => drawn.has(it))
    @had_turn = drawn.filter(it => not due.has(it))
  }
}

fn Scene.now(self) -> Moment { @class.teacher.send(Server.calling.server_time()) }

fn Scene.take_step(edit self, step: Step) {
  judges = @model.calls.keys()
  match step {
    :act(:everyone_votes(for_newcomer)) => for voter in Student.all {
      @step(:act(:vote(voter, for_newcomer)))
    }
    :act(action) => @act(action)
    :switch => {
      @model.is_calling = not @model.is_calling
      @model.calls.clear()
      @class.set_calling(@model.is_calling)
    }
    :come(who) => @mark(who, true)
    :go(who) => @mark(who, false)
    :everyone(true) => for who in Student.all { @step(:come(who)) }
    :everyone(false) => {
      @class.teacher.send(Server.people.mark_everyone_away())
      for who in Student.all { @model.mark(who, false) }
    }
    :suspend(who) => {
      for is_disabled in [true, false] { @class.set_disabled(who.name, is_disabled) }
      @class.sign_in_again(who.name)
      @model.mark(who, false)
    }
    :pass(who) => {
      reply = @class.student(who.name).post_call(Server.calling.pass(@model.comparison))
      expect reply.status() == if judges.has(who) { 200 } else { 400 }
      if @model.calls.swap_remove(who) is not none { @model.passed.push(who) }
    }
    :judge_votes(choice, for_newcomer) => if not judges.is_empty() {
      @vote(judges[Int(choice) % judges.size], for_newcomer)
    }
    :judge_passes(choice) => if not judges.is_empty() {
      @take_step(:pass(judges[Int(choice) % judges.size]))
    }
    :wait => @wait()
  }
}

fn Scene.mark(edit self, who: Student, is_here: Bool) {
  if @model.is_calling {
    @class.mark_self(who.name, is_here)
  } else {
    @class.mark_here([who.name], is_here)
  }

  @model.mark(who, is_here)
}

// This ends well clear of any deadline, since a lapse may be up to five seconds late.
fn Scene.wait(edit self) {
  wait(70s)
  deadlines = @model.calls.values().filter_map(it => it)
  while deadlines.any(at => @now() - 5s < at < @now() + 5s) { wait(5s) }
  for who, deadline in copy @model.calls {
    if deadline is some(at) and at <= @now() {
      @model.mark(who, false)
      @model.ran_out.push(who)
    }
  }
}

// Takes a step, and then checks the calls that the server has ended, kept and made.
fn Scene.step(edit self, step: Step) {
  began = @now()
  @take_step(step)
  var open = Map<Student, Moment?>()
  if @class.teacher.send(Server.desk.judges()) is :called(calls, needed) {
    expect needed == 3 - @model.votes.size - calls.size
    for call in calls {
      open[Student.from_name(call.name) else panic("who?")] = call.deadline
    }
  }

  expect @model.calls.keys().all(who => open.has(who))
  @model.accept_draw(open.keys().filter(who => not @model.calls.has(who)))
  for who, deadline in open {
    if @model.is_paused {
      expect deadline is none
    } else if @model.calls.get(who) is some(some(earlier)) {
      expect deadline == earlier
    } else {
      expect deadline is some(at) and began + 2m - 1ms <= at <= @now() + 2m
    }
  }

  @model.calls = open
}

fn Scene.compare_duty(self, reader: Student) {
  expect names_here(@class.teacher) == @model.here.map(it => Text(it.name)).sorted()
  duty = @class.duty(reader.name)
  if not @model.is_calling {
    expect duty is :off
  } else if @model.calls.get(reader) is some(deadline) {
    expect duty == :called(deadline)
  } else if @model.here.has(reader) {
    expect duty is :here
  } else {
    expect duty == if @model.ran_out.has(reader) { :ran_out } else { :away }
  }
}

test "the server calls judges as a plain model says it may" (steps: Steps) with scenarios {
  set_time_limit(5m)
  play(() => {
    var scene = opening_scene()
    scene.step(:everyone(true))
    scene.step(:switch)
    for i, step in steps {
      scene.step(step)
      reader = Student.all[i % Student.all.size]
      scene.compare(reader)
      scene.compare_duty(reader)
    }
  })
}
