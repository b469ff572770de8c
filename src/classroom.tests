// The pretend class that scenes start from. Ann made Vase and Bo made Spiral, and the others are
// free to judge them.
import test_tabs { BrowserTab }
import server/scenarios { TestClient }
import ./access { Duty }
import ./calling
import ./desk
import ./helpers { enter, instructor, invited, signed_in, waiting_for }
import ./people
import ./state { Title }
import ./voting

// Exhibit numbers.
pub const vase = 1
pub const spiral = 2

// Each student's client and account id are kept under the name that they joined with.
pub data Class { teacher: TestClient, students: Map<Text, (TestClient, Text)> }

// ## Where a scene starts

// Nothing is registered yet. Calling is off, and everyone is away.
pub fn class_of(names: [Str]) -> Class {
  var class = Class { teacher: instructor(), students: Map() }
  for name in names { class.students[name] = invited(name) }
  class
}

// Ann's Vase is ranked, and Bo's Spiral is the newcomer that's being compared with it.
pub fn class_at_first_comparison(judges: [Str] = ["Cy", "Di", "Ed", "Flo", "Gus"]) -> Class {
  makers: [Str] = ["Ann", "Bo"]
  class = class_of(makers + judges)
  _ = enter(class.teacher, class.student("Ann"), "Vase", "By the window.")
  _ = class.enter("Bo", "Spiral")
  class
}

// The same with calling on, after these students have come in this order.
pub fn class_with_calling_on(arrivals: [Str]) -> Class {
  class = class_at_first_comparison()
  class.set_calling(true)
  class.mark_here(arrivals)
  class
}

// The ranking is Spiral, Dots, Vase, Rails, after four comparisons. Bo made Dots, and Ann Rails.
pub fn class_with_four_ranked() -> Class {
  class = class_at_first_comparison()
  _ = (class.enter("Ann", "Rails"), class.enter("Bo", "Dots"))
  for winner in ["Spiral", "Vase", "Dots", "Spiral"] { class.decide_for(winner) }
  class
}

// ## Its people

pub fn Class.student(self, name: Str) -> TestClient { @students.get(name)?.0 else panic("who?") }
pub fn Class.id(self, name: Str) -> Text { @students.get(name)?.1 else panic("who?") }

// Opens a screen in a browser of the student's own.
pub fn Class.phone(self, name: Str, address: Str = "/") -> BrowserTab {
  @student(name).open_tab(address, browser: name)
}

pub fn Class.promote(self, name: Str) {
  @teacher.send(Server.people.set_role(@id(name), :instructor))
}

pub fn Class.set_disabled(self, name: Str, is_disabled: Bool) {
  @teacher.send(Server.people.set_disabled(@id(name), is_disabled))
}

// Being disabled ends their session.
pub fn Class.sign_in_again(edit self, name: Str) { @students[name] = (signed_in(name), @id(name)) }

// ## Entries and votes

// Returns its exhibit number.
pub fn Class.enter(self, maker: Str, title: Title) -> Int {
  enter(@teacher, @student(maker), title)
}

pub fn Class.vote(self, name: Str, stronger: Int, comparison: Int = 1) {
  @student(name).send(Server.voting.vote(comparison, stronger))
}

// Cy and Ed vote for this entry on the waiting comparison, and Di votes against it.
pub fn Class.decide_for(self, winner: Str) {
  waiting = waiting_for(@teacher)
  (stronger, weaker) = if waiting.newcomer.title == winner {
    (waiting.newcomer, waiting.rival)
  } else {
    (waiting.rival, waiting.newcomer)
  }

  expect stronger.title == winner
  for (name, choice) in [("Cy", stronger.number), ("Di", weaker.number), ("Ed", stronger.number)] {
    @vote(name, choice, comparison: waiting.number)
  }
}

// ## Calling judges

pub fn Class.set_calling(self, is_on: Bool) { @teacher.send(Server.desk.set_calling(is_on)) }

// The instructor marks them, in this order.
pub fn Class.mark_here(self, names: [Str], is_here: Bool = true) {
  for name in names { @teacher.send(Server.people.set_here(@id(name), is_here)) }
}

pub fn Class.mark_self(self, name: Str, is_here: Bool) {
  @student(name).send(Server.calling.set_here(is_here))
}

// They pass on the first comparison.
pub fn Class.pass(self, name: Str) { @student(name).send(Server.calling.pass(1)) }

pub fn Class.duty(self, name: Str) -> Duty { @student(name).send(Server.calling.duty()) }

// The names that the desk lists as called, in order of name.
pub fn Class.called(self) -> List<Text> {
  :called(open, _) = @teacher.send(Server.desk.judges()) else return []
  open.map(it => it.name).sorted()
}

// How many more judges the desk says are needed.
pub fn Class.needed(self) -> Int? {
  :called(_, needed) = @teacher.send(Server.desk.judges()) else return none
  needed
}
