// Who may see and do what. Queries and mutations get their rows from these functions, and don't
// test the user themselves.
import calls
import server/backend { Tx, User }
import server/members
import server/private_rows { Private }
import ../share/panel { panel_size }
import ./ladder { Comparison }
import ./roles
import ./roles { Role }
import ./state { Registration, State, VoteCount }

// A student or an instructor. Only this module can make one, so an export can't skip the check, or
// ask as someone else.
pub check Member { pub readonly id: Text, role: Role }

// Who is calling a query.
pub fn viewer(user: User) -> Member { member(user.id, user.role) }

// Who is making a change. This reads `tx`, as `State.rules` does, so that proofs can match the two.
pub fn actor(tx: Tx) -> Member { member(tx.user_id, present_rank(tx)) }

fn member(id: Str, rank: Int) -> Member {
  role = roles.with_rank(rank)
  if role is :waiting {
    fail calls.forbidden("Your instructor hasn't let you into the class yet.").with_code("waiting")
  }

  Member { id, role }
}

// `tx.role` is from when the request began. The store refuses a change whose maker has since been
// demoted, but not one whose maker has been promoted, and a higher role can't do everything.
fn present_rank(tx: Tx) -> Int {
  account = tx.members.get(tx.user_id) else panic("an account that has been used is never removed")
  account.role
}

// ## Accounts

// They've accepted any invitation, and aren't disabled.
fn is_active(account: members.Member) -> Bool { not account.disabled and not account.invited }

pub fn is_active_student(account: members.Member) -> Bool {
  roles.with_rank(account.role) is :student and is_active(account)
}

// They're waiting to be let in, and haven't been turned away.
pub fn is_at_the_door(account: members.Member) -> Bool {
  roles.with_rank(account.role) is :waiting and is_active(account)
}

// ## Names

// A student could otherwise pose as a classmate.
pub fn check_may_rename_self(tx: Tx) {
  if roles.with_rank(present_rank(tx)) is :student {
    fail calls.forbidden("Only an instructor can change a student's name, so ask yours.")
  }
}

// ## Registrations

pub fn check_may_register(who: Member) {
  if who.role is not :student { fail calls.forbidden("Only students can enter the contest.") }
}

// Returns none if they may not see it.
pub fn read_registration(who: Member, stored: Private<Registration>) -> Registration? {
  claim if result is not none { stored.owner == who.id or who.role is :instructor }

  stored.read(private_rows.read_as(if who.role is :instructor { stored.owner } else { who.id }))
}

const gone = "That registration has already been admitted or withdrawn."

// Returns its maker's id too. To anyone who may not see it, it doesn't exist.
pub fn registration(db: State, who: Member, id: Str) -> (Text, Registration) {
  stored = db.registrations.get(id) else fail calls.not_found(gone)
  (stored.owner, read_registration(who, stored) else fail calls.not_found(gone))
}

pub fn own_registration(db: State, who: Member, id: Str) -> Registration {
  (maker_id, saved) = registration(db, who, id)
  if maker_id != who.id {
    fail calls.forbidden("Only its maker can change a registration.")
  }

  saved
}

// Their own registrations and the ids of those, oldest first.
pub fn own_registrations(db: State, who: Member) -> List<(Text, Registration)> {
  rows = db.registrations.all_with_key(it => it.maker, who.id).to_list()
  rows.filter_map(((id, stored)) => (id, try read_registration(who, stored)))
}

// ## Calling judges

pub fn check_may_attend(who: Member) {
  if who.role is not :student { fail calls.forbidden("Only students are called to judge.") }
}

// What a student's screens say about their own part. It's `off` for everyone else. A call has no
// deadline during a pause.
pub type Duty = off | away | ran_out | here | called(deadline: Moment?)

pub fn duty(db: State, who: Member) -> Duty {
  if not db.bench.is_calling or who.role is not :student { return :off }
  if db.ladder.comparison() is some(waiting)
      and db.bench.calls.get((waiting.number, who.id)) is some(call) {
    return :called(call.deadline)
  }

  match db.bench.attendance.get(who.id) {
    some(:here) => :here
    some(:ran_out) => :ran_out
    none => :away
  }
}

// A call can still be on record after its deadline, as when the server has only just started.
pub fn is_too_late(db: State, who: Member, number: Int, now: Moment) -> Bool {
  db.bench.calls.get((number, who.id)) is some(call) and call.is_overdue(now)
}

// Whether they may be sent calls, or any count that depends on who has voted. An instructor who
// once voted as a student could work out from those who outvoted them. That goes for every
// comparison, since those who are called to one are those who haven't had their turn on another.
pub fn may_know_judges(db: State, who: Member) -> Bool {
  who.role is :instructor and db.ballots.count_by(it => it.voter, who.id) == 0
}

// ## Partners

// Verdicts are final, so crediting one of an entry's judges would leave a vote on their own work.
pub fn check_may_credit(db: State, who: Member, number: Int, partner_id: Str) {
  // A judge who was outvoted could otherwise try each student, and learn who voted the other way.
  if has_judged(db, who.id, number) {
    fail calls.forbidden(
      "You judged this entry as a student, so another instructor has to choose its partner."
    )
  }

  if has_judged(db, partner_id, number) {
    fail calls.invalid(
      "They have already judged this entry, so they can't be its partner. Nobody votes on their own work."
    )
  }
}

// Whether they voted on a comparison of this entry that's waiting or decided.
fn has_judged(db: State, user_id: Str, number: Int) -> Bool {
  claim result == db.is_judge_of(number, user_id)

  if db.ladder.comparison() is some(waiting)
      and (waiting.newcomer == number or waiting.rival == number)
      and db.ballots.has((waiting.number, user_id)) {
    return true
  }

  as_newcomer = db.verdicts.all_with_key(it => it.newcomer, number).keys()
  as_rival = db.verdicts.all_with_key(it => it.rival, number).keys()
  as_newcomer.any(decided => db.ballots.has((decided, user_id)))
    or as_rival.any(decided => db.ballots.has((decided, user_id)))
}

// ## Votes

// Why a student has no call. If they're `spare`, others have the places, or it's paused.
pub type WhyNot = passed | away | ran_out | spare

// Where someone stands on the comparison that's waiting.
pub type Turn =
  | may_vote
  | voted(stronger: Int)
  | paused
  | not_called(WhyNot)
  | own_work
  | not_a_student

pub fn is_own_work(db: State, user_id: Str, comparison: Comparison) -> Bool {
  db.entry(comparison.newcomer).credits(user_id) or db.entry(comparison.rival).credits(user_id)
}

// The page is sent this too, so it offers a vote only when the server would take one.
pub fn turn(db: State, who: Member, waiting: Comparison) -> Turn {
  // The rules would all hold if every vote were refused, so this claims that a fair one isn't.
  claim if who.role is :student
      and not db.is_paused
      and (not db.bench.is_calling or db.bench.calls.row((waiting.number, who.id)) is not none)
      and db.ballots.row((waiting.number, who.id)) is none
      and not db.is_work_of(waiting.newcomer, who.id)
      and not db.is_work_of(waiting.rival, who.id) {
    result is :may_vote
  }

  if is_own_work(db, who.id, waiting) { return :own_work }
  if who.role is not :student { return :not_a_student }
  if own_vote(db, who, waiting.number) is some(stronger) { return :voted(stronger) }
  if db.bench.is_calling and not db.bench.calls.has((waiting.number, who.id)) {
    return :not_called(why_not_called(db, who, waiting))
  }

  if db.is_paused { :paused } else { :may_vote }
}

fn why_not_called(db: State, who: Member, waiting: Comparison) -> WhyNot {
  if db.bench.passes.has((waiting.number, who.id)) { return :passed }
  match db.bench.attendance.get(who.id) {
    some(:here) => :spare
    some(:ran_out) => :ran_out
    none => :away
  }
}

table refusal_for(why: WhyNot) -> Str {
  :passed  => "You passed on this comparison, so your vote wasn't counted."
  :away    => "You're marked away and aren't called, so your vote wasn't counted."
  :ran_out => "Your call ran out, so your vote wasn't counted."
  :spare   => "You aren't called to judge this comparison, so your vote wasn't counted."
}

pub fn check_may_vote(db: State, who: Member, waiting: Comparison, now: Moment) {
  match turn(db, who, waiting) {
    :may_vote => if is_too_late(db, who, waiting.number, now) {
      fail calls.invalid(refusal_for(:ran_out))
    }
    :voted(_) => fail calls.invalid("You've already voted on this comparison.")
    :paused =>
      fail calls.invalid("The instructor has paused the judging, so your vote wasn't counted.")
    :not_called(why) => fail calls.invalid(refusal_for(why))
    :own_work => fail calls.forbidden("You can't vote on a comparison that involves your own work.")
    :not_a_student => fail calls.forbidden("Only students vote.")
  }
}

// The exhibit that they voted for in this comparison, if they did.
pub fn own_vote(db: State, who: Member, number: Int) -> Int? {
  claim if result is not none { db.ballots.row((number, who.id))?.owner == who.id }

  stored = try db.ballots.get((number, who.id))
  stored.read(private_rows.read_as(who.id))?.stronger
}

// How many votes this person has cast, if the reader may know.
pub fn votes_cast(db: State, who: Member, voter_id: Str) -> Int? {
  if not may_know_judges(db, who) { return none }
  db.ballots.count_by(it => it.voter, voter_id)
}

// How many voted for the newcomer. That's none until the whole panel has voted, so that no judge
// can be swayed by an earlier one.
pub fn final_tally(db: State, comparison: Comparison) -> VoteCount? {
  claim (result is not none) == (db.ballots.count_under(comparison.number) == panel_size)
  claim if result is some(score) { db.is_score(comparison.number, comparison.newcomer, score) }

  cast = db.ballots.keys_in(:under(comparison.number))
  if cast.size != panel_size { return none }
  VoteCount(cast.count(key => {
    stored = db.ballots.get(key) else return false
    stored.read(private_rows.read_as(stored.owner))?.stronger == comparison.newcomer
  }))
}
