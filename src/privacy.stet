// Proves that no reply depends on what its reader may not see. Each proof asks for something,
// changes a secret, and asks again. Nothing calls this code.
import calls { Edit, Seen }
import server/backend { Now, Staff, Tx, User }
import server/members
import server/private_rows { Private }
import ./access { Duty, Member }
import ./account
import ./bench { Bench }
import ./calling
import ./contest
import ./desk
import ./exhibits
import ./ladder { Comparison, Range }
import ./partners
import ./registrations
import ./roles { Role }
import ./state { Ballot, Illusion, Registration, State, Verdict, VoteCount }
import ./verdicts
import ./voting

// Every query that a student may call. Add a case for each new one.
pub type Query =
  | me
  | overview
  | my_exhibits
  | story(number: Int)
  | all_verdicts
  | latest_verdicts
  | my_registrations
  | my_duty
  | server_time(Now)

type Reply =
  | profile(account.Profile)
  | overview(contest.Overview)
  | exhibits(List<exhibits.OwnExhibit>)
  | story(exhibits.Story)
  | verdicts(List<verdicts.Verdict>)
  | registrations(List<registrations.Registration>)
  | duty(Duty)
  | time(Moment)

fn reply_to(query: Query, user: User, db: State) -> Reply {
  match query {
    :me => :profile(account.me(user, db))
    :overview => :overview(contest.overview(user, db))
    :my_exhibits => :exhibits(exhibits.mine(user, db))
    :story(number) => :story(exhibits.story(user, db, number))
    :all_verdicts => :verdicts(verdicts.all(user, db))
    :latest_verdicts => :verdicts(verdicts.latest(user, db))
    :my_registrations => :registrations(registrations.mine(user, db))
    :my_duty => :duty(calling.duty(user, db))
    :server_time(now) => :time(calling.server_time(user, now))
  }
}

// The mutations whose answers could depend on someone else's rows.
pub type Change =
  | vote(number: Int, stronger: Int)
  | update(id: Text, shown_reason: Text?, edited: Edit<Illusion>)
  | withdraw(Seen<registrations.Registration>)
  | pass(number: Int)
  | set_here(Bool)

// allow(lost-edit): only the reply matters.
fn dry_run(change: Change, db: State, edit tx: Tx) -> Illusion? {
  var scratch = copy db
  match change {
    :vote(number, stronger) => voting.vote(edit scratch, edit tx, number, stronger)
    :update(id, shown_reason, edited) =>
      return registrations.update(edit scratch, edit tx, id, shown_reason, edited)
    :withdraw(seen) => registrations.withdraw(edit scratch, edit tx, seen)
    :pass(number) => calling.pass(edit scratch, edit tx, number)
    :set_here(is_here) => calling.set_here(edit scratch, edit tx, is_here)
  }

  none
}

type Outcome<T, E> = replied(T) | refused(E)

fn outcome<T, E>(call: fn() -> T fails E) -> Outcome<T, E> {
  :replied(call() catch refusal { return :refused(refusal) })
}

// ## Votes

// Which way someone else voted makes no difference to any query, whether or not it's decided.
pub fn vote_changes_no_reply(
  edit db: State,
  query: Query,
  user: User,
  number: Int,
  voter_id: Text,
  stronger: Int,
) -> ProofOnly<Bool> fails nothing {
  claim result

  if voter_id == user.id or not db.ballots.has((number, voter_id)) { return proof_only(true) }
  before = outcome(() => reply_to(query, user, db))
  db.ballots.put((number, voter_id), Private(voter_id, Ballot { stronger }))
  after = outcome(() => reply_to(query, user, db))
  proof_only(identical(before, after))
}

// Nor can a judge learn it from a refusal.
pub fn vote_changes_no_refusal(
  edit db: State,
  edit tx: Tx,
  change: Change,
  number: Int,
  voter_id: Text,
  stronger: Int,
) -> ProofOnly<Bool> fails nothing {
  claim result

  if voter_id == tx.user_id or not db.ballots.has((number, voter_id)) { return proof_only(true) }
  before = outcome(() => dry_run(change, db, edit tx))
  db.ballots.put((number, voter_id), Private(voter_id, Ballot { stronger }))
  after = outcome(() => dry_run(change, db, edit tx))
  proof_only(identical(before, after))
}

// Who else voted makes no difference either, on any comparison, whether or not it's decided.
pub fn judge_changes_no_reply(
  db: State,
  query: Query,
  user: User,
  number: Int,
  one: Vote,
  other: Vote,
) -> ProofOnly<Bool> fails nothing {
  claim result

  if not could_be_either(db, user.id, number, one, other) { return proof_only(true) }
  (with_one, with_other) = (with_vote(db, number, one), with_vote(db, number, other))
  first = outcome(() => reply_to(query, user, with_one))
  second = outcome(() => reply_to(query, user, with_other))

  // The overview counts the votes, so the prover has to take it apart from the rest.
  prove if query is :overview { identical(first, second) }
  prove if query is not :overview { identical(first, second) }
  proof_only(identical(first, second))
}

// Nor does a refusal say who.
pub fn judge_changes_no_refusal(
  db: State,
  edit tx: Tx,
  change: Change,
  number: Int,
  one: Vote,
  other: Vote,
) -> ProofOnly<Bool> fails nothing {
  claim result

  if not could_be_either(db, tx.user_id, number, one, other) { return proof_only(true) }
  (with_one, with_other) = (with_vote(db, number, one), with_vote(db, number, other))
  first = outcome(() => dry_run(change, with_one, edit tx))
  second = outcome(() => dry_run(change, with_other, edit tx))
  proof_only(identical(first, second))
}

// Nor can a judge who has become an instructor find out by choosing a partner.
pub fn judge_changes_no_partner_refusal(
  staff: Staff,
  db: State,
  edit tx: Tx,
  entry: Int,
  partner: Edit<Text?>,
  number: Int,
  one: Vote,
  other: Vote,
) -> ProofOnly<Bool> fails nothing {
  claim result

  if not db.ballots.has((number, tx.user_id)) { return proof_only(true) }
  if not could_be_either(db, tx.user_id, number, one, other) { return proof_only(true) }
  (with_one, with_other) = (with_vote(db, number, one), with_vote(db, number, other))
  first = outcome(() => dry_run_partner(staff, with_one, edit tx, entry, partner))
  second = outcome(() => dry_run_partner(staff, with_other, edit tx, entry, partner))
  proof_only(identical(first, second))
}

// allow(lost-edit): only the reply matters.
fn dry_run_partner(
  staff: Staff,
  db: State,
  edit tx: Tx,
  entry: Int,
  partner: Edit<Text?>,
) -> Text? {
  var scratch = copy db
  partners.set(staff, edit scratch, edit tx, entry, partner)
}

pub data Vote { voter_id: Text, stronger: Int }

fn with_vote(db: State, number: Int, vote: Vote) -> State {
  var voted = copy db
  ballot = Private(vote.voter_id, Ballot { stronger: vote.stronger })
  voted.ballots.put((number, vote.voter_id), ballot)
  voted
}

// Whether neither voter is the reader, and neither has voted on this comparison yet.
fn could_be_either(db: State, reader_id: Str, number: Int, one: Vote, other: Vote) -> Bool {
  one.voter_id != reader_id
    and other.voter_id != reader_id
    and not db.ballots.has((number, one.voter_id))
    and not db.ballots.has((number, other.voter_id))
}

// A vote also goes into its verdict's score, but a verdict is shown the same for any score that
// has the same winner.
pub fn score_changes_no_verdict(
  db: State,
  who: Member,
  pair: Comparison,
  range: Range,
  at: Moment,
  one: VoteCount,
  other: VoteCount,
) -> ProofOnly<Bool> fails nothing {
  claim result

  if (one >= 2) != (other >= 2) { return proof_only(true) }
  before = verdicts.shown(db, who, pair.number, Verdict(pair, one, range, at))
  after = verdicts.shown(db, who, pair.number, Verdict(pair, other, range, at))
  proof_only(identical(before, after))
}

// ## Calls

// Who else is here, is called, has passed or has had a turn makes no difference to any query. That
// goes for an instructor's contest screen too.
pub fn bench_changes_no_reply(
  edit db: State,
  query: Query,
  user: User,
  other: Bench,
) -> ProofOnly<Bool> fails nothing {
  proved require is_same_for(user.id, db.bench, other)
  claim result

  before = outcome(() => reply_to(query, user, db))
  db.bench = copy other
  after = outcome(() => reply_to(query, user, db))
  proof_only(identical(before, after))
}

// Nor to whether a vote, a pass or anything else is refused, or why.
pub fn bench_changes_no_refusal(
  edit db: State,
  edit tx: Tx,
  change: Change,
  other: Bench,
) -> ProofOnly<Bool> fails nothing {
  proved require is_same_for(tx.user_id, db.bench, other)
  claim result

  before = outcome(() => dry_run(change, db, edit tx))
  db.bench = copy other
  after = outcome(() => dry_run(change, db, edit tx))
  proof_only(identical(before, after))
}

// Whether the two agree on the switch and on this reader's own rows, whatever else they have.
spec fn is_same_for(reader_id: Text, one: Bench, other: Bench) -> Bool {
  one.is_calling == other.is_calling
    and one.attendance.row(reader_id) == other.attendance.row(reader_id)
    and every number: Int {
      one.calls.row((number, reader_id)) == other.calls.row((number, reader_id))
        and one.passes.row((number, reader_id)) == other.passes.row((number, reader_id))
    }
}

// ## The desk

// All that the desk asks for, apart from the overview, which is a `Query`. Add any new query here.
fn desk_replies(
  staff: Staff,
  db: State,
  everyone: [members.Member],
) -> (desk.Status, List<desk.Submission>, desk.Judges) {
  (desk.status_of(staff, db, everyone), desk.submissions(staff, db), desk.judges(staff, db))
}

// If an instructor has a vote on any comparison, their desk is the same whatever other votes there
// are, and whoever is here, is called, has passed or has had a turn. `other` supplies all of those.
pub fn judges_change_no_former_judges_desk(
  edit db: State,
  staff: Staff,
  everyone: [members.Member],
  number: Int,
  other: State,
) -> ProofOnly<Bool> fails nothing {
  proved require has_vote_by(db, User.of_staff(staff), number)
  proved require has_vote_by(other, User.of_staff(staff), number)
  proved require other.bench.is_calling == db.bench.is_calling
  claim result

  before = outcome(() => desk_replies(staff, db, everyone))
  db.ballots = copy other.ballots
  db.bench = copy other.bench
  after = outcome(() => desk_replies(staff, db, everyone))
  proof_only(identical(before, after))
}

spec fn has_vote_by(db: State, user: User, number: Int) -> Bool {
  db.ballots.row((number, user.id))?.owner == user.id
}

// ## Registrations

// That a classmate has registered something makes no difference to a student's queries.
pub fn registration_changes_no_reply(
  edit db: State,
  query: Query,
  user: User,
  id: Text,
  hidden: Private<Registration>,
) -> ProofOnly<Bool> fails nothing {
  claim result

  // This query has a claim of its own, since a proof can't compare two walks of a changed table.
  if query is :my_registrations { return proof_only(true) }
  if not is_hidden_from(db, user.id, user.role, id, hidden) { return proof_only(true) }
  before = outcome(() => reply_to(query, user, db))
  db.registrations.put(id, hidden)
  after = outcome(() => reply_to(query, user, db))
  proof_only(identical(before, after))
}

// Nor can a student find one by trying to edit or withdraw it.
pub fn registration_changes_no_refusal(
  edit db: State,
  edit tx: Tx,
  change: Change,
  id: Text,
  hidden: Private<Registration>,
) -> ProofOnly<Bool> fails nothing {
  claim result

  rank = tx.members.get(tx.user_id)?.role else tx.role
  if not is_hidden_from(db, tx.user_id, rank, id, hidden) { return proof_only(true) }
  before = outcome(() => dry_run(change, db, edit tx))
  db.registrations.put(id, hidden)
  after = outcome(() => dry_run(change, db, edit tx))
  proof_only(identical(before, after))
}

// Whether saving `row` under `id` only adds or edits something that this user may not see.
fn is_hidden_from(db: State, user_id: Str, rank: Int, id: Str, row: Private<Registration>) -> Bool {
  rank < Role.instructor.rank()
    and row.owner != user_id
    and db.registrations.get(id)?.owner != user_id
}
