// What the server saves. Rows are held in memory, and each change is synced to a log on disk before
// the reply is sent.
part rules
part rules/calling
part rules/entries
part rules/partners
part rules/people
part rules/promises
part rules/ranking
part rules/votes

import server/members
import server/private_rows { Private }
import server/saved_state
import server/store
import ../share/direction
import ../share/panel { panel_size }
import ./bench { Bench, Panel }
import ./ladder { Comparison, Ladder, Range }
import ./narrowing
import ./roles { Role }

// A form shows the message that follows each `where`.
pub type UserName = Text
  where not it.is_blank() and it.char_count() <= 100, "Enter a name of up to 100 characters."

pub type Title = Text
  where not it.is_blank() and it.char_count() <= 80, "Enter a title of up to 80 characters."

pub type ViewingNote = Text where it.char_count() <= 300, "Keep the note to 300 characters."

pub type Reason = Text
  where not it.is_blank() and it.char_count() <= 300, "Give a reason of up to 300 characters."

// The illusion itself is on paper. The note tells a judge where it hangs and how to look at it.
pub data Illusion { title: Title, note: ViewingNote = "" }

// An illusion that the instructor hasn't admitted yet. The row's owner is its maker.
pub data Registration { illusion: Illusion, at: Moment, sent_back: Reason? = none }

pub data RegistrationIndexes { maker: store.Index<Text> }

pub RegistrationIndexes is store.Indexes<Text, Private<Registration>> {
  fn add_keys(edit self, _id: Text, stored: Private<Registration>) { @maker.add(stored.owner) }
}

// An illusion that has been admitted, which the whole class sees.
pub data Entry { illusion: Illusion, maker_id: Text, partner_id: Text? = none }

// Those whose work it is, with its maker first.
pub fn Entry.credited_ids(self) -> List<Text> {
  if @partner_id is some(id) { [@maker_id, id] } else { [@maker_id] }
}

pub fn Entry.credits(self, user_id: Str) -> Bool { @maker_id == user_id or @partner_id == user_id }

pub data EntryIndexes { credited: store.Index<Text> }

pub EntryIndexes is store.Indexes<Int, Entry> {
  fn add_keys(edit self, _number: Int, entry: Entry) {
    @credited.add(entry.maker_id)
    if entry.partner_id is some(id) { @credited.add(id) }
  }
}

// The row's owner is its voter, and `stronger` is an exhibit number.
pub data Ballot { stronger: Int }

pub data BallotIndexes { voter: store.Index<Text> }

pub BallotIndexes is store.Indexes<(Int, Text), Private<Ballot>> {
  fn add_keys(edit self, _key: (Int, Text), stored: Private<Ballot>) { @voter.add(stored.owner) }
}

pub type VoteCount = Int where 0 <= it <= panel_size

// A comparison that has been decided. `range` is as it was just before.
pub type Verdict {
  pub readonly newcomer: Int,
  pub readonly rival: Int,

  // This is private, since a score of 3–0 tells anyone who knows the judges how each of them voted.
  for_newcomer: VoteCount,
  pub readonly range: Range,
  pub readonly at: Moment,
}

pub Verdict is store.Row

pub fn Verdict.new(pair: Comparison, for_newcomer: VoteCount, range: Range, at: Moment) -> Verdict {
  Verdict { newcomer: pair.newcomer, rival: pair.rival, for_newcomer, range, at }
}

pub fn Verdict.newcomer_won(self) -> Bool {
  claim result == (@for_newcomer >= 2)

  @for_newcomer > panel_size - @for_newcomer
}

pub fn Verdict.winner(self) -> Int {
  claim result == if @for_newcomer >= 2 { @newcomer } else { @rival }

  if @newcomer_won() { @newcomer } else { @rival }
}

pub fn Verdict.loser(self) -> Int {
  claim result == if @for_newcomer >= 2 { @rival } else { @newcomer }

  if @newcomer_won() { @rival } else { @newcomer }
}

pub data VerdictIndexes { newcomer: store.Index<Int>, rival: store.Index<Int> }

pub VerdictIndexes is store.Indexes<Int, Verdict> {
  fn add_keys(edit self, _number: Int, verdict: Verdict) {
    @newcomer.add(verdict.newcomer)
    @rival.add(verdict.rival)
  }
}

// An invitation that hasn't been accepted. Its sender is whoever sent it last.
pub data Invitation { sender_id: Text }

pub data InvitationIndexes { sender: store.Index<Text> }

pub InvitationIndexes is store.Indexes<Text, Invitation> {
  fn add_keys(edit self, _id: Text, invitation: Invitation) { @sender.add(invitation.sender_id) }
}

pub type State {
  // By user id. Show these to others, and not email addresses.
  pub names: store.Table<Text, UserName> = store.Table(),

  // By the invitee's user id. One that was sent before senders were recorded has no row.
  pub invitations: store.Table<Text, Invitation, store.InMemory, InvitationIndexes> = store.Table(),

  // By id, so the oldest comes first.
  pub registrations: store.Table<Text, Private<Registration>, store.InMemory, RegistrationIndexes> =
    store.Table(),

  // By exhibit number.
  pub entries: store.Table<Int, Entry, store.InMemory, EntryIndexes> = store.Table(),

  // This has one number for each entry, so it's small enough to be saved whole.
  pub ladder: Ladder = Ladder(),

  // The instructor pauses the judging when the papers aren't on show.
  pub is_paused: Bool = false,

  pub bench: Bench = Bench(),

  // By comparison number and voter.
  pub ballots: store.Table<(Int, Text), Private<Ballot>, store.InMemory, BallotIndexes> =
    store.Table(),

  // By comparison number.
  pub verdicts: store.Table<Int, Verdict, store.InMemory, VerdictIndexes> = store.Table(),
}

pub State is store.Tables

// For a number that has come from saved data, and not from a caller.
pub fn State.entry(self, number: Int) -> Entry {
  @entries.get(number) else panic("admitting an entry saves it, and it's never removed")
}

// The claims are what the rules need, so that they're proved here and not again for each mutation.
fn State.update_calls(edit self, now: Moment) {
  claim identical(self, State { ..old self, bench: @bench })
  claim @bench.is_calling == (old @bench).is_calling
    and identical(@bench.passes, (old @bench).passes)
  claim @has_only_fit_calls()
  claim @has_no_calls_while_off()
  claim @is_paused or not @overlooks_a_free_student()
  claim @has_clocks_in_step()
  claim if (old self).has_a_seat_for_each_call() { @has_a_seat_for_each_call() }

  waiting = @panel()
  @bench.update_calls(waiting, @is_paused, now)

  // The bench and the rules mean the same by someone who could judge.
  prove every key: (Int, Text) {
    if @bench.stands(key, waiting) { @could_judge(key.0, key.1) }
  }

  prove every key: (Int, Text) {
    if @could_judge(key.0, key.1) { @bench.stands(key, waiting) }
  }

  prove if waiting is some(found) { @bench.seats_taken(found) == @seats_taken(found.comparison) }
  prove if waiting is some(found) {
    (old @bench).seats_taken(found) == (old self).seats_taken(found.comparison)
  }
}

// This runs before the rules, so it leaves a number that has no entry for them to refuse.
fn State.panel(self) -> Panel? {
  claim match (result, @ladder.comparison()) {
    (some(found), some(pair)) => found.comparison == pair.number
      and @entries.row(pair.newcomer)?.maker_id == found.makers.0
      and @entries.row(pair.rival)?.maker_id == found.makers.1
      and @entries.row(pair.newcomer)?.partner_id == found.partners.0
      and @entries.row(pair.rival)?.partner_id == found.partners.1
      and found.voters.size == @ballots.count_in(:under(pair.number))
      and every id: Text {
        found.voters.has(id) == (@ballots.row((pair.number, id)) is not none)
      }
    (none, some(pair)) => @entries.row(pair.newcomer) is none or @entries.row(pair.rival) is none
    (found, none) => found is none
  }

  waiting = try @ladder.comparison()
  (newcomer, rival) = (try @entries.get(waiting.newcomer), try @entries.get(waiting.rival))
  Panel {
    comparison: waiting.number,
    makers: (newcomer.maker_id, rival.maker_id),
    partners: (newcomer.partner_id, rival.partner_id),
    voters: @ballots.keys_in(:under(waiting.number)).map(key => key.1),
  }
}

pub const database = saved_state.Database<State>.new()

// Users sign in with an email address that they've shown is theirs. Their session is in a cookie.
pub const store_options: saved_state.Options = saved_state.Options {
  members: members.Options {
    token_transport: :cookie,
    names: :confirmed_emails,
    // This lets any instructor demote or disable another, such as one who has left.
    top_role: Role.instructor.rank(),
  },
}
