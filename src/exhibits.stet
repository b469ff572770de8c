// Admitted entries, as the whole class sees them.
import calls
import server/backend { User }
import ../share/direction { in_sentence }
import ./access
import ./access { Member }
import ./account
import ./ladder { Ladder }
import ./state { State }
import ./titles
import ./verdicts
import ./verdicts { Verdict }

// `maker` names any partner too, as in "Ann and Flo", and is ready to go in a sentence.
pub data Exhibit { key number: Int, title: Text, note: Text, maker: Text, is_mine: Bool }

// A place counts from 1. `ahead` is how many entries will be placed first.
pub type Standing = ranked(place: Int) | being_placed | queued(ahead: Int) | taken_out

pub data OwnExhibit { exhibit: Exhibit, standing: Standing }

// An entry and its verdicts, oldest first.
pub data Story {
  exhibit: Exhibit,
  standing: Standing,
  as_newcomer: List<Verdict>,
  as_rival: List<Verdict>,
}

pub fn shown(db: State, who: Member, number: Int) -> Exhibit {
  entry = db.entry(number)
  Exhibit {
    number,
    title: entry.illusion.title,
    note: entry.illusion.note,
    maker: entry.credited_ids().map(id => in_sentence(account.name_of(db, id))).join(" and "),
    is_mine: entry.credits(who.id),
  }
}

fn standing(current: Ladder, number: Int) -> Standing {
  if current.ranking.find(number) is some(position) { return :ranked(position + 1) }
  match current.queue.find(number) {
    some(0) => :being_placed
    some(ahead) => :queued(ahead)
    none => :taken_out
  }
}

// Judges find a paper by its title, so no two in the contest may share one.
pub fn is_title_taken(db: State, title: Str) -> Bool {
  wanted = titles.key_of(title)
  in_contest = db.ladder.ranking + db.ladder.queue
  in_contest.any(number => titles.key_of(db.entry(number).illusion.title) == wanted)
}

export query mine(user: User, db: State) -> List<OwnExhibit> {
  who = access.viewer(user)
  db.entries.all_with_key(it => it.credited, who.id).keys().map(number => OwnExhibit {
    exhibit: shown(db, who, number),
    standing: standing(db.ladder, number),
  })
}

export query story(user: User, db: State, number: Int) -> Story {
  who = access.viewer(user)
  if not db.entries.has(number) { fail calls.not_found("There's no such exhibit.") }
  as_newcomer = db.verdicts.all_with_key(it => it.newcomer, number).to_list()
  as_rival = db.verdicts.all_with_key(it => it.rival, number).to_list()
  Story {
    exhibit: shown(db, who, number),
    standing: standing(db.ladder, number),
    as_newcomer: verdicts.all_shown(db, who, as_newcomer),
    as_rival: verdicts.all_shown(db, who, as_rival),
  }
}
