// A student's own part in the calling of judges. Nothing here says anything about anyone else.
import calls
import server/backend { Now, Tx, User }
import server/jobs
import ./access
import ./access { Duty }
import ./state { database, State }

export query duty(user: User, db: State) -> Duty { access.duty(db, access.viewer(user)) }

// A screen counts down by this, since a phone's own clock may be wrong.
export query server_time(user: User, now: Now) -> Moment {
  _ = access.viewer(user)
  now
}

export mutation set_here(edit db: State, edit tx: Tx, is_here: Bool) {
  who = access.actor(tx)
  access.check_may_attend(who)
  if not db.bench.is_calling {
    fail calls.invalid("The instructor isn't calling judges now.")
  }

  db.bench.set_here(who.id, is_here)
}

// `number` is the comparison that they were looking at.
export mutation pass(edit db: State, edit tx: Tx, number: Int) {
  who = access.actor(tx)
  if not db.bench.calls.has((number, who.id)) or access.is_too_late(db, who, number, tx.now) {
    fail calls.invalid("You aren't called to judge that comparison, so there's nothing to pass.")
  }

  db.bench.pass(number, who.id)
}

// This runs until the server stops, so a call lapses even if nobody has a screen open.
pub fn lapse_calls_on_time() {
  jobs.when_due(database, db => db.bench.calls.times(it => it.lapses), lapse)
}

fn lapse(edit db: State, edit tx: Tx, key: (Int, Text)) { db.bench.lapse_if_overdue(key, tx.now) }
