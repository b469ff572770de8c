// The students who can be called to judge. A student is known here only by their user id.
import server/store

// `ran_out` is away, because a call lapsed.
pub type Attendance = here | ran_out

pub type Bench {
  // By user id. Someone who has no row is away.
  pub readonly attendance: store.Table<Text, Attendance> = store.Table(),
}

pub Bench is store.Tables

pub fn Bench.new() -> Bench { Bench {} }

pub fn Bench.is_here(self, id: Str) -> Bool { @attendance.get(id) == :here }

pub fn Bench.set_here(edit self, id: Str, is_here: Bool) {
  if is_here { @attendance.put(id, :here) } else { @attendance.remove(id) }
}

pub fn Bench.mark_everyone_away(edit self) {
  for id in @attendance.all().keys() { @attendance.remove(id) }
}
