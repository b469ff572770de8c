// How far one change may narrow the newcomer's range, for rules/ranking.stet. These read a
// ladder's fields and call none of its methods, since a mistake there would then be here too.
import ./ladder { Ladder }

// Whether `after` is `before` with one verdict applied, and nothing else. `rival` is a position.
pub fn is_halved(before: Ladder, after: Ladder, rival: Int, newcomer_won: Bool) -> Bool {
  newcomer = before.queue.first() else return false
  if not (before.best <= rival < before.worst) { return false }
  (best, worst) = if newcomer_won { (before.best, rival) } else { (rival + 1, before.worst) }
  (places, left) = (before.worst - before.best + 1, worst - best + 1)
  if not (places / 2 <= left <= (places + 1) / 2) { return false }
  if left > 1 {
    return after.best == best
      and after.worst == worst
      and after.ranking == before.ranking
      and after.queue == before.queue
  }

  // The newcomer slots in, and the next one can still come anywhere.
  after.ranking.size == before.ranking.size + 1
    and after.ranking[..best] == before.ranking[..best]
    and after.ranking[best] == newcomer
    and after.ranking[best + 1..] == before.ranking[best..]
    and after.queue == before.queue[1..]
    and after.best == 0
    and after.worst == after.ranking.size
}

// Whether `after` puts no entry above another unless `before` did. A range can still shrink, even
// to one place, when entries inside it are taken out.
pub fn assumes_nothing(before: Ladder, after: Ladder) -> Bool {
  ranking = after.ranking[..]
  if after.queue.first() is some(newcomer)
      and not was_between(before, ranking[..after.best], newcomer, ranking[after.worst..]) {
    return false
  }

  ranking == before.ranking or every at in 0..ranking.size {
    before.ranking.has(ranking[at])
      or was_between(before, ranking[..at], ranking[at], ranking[at + 1..])
  }
}

// Whether verdicts had already put this unranked entry below all of `above` and above all of
// `below`.
fn was_between(before: Ladder, above: [Int], entry: Int, below: [Int]) -> Bool {
  if before.queue.first() != entry { return above.is_empty() and below.is_empty() }
  above.all(other => before.ranking[..before.best].has(other))
    and below.all(other => before.ranking[before.worst..].has(other))
}
