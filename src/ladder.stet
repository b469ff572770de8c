// The ranking, and the binary search that places one newcomer at a time in it. An entry is known
// here only by its exhibit number, and a position counts from 0, which is the strongest.
import server/store
import ./narrowing

pub data Comparison { number: Int, newcomer: Int, rival: Int }

// The places that a newcomer can still take, out of `places` in all, and the place of its rival.
// These are for people to read, so they count from 1.
pub data Range { best: Int, worst: Int, rival: Int, places: Int }

pub type Ladder {
  pub readonly ranking: List<Int> = [],

  // The first of these is the newcomer, and the rest wait their turn.
  pub readonly queue: List<Int> = [],

  // The newcomer can still end up at any position from `best` to `worst`.
  pub readonly best: Int = 0,
  pub readonly worst: Int = 0,

  // The last exhibit number and the last comparison number that were given out.
  pub readonly last_entry: Int = 0,
  pub readonly last_comparison: Int = 0,
}
  where 0 <= best <= worst <= ranking.size,
    not queue.is_empty() or (best == 0 and worst == ranking.size),
    every i in 0..ranking.size {
      every j in 0..i { ranking[i] != ranking[j] }
    },
    every i in 0..queue.size {
      every j in 0..i { queue[i] != queue[j] }
    },
    every i in 0..ranking.size {
      every j in 0..queue.size { ranking[i] != queue[j] }
    },
    ranking.all(entry => entry <= last_entry) and queue.all(entry => entry <= last_entry)

pub Ladder is store.Row

pub fn Ladder.new() -> Ladder { Ladder {} }

pub fn Ladder.has(self, entry: Int) -> Bool { @ranking.has(entry) or @queue.has(entry) }

pub fn Ladder.places_left(self) -> Int { @worst - @best + 1 }

// The position of the newcomer's rival.
fn Ladder.middle(self) -> Int { @best + (@worst - @best) / 2 }

pub fn Ladder.range(self) -> Range {
  Range { best: @best + 1, worst: @worst + 1, rival: @middle() + 1, places: @ranking.size + 1 }
}

// The comparison that's waiting for votes, if there is one.
pub fn Ladder.comparison(self) -> Comparison? {
  claim if result is some(waiting) {
    waiting.newcomer == @queue.first()
      and @ranking.has(waiting.rival)
      and not @ranking.has(waiting.newcomer)
  }

  newcomer = try @queue.first()
  if @best == @worst { return none }
  Comparison { number: @last_comparison, newcomer, rival: @ranking[@middle()] }
}

// Whether `stronger` is sure to be above `weaker` whenever both are ranked, whatever happens next.
// That's so of two ranked entries in that order, and of the newcomer and an entry that's outside
// its range. It's also so once either has been taken out, since its number is never used again.
pub spec fn Ladder.is_settled(self, stronger: Int, weaker: Int) -> Bool {
  stronger <= @last_entry
    and weaker <= @last_entry
    and (every i in 0..@ranking.size {
      every j in 0..@ranking.size {
        if @ranking[i] == stronger and @ranking[j] == weaker { i < j }
      }
    })
    and (every i in 0..@ranking.size {
      every j in 0..@queue.size {
        (if @ranking[i] == stronger and @queue[j] == weaker { j == 0 and i < @best })
          and (if @queue[j] == stronger and @ranking[i] == weaker { j == 0 and i >= @worst })
      }
    })
    and not (@queue.has(stronger) and @queue.has(weaker))
}

// This checks `is_settled` against what it's meant to say.
pub proof fn ranked_entries_are_settled_in_order(ladder: Ladder, i: Int, j: Int) {
  require 0 <= i < ladder.ranking.size and 0 <= j < ladder.ranking.size
  claim ladder.is_settled(ladder.ranking[i], ladder.ranking[j]) == (i < j)
}

// Whatever was settled in `earlier` still is. So no two ranked entries have changed their order.
pub spec fn Ladder.follows_from(self, earlier: Ladder) -> Bool {
  every stronger: Int {
    every weaker: Int {
      if earlier.is_settled(stronger, weaker) { @is_settled(stronger, weaker) }
    }
  }
}

// Adds an entry to the end of the queue, and returns its exhibit number.
pub fn Ladder.admit(edit self) -> Int {
  claim @follows_from(old self)
  claim narrowing.assumes_nothing(old self, self)
  claim result == @last_entry and result == old @last_entry + 1
  claim every entry: Int { @has(entry) == ((old self).has(entry) or entry == result) }
  claim @queue.is_empty() or @comparison() is not none
  claim if (old self).comparison() is not none { @comparison() == (old self).comparison() }

  was_waiting = @comparison()
  @last_entry += 1
  @queue.push(@last_entry)
  @slot_in_if_found()
  @number_comparison(was_waiting)
  @last_entry
}

// Gives the verdict on the comparison that's waiting.
pub fn Ladder.decide(edit self, newcomer_won: Bool) {
  require @comparison() is not none
  claim @follows_from(old self)
  claim if (old self).comparison() is some(decided) {
    if newcomer_won {
      @is_settled(decided.newcomer, decided.rival)
    } else {
      @is_settled(decided.rival, decided.newcomer)
    }
  }

  claim every entry: Int { @has(entry) == (old self).has(entry) }
  claim @queue.is_empty() or @comparison() is not none

  // The range is halved, and the newcomer slots in just when that leaves one place.
  spec places = (old self).places_left()
  spec left = if newcomer_won { (places + 1) / 2 } else { places / 2 }
  claim if left > 1 {
    @places_left() == left and @ranking == old @ranking and @queue == old @queue
  } else {
    @ranking.size == (old @ranking).size + 1 and @queue == (old @queue)[1..]
  }

  if newcomer_won { @worst = @middle() } else { @best = @middle() + 1 }
  @slot_in_if_found()
  @number_comparison(none)
}

// Removes an entry for good. The newcomer keeps all that its verdicts have shown.
pub fn Ladder.take_out(edit self, entry: Int) {
  claim @follows_from(old self)
  claim narrowing.assumes_nothing(old self, self)
  claim every other: Int { @has(other) == ((old self).has(other) and other != entry) }
  claim @queue.is_empty() or @comparison() is not none

  was_waiting = @comparison()
  if @ranking.find(entry) is some(position) {
    if position < @best { @best -= 1 }
    if position < @worst { @worst -= 1 }
    _ = @ranking.remove(position)
  } else if @queue.find(entry) is some(turn) {
    if turn == 0 { (@best, @worst) = (0, @ranking.size) }
    _ = @queue.remove(turn)
  }

  @slot_in_if_found()
  @number_comparison(was_waiting)
}

// Ranks the newcomer if it has only one place left, which makes it the next entry's turn.
fn Ladder.slot_in_if_found(edit self) {
  claim @follows_from(old self)

  if @queue.is_empty() or @best < @worst { return }
  newcomer = @queue.remove(0)
  @ranking.insert(@best, newcomer)
  (@best, @worst) = (0, @ranking.size)
}

// A different pair gets a new number, so that a vote that was meant for one can't count for
// another.
fn Ladder.number_comparison(edit self, was_waiting: Comparison?) {
  if @comparison() is some(waiting) and was_waiting != waiting { @last_comparison += 1 }
}
