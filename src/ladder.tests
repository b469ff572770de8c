// Admits `count` entries, and decides each comparison for the entry that has more `strength`.
fn ranked_by(count: Int, strength: fn(Int) -> Int) -> Ladder {
  var ladder = Ladder()
  for _ in 0..count { _ = ladder.admit() }
  while ladder.comparison() is some(waiting) {
    ladder.decide(strength(waiting.newcomer) > strength(waiting.rival))
  }

  ladder
}

// A ladder that no method need ever make, for the tests that break a rule on purpose.
pub fn forged(
  ranking: [Int],
  queue: [Int],
  best: Int,
  worst: Int,
  last_entry: Int = 9,
  last_comparison: Int = 99,
) -> Ladder {
  Ladder { ranking, queue, best, worst, last_entry, last_comparison }
}

test "the first entry is ranked at once, and the second is compared with it" {
  var ladder = Ladder()
  expect ladder.admit() == 1
  expect ladder.ranking == [1] and ladder.comparison() is none
  expect ladder.admit() == 2
  expect ladder.comparison() == Comparison { number: 1, newcomer: 2, rival: 1 }
}

test "a newcomer among seven meets the 4th, the 2nd and the 3rd, and comes 3rd" {
  var ladder = ranked_by(7, entry => -entry)
  _ = ladder.admit()
  for (rival, places, newcomer_won) in [(4, 8, true), (2, 4, false), (3, 2, true)] {
    expect ladder.comparison()?.rival == rival and ladder.places_left() == places
    ladder.decide(newcomer_won)
  }

  expect ladder.ranking == [1, 2, 8, 3, 4, 5, 6, 7] and ladder.comparison() is none
}

test "judges who agree end up with the entries sorted" (strengths: List<u8>) {
  strength_of = strengths.map(it => Int(it))
  ladder = ranked_by(strengths.size, entry => strength_of[entry - 1])
  entries = List.filled_by(strengths.size, i => i + 1)
  expect ladder.ranking == entries.sorted_by(entry => -strength_of[entry - 1])
}

test "any of 64 places is found in six comparisons" {
  var ladder = ranked_by(63, entry => -entry)
  (position, comparisons_before) = (each(0..64), ladder.last_comparison)
  newcomer = ladder.admit()
  while ladder.comparison() is some(waiting) { ladder.decide(waiting.rival > position) }
  expect ladder.ranking[position] == newcomer
  expect ladder.last_comparison == comparisons_before + 6
}

test "taking out the rival brings a new comparison, and taking out a bystander doesn't" {
  var ladder = ranked_by(4, entry => -entry)
  _ = (ladder.admit(), ladder.admit())
  first = ladder.comparison() else panic("entry 5 is being placed")
  expect first.rival == 3
  ladder.take_out(6)
  ladder.take_out(1)
  expect ladder.comparison() == first
  ladder.take_out(3)
  expect ladder.comparison() == Comparison { number: first.number + 1, newcomer: 5, rival: 4 }
}

test "a newcomer slots in if its last rival is taken out" {
  var ladder = ranked_by(3, entry => -entry)
  _ = ladder.admit()
  ladder.decide(true)
  ladder.take_out(1)
  expect ladder.ranking == [4, 2, 3] and ladder.comparison() is none
}

type Step = admit | win | lose | take_out(u8)

test "however fickle the judges are, the ranking agrees with every verdict" (steps: List<Step>) {
  var ladder = ranked_by(5, entry => entry), verdicts = List<(Int, Int)>()
  var pairs_by_number = Map<Int, Comparison>()
  for step in steps {
    match (step, ladder.comparison()) {
      (:take_out(choice), _) => ladder.take_out(1 + Int(choice) % ladder.last_entry)
      (:win, some(waiting)) => {
        verdicts.push((waiting.newcomer, waiting.rival))
        ladder.decide(true)
      }
      (:lose, some(waiting)) => {
        verdicts.push((waiting.rival, waiting.newcomer))
        ladder.decide(false)
      }
      else => _ = ladder.admit()
    }

    if ladder.comparison() is some(waiting) {
      expect pairs_by_number.get_or_insert(waiting.number, waiting) == waiting
    }

    for (winner, loser) in verdicts {
      if (ladder.ranking.find(winner), ladder.ranking.find(loser)) is (some(i), some(j)) {
        expect i < j
      }
    }
  }
}
