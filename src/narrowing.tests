// Each of these tries every outcome of one change, and expects just the right one to be allowed.
import ./ladder { forged }

test "a verdict leaves just the half that it points to" {
  before = forged([1, 2, 3, 4], [8, 9], 0, 4)
  for best in 0..=4 {
    for worst in best..=4 {
      after = forged([1, 2, 3, 4], [8, 9], best, worst)
      expect is_halved(before, after, 2, true) == ((best, worst) == (0, 2))
      expect is_halved(before, after, 2, false) == ((best, worst) == (3, 4))

      // A rival at either end would leave four of the five places.
      expect not is_halved(before, after, 0, false) and not is_halved(before, after, 3, true)
    }
  }
}

test "the last verdict ranks the newcomer in the place that's left, and tells the next nothing" {
  before = forged([1, 2, 3], [8, 9], 1, 2)
  var ranking: List<Int> = [1, 2, 3]
  (position, best, worst) = (each(0..=3), each(0, 1), each(3, 4))
  ranking.insert(position, 8)
  after = forged(ranking, [9], best, worst)
  is_whole = (best, worst) == (0, 4)
  expect is_halved(before, after, 1, true) == (position == 1 and is_whole)
  expect is_halved(before, after, 1, false) == (position == 2 and is_whole)
}

test "with no verdict, a range only loses the entries that are taken out of it" {
  before = forged([1, 2, 3, 4], [8, 9], 1, 3)
  for best in 0..=3 {
    for worst in best..=3 {
      expect assumes_nothing(before, forged([1, 3, 4], [8, 9], best, worst))
        == (best <= 1 and worst >= 2)

      // Exhibit 9 doesn't inherit what exhibit 8's verdicts showed.
      expect assumes_nothing(before, forged([1, 3, 4], [9], best, worst))
        == ((best, worst) == (0, 3))
    }
  }
}

test "with no verdict, an entry is only ranked where nothing is left to compare it with" {
  before = forged([1, 2, 3], [8, 9], 1, 2)
  expect assumes_nothing(before, forged([1, 8, 3], [9], 0, 3))
  expect assumes_nothing(before, forged([9], [], 0, 1))
  expect not assumes_nothing(before, forged([8, 1, 3], [9], 0, 3))
  expect not assumes_nothing(before, forged([1, 3, 8], [9], 0, 3))
  expect not assumes_nothing(before, forged([1, 9, 3], [], 0, 3))
  expect not assumes_nothing(before, forged([1, 2, 8, 3], [9], 0, 4))
}
