// A row of every place in the ranking, which shows those that a newcomer can still take.
import ../../src/ladder { Range }
import ./exhibit { ordinal }

// The places that a win would leave are drawn strong, and those that a loss would leave faint. Once
// there's a verdict, the strong ones are those that it left.
pub view RangeStrip(range: Range, newcomer_won: Bool = true) {
  <div
    class="strip"
    class.crowded={range.places > 16}
    class.packed={range.places > 32}
    style.--places="{range.places}"
    role="img"
    aria-label="{places_text(range.best, range.worst)}, out of {range.places} places"
  >
    for place in 1..=range.places {
      is_possible = range.best <= place <= range.worst
      is_kept = (place <= range.rival) == newcomer_won
      <span class.strong={is_possible and is_kept} class.faint={is_possible and not is_kept}>
        <b>"{place}"</b>
      </span>
    }
  </div>
}

pub fn places_text(best: Int, worst: Int) -> Text {
  match worst - best {
    0 => ordinal(best)
    1 => "{ordinal(best)} or {ordinal(worst)}"
    else => "{ordinal(best)} to {ordinal(worst)}"
  }
}
