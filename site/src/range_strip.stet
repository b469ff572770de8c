// A row of every place in the ranking, which shows those that a newcomer can still take.
import ../../src/ladder { Range }
import ./exhibit { ordinal }

// The places that a win would leave are in one color, and those that a loss would leave in another.
pub view RangeStrip(range: Range) {
  <div
    class="strip"
    class.crowded={range.places > 16}
    class.packed={range.places > 32}
    style.--places="{range.places}"
    role="img"
    aria-label="{places_text(range.best, range.worst)}, out of {range.places} places"
  >
    for place in 1..=range.places {
      <span
        class.upper={range.best <= place <= range.rival}
        class.lower={range.rival < place <= range.worst}
      >
        <b>"{place}"</b>
      </span>
    }
  </div>
}

pub fn places_text(best: Int, worst: Int) -> Text {
  match worst - best {
    0 => ordinal(best)
    1 => "{ordinal(best)} or {ordinal(worst)}"
    else => "{ordinal(best)} to {ordinal(worst)}"
  }
}
