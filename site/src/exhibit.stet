// How an entry is drawn and described, wherever it appears.
import unicode
import ../../src/exhibits { Exhibit, Standing }

// An entry's letter, on a pattern that makes it easier to spot again.
pub view Tag(number: Int, ...span) {
  <span
    class="tag pattern-{number % 6} ink-{number % 5}"
    role="img"
    aria-label="Exhibit {letters(number)}"
    ...
  >
    <b>{letters(number)}</b>
  </span>
}

// An entry's tag, title and maker, for a row of a list.
pub view Byline(exhibit: Exhibit, is_linked: Bool = true) {
  <Tag number={exhibit.number}/>
  <div class="byline">
    <h3>
      if is_linked {
        <a class="title-link" href="/exhibits/{exhibit.number}">{exhibit.title}</a>
      } else {
        "{exhibit.title}"
      }
    </h3>
    <small>{credit(exhibit)}</small>
  </div>
}

// Whose work it is, as in "Ann and Flo (you)".
pub fn credit(exhibit: Exhibit) -> Text {
  if exhibit.is_mine { "{exhibit.maker} (you)" } else { exhibit.maker }
}

pub view StandingBadge(standing: Standing) {
  match standing {
    :ranked(place) => <span class="badge success">"{ordinal(place)} place"</span>
    :being_placed => <span class="badge primary">"Being placed"</span>
    :queued(ahead) => <span class="badge">"In the queue, {ahead} ahead"</span>
    :taken_out => <span class="badge danger">"Taken out"</span>
  }
}

// A viewing note is always shown this way, or its line breaks could push the vote buttons far down.
pub fn one_paragraph(note: Str) -> Text { unicode.words(note).join(" ") }

expect one_paragraph("Wall 2.\r\n\r\n  Stand\u{a0} back.") == "Wall 2. Stand back."

// People see an exhibit's number as letters, which can't be mistaken for its place.
pub fn letters(number: Int) -> Text {
  if number <= 0 { return "" }
  "{letters((number - 1) / 26)}{Char(u8(65 + (number - 1) % 26))}"
}

expect [1, 26, 27, 52, 53, 703].map(letters).join(" ") == "A Z AA AZ BA AAA"

pub fn ordinal(place: Int) -> Text {
  if place % 100 is 11..=13 { return "{place}th" }
  match place % 10 {
    1 => "{place}st"
    2 => "{place}nd"
    3 => "{place}rd"
    else => "{place}th"
  }
}

expect [1, 2, 3, 4, 11, 12, 13, 21, 102, 113].map(ordinal).join(" ")
  == "1st 2nd 3rd 4th 11th 12th 13th 21st 102nd 113th"
