// The same jobs give the same results, however they're written down.
import ./helpers { history_of }
import ./listings
import ./report

type Day = Int where 1 <= it <= 4
type Name = left | right
type Job = fit | remove | repair | service

data Spelling { name: Name, is_upper: Bool }

Spelling is Shown {
  fn text(self) -> Text {
    if @is_upper { @name.name.upper_ascii() } else { @name.name }
  }
}

// A card that describes its part gives the part's own name as its kind and its supplier, so that no
// two cards disagree.
data Card {
  day: Day,
  job: Job,
  device: Spelling,
  slot: Spelling,
  part: Spelling,
  describes_part: Bool,
}

fn Card.row(self) -> Text {
  (event, reason) = match @job {
    :fit => ("fit", "")
    :remove => ("remove", "failed")
    :repair => ("repair", "")
    :service => ("repair", "working")
  }

  about = if @describes_part { "{@part}" } else { "" }
  "2026-01-0{@day},{event},{@device},{@slot},{@part},{about},{10 * @day},{reason},,,{about}"
}

fn results(rows: [Text]) -> Text {
  history = history_of(rows)
  (listings.lives_csv(history) + report.report(history, 10, 2)).lower_ascii()
}

test "the case of the names changes no result" (cards: List<Card>) {
  rows = cards.map(card => card.row())
  expect results(rows) == results(rows.map(row => row.lower_ascii()))
}

test "the order of the days in the file changes no result" (cards: List<Card>) {
  by_day = cards.sorted_by(card => card.day)
  expect results(cards.map(card => card.row())) == results(by_day.map(card => card.row()))
}

test "a part that nobody describes is of the kind of the first slot that held it" (
  cards: List<Card>,
) {
  rows = cards.map(card => Card { ..card, describes_part: false }.row())
  history = history_of(rows)
  for name, part in history.parts {
    first = history.lives.first_where(life => life.part == name) else continue
    expect part.kind == first.legs[0].stay.slot.name
  }
}
