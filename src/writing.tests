// The same jobs give the same results, however they're written down.
import sim
import ./cards { Card, Deck, Job }
import ./helpers { history_of }
import ./listings
import ./report

const names: List<Text> = ["left", "right", "LEFT", "RIGHT"]

const deck = Deck {
  jobs: [[:fit], [:remove(:failed)], [:repair(none)], [:repair(:working)]],
  dates: :any_of([0, 1, 2, 3]),
  devices: names,
  slots: names,
  parts: names,
}

fn plain_cards(jobs: [Job]) -> List<Card> {
  deck.deal(jobs).map(card => Card { ..card, hours: 10 * card.date.day })
}

// A card that describes its part gives the part's own name as its kind and its supplier, so that no
// two cards disagree.
fn described_cards(jobs: [Job]) -> List<Card> {
  plain_cards(jobs).map(card => {
    about = sim.one_of(["", card.part])
    Card { ..card, kind: about, supplier: about }
  })
}

fn results<Row: Shown>(rows: [Row]) -> Text {
  history = history_of(rows)
  (listings.lives_csv(history) + report.report(history, 10, 2)).lower_ascii()
}

test "the case of the names changes no result" (jobs: List<Job>) {
  rows = described_cards(jobs).map(card => "{card}")
  expect results(rows) == results(rows.map(row => row.lower_ascii()))
}

test "the order of the days in the file changes no result" (jobs: List<Job>) {
  cards = described_cards(jobs)
  expect results(cards) == results(cards.sorted_by(card => card.date))
}

test "a part that nobody describes is of the kind of the first slot that held it" (
  jobs: List<Job>,
) {
  history = history_of(plain_cards(jobs))
  for name, part in history.parts {
    first = history.lives.first_where(life => life.part == name) else continue
    expect part.kind == first.spells[0].tracked.slot.name
  }
}
