// Random rows for the generated tests. A test takes some Jobs as a parameter, and its own Deck
// deals a Card for each, which is one row.
import sim { one_of }
import time
import ./helpers { date_of }
import ./records { Reason }
import ./spells { Spell }

pub type Job =
  | fit
  | fit_another  // It fits a part that no other job names, in place of the card's.
  | remove(Reason)
  | repair(Reason?)  // It names a slot. With a reason other than `failed`, it's a service.
  | bench
  | unnamed_failure
  | reading
  | new_meter

pub const removals: List<Job> = Reason.all.map(reason => Job.remove(reason))

// What a job card says, whether or not it could be true.
pub data Card {
  date: time.Date,
  job: Job,
  device: Text,
  slot: Text,
  part: Text,
  supplier: Text = "",
  hours: Int?,
  earlier_use: Text = "",
  kind: Text = "",
}

// The row leaves out the cells that its job has no use for.
pub Card is Shown {
  fn text(self) -> Text {
    hours = @hours.map(shows => "{shows}") else ""
    about = "{@device},{@slot},{@part},{@supplier},{hours}"
    cells = match @job {
      :fit => "fit,{about},,{@earlier_use},,{@kind}"
      :fit_another => "fit,{@device},{@slot},another,,{hours}"
      :remove(reason) => "remove,{about},{reason.name},,,{@kind}"
      :repair(reason) => "repair,{about},{reason?.name else ""},,,{@kind}"
      :bench => "repair,,,{@part}"
      :unnamed_failure => "repair,{@device},,,,,failed"
      :reading => "reading,{@device},,,,{hours}"
      :new_meter => "meter,{@device},,,,{hours}"
    }

    "{@date},{cells}"
  }
}

pub fn Card.is_repair(self) -> Bool { @job is :repair(none | some(:failed)) | :bench }

// Whether a removal or a repair names this spell's part, and its device if it gives one.
pub fn Card.names(self, spell: Spell) -> Bool {
  spell.part == @part and (@job == :bench or spell.slot.device == @device)
}

pub type Dates =
  | any_of(List<Int>)    // Each card is this many days after 2026-01-01, so they're in no order.
  | apart_by(List<Int>)  // Each card is this many days after the one before.

// Which cards give a reading, and the most that it can be.
pub type Readings = no_cards | half_of_cards(Int) | all_cards(Int)

// What a test's cards are chosen from. The fewer the choices, the more often its rows meet.
pub data Deck {
  jobs: List<List<Job>>,  // Jobs of one sort share a list, so as not to crowd out the others.
  dates: Dates,
  devices: List<Text> = ["P1", "P2"],
  slots: List<Text> = ["battery"],
  parts: List<Text> = ["A", "B"],
  readings: Readings = :no_cards,
}

// Half of the choices repeat the last card's, so that rows meet more often than by chance.
fn or_last<T: Copy>(choice: T, last: T?) -> T {
  if last is some(repeated) and Sim.below(2) == 0 { repeated } else { choice }
}

fn Dates.next(self, last: time.Date?) -> time.Date {
  start = date_of("2026-01-01")
  date = match self {
    :any_of(days) => start.plus_days(one_of(days))
    :apart_by(days) => (last else start).plus_days(one_of(days))
  }

  or_last(date else panic("that's far from the year 9999"), last)
}

fn Readings.next(self, scale: Int, last: Int?) -> Int? {
  match self {
    :no_cards => none
    :half_of_cards(_) if Sim.below(2) == 0 => none
    :half_of_cards(most) | :all_cards(most) => or_last(Sim.below(min(most, scale) + 1), last)
  }
}

// A job that the deck doesn't have is swapped for one that it does.
pub fn Deck.deal(self, jobs: [Job]) -> List<Card> {
  scale = one_of([3, 12, 40, 255, 65_535])  // Only small readings often agree with each other.
  var cards = List<Card>()
  for job in jobs {
    last = cards.last()
    is_in_deck = @jobs.any(sort => sort.has(job))
    (device, slot, part) = or_last(
      (one_of(@devices), one_of(@slots), one_of(@parts)),
      last.map(card => (card.device, card.slot, card.part)),
    )

    cards.push(Card {
      date: @dates.next(last?.date),
      job: if is_in_deck { job } else { or_last(one_of(one_of(@jobs)), last?.job) },
      device,
      slot,
      part,
      hours: @readings.next(scale, last?.hours),
    })
  }

  trace(cards.map(card => "{card}"))  // So that a failing test shows its rows.
  cards
}
