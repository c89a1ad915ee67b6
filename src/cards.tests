// Random rows for the generated tests. A test takes some Draws as a parameter, and its own Deck
// turns them into Cards, each of which is one row.
import time
import ./helpers { date_of }
import ./records { Reason }
import ./stays { Stay }

pub type Job =
  | fit
  | remove(Reason)
  | repair(Reason?)  // It names a slot. With a reason other than `failed`, it's a service.
  | bench
  | unnamed_failure
  | reading
  | new_meter

pub const removals: List<Job> = Reason.all.map(reason => Job.remove(reason))

// What a job card says, whether or not it could be true.
pub data Card {
  date: time.Date,
  job: Job,
  device: Text,
  slot: Text,
  part: Text,
  supplier: Text = "",
  hours: Int?,
}

// The row leaves out the cells that its job has no use for.
pub Card is Shown {
  fn text(self) -> Text {
    hours = @hours.map(shows => "{shows}") else ""
    about = "{@device},{@slot},{@part},{@supplier},{hours}"
    cells = match @job {
      :fit => "fit,{about}"
      :remove(reason) => "remove,{about},{reason.name}"
      :repair(reason) => "repair,{about},{reason?.name else ""}"
      :bench => "repair,,,{@part}"
      :unnamed_failure => "repair,{@device},,,,,failed"
      :reading => "reading,{@device},,,,{hours}"
      :new_meter => "meter,{@device},,,,{hours}"
    }

    "{@date},{cells}"
  }
}

// Whether a removal or a repair names this stay's part, and its device if it gives one.
pub fn Card.names(self, stay: Stay) -> Bool {
  stay.part == @part and (@job == :bench or stay.slot.device == @device)
}

pub type Dates =
  | any_of(List<Int>)    // Each card is this many days after 2026-01-01, so they're in no order.
  | apart_by(List<Int>)  // Each card is this many days after the one before.

// Which cards give a reading, and the most that it can be.
pub type Readings = no_cards | some_cards(u16) | all_cards(u16)

// What a test's cards are chosen from. The fewer the choices, the more often its rows meet.
pub data Deck {
  jobs: List<List<Job>>,  // Jobs of one sort share a list, so as not to crowd out the others.
  dates: Dates,
  devices: List<Text> = ["P1", "P2"],
  slots: List<Text> = ["battery"],
  parts: List<Text> = ["A", "B"],
  readings: Readings = :no_cards,
}

// The size of each list in a deck divides 420, so no choice is favored.
pub type Pick = Int where 0 <= it < 420

fn pick<T: Copy>(choices: [T], drawn: Pick) -> T { choices[drawn % choices.size] }

// The job isn't just a Pick, since Stet draws much shorter lists of values that hold no variant.
pub data Draw {
  days: Pick,
  job: Job,
  other_job: (Pick, Pick),  // For a deck that doesn't have that job.
  device: Pick,
  slot: Pick,
  part: Pick,
  hours: u16,
  is_unread: Bool,
}

fn Readings.of(self, draw: Draw) -> Int? {
  match self {
    :no_cards => none
    :some_cards(_) if draw.is_unread => none
    :some_cards(most) | :all_cards(most) => Int(draw.hours) % (Int(most) + 1)
  }
}

fn Deck.job_for(self, draw: Draw) -> Job {
  if @jobs.any(list => list.has(draw.job)) { return draw.job }
  pick(pick(@jobs, draw.other_job.0), draw.other_job.1)
}

pub fn Deck.deal(self, draws: [Draw]) -> List<Card> {
  var cards = List<Card>(), days = 0
  for draw in draws {
    days = match @dates {
      :any_of(choices) => pick(choices, draw.days)
      :apart_by(choices) => days + pick(choices, draw.days)
    }

    cards.push(Card {
      date: date_of("2026-01-01").plus_days(days) else panic("that's far from the year 9999"),
      job: @job_for(draw),
      device: pick(@devices, draw.device),
      slot: pick(@slots, draw.slot),
      part: pick(@parts, draw.part),
      hours: @readings.of(draw),
    })
  }

  cards
}
