// Runs a small made-up workshop, whose true history is known, and checks what's rebuilt from its
// records. With three devices and four parts, actions often collide.
import sim
import time
import ./cards { Card, Deck, Job, removals }
import ./helpers { history_of }
import ./lives { Fate, History }
import ./records { Hours, Reason }
import ./report
import ./wear

type Device = Int where 0 <= it <= 2
type PartNumber = Int where 0 <= it <= 3
type Days = Int where 1 <= it <= 12
type Daily = Int where 0 <= it <= 24

type Action =
  | run(Days, [Daily; 3])
  | fit(PartNumber, Device)  // Nobody writes down the removals that this takes.
  | remove(Device, Reason)
  | repair(Device)
  | service(Device)
  | new_meter(Device, u16)

data TrueLife { part: PartNumber, hours: Int, fate: Fate }

type Workshop {
  date: time.Date = time.Date { year: 2020, month: 1, day: 1 },
  meters: [Int; 3] = [0, 700, 90_000],
  holds: [PartNumber?; 3] = [none, none, none],
  lives: List<TrueLife> = [],
  rows: List<Text> = [],
}

fn Workshop.life(self, part: PartNumber) -> edit TrueLife {
  @lives.last_where(life => life.part == part) else panic("the part has been fitted")
}

fn Workshop.take_out(edit self, device: Device, fate: Fate) {
  part = @holds[device] else return
  @life(part).fate = fate
  @holds[device] = none
}

fn Workshop.run(edit self, days: Days, daily: [Daily; 3]) {
  @date = @date.plus_days(days) else panic("that's far from the year 9999")
  for device in 0..3 {
    @meters[device] += days * daily[device]
    @rows.push("{@date},reading,P{device},,,,{@meters[device]}")
    if @holds[device] is some(part) { @life(part).hours += days * daily[device] }
  }
}

fn Workshop.fit(edit self, part: PartNumber, device: Device) {
  for other in 0..3 {
    if other == device or @holds[other] == part { @take_out(other, :unexplained) }
  }

  if @lives.last_where(life => life.part == part)?.fate is none | some(:failed) {
    @lives.push(TrueLife { part, hours: 0, fate: :in_use })
  }

  @life(part).fate = :in_use
  @holds[device] = part
  @rows.push("{@date},fit,P{device},battery,B{part}")
}

table fate_of(reason: Reason) -> Fate {
  :failed     => :failed
  :precaution => :precaution
  :working    => :working
  :unknown    => :unexplained
}

fn Workshop.act(edit self, action: Action) {
  match action {
    :run(days, daily) => @run(days, daily)
    :fit(part, device) => @fit(part, device)
    :remove(device, reason) => if @holds[device] is some(part) {
      @take_out(device, fate_of(reason))
      @rows.push("{@date},remove,P{device},battery,B{part},,,{reason.name}")
    }
    :repair(device) => if @holds[device] is some(part) {
      @life(part).fate = :failed
      @lives.push(TrueLife { part, hours: 0, fate: :in_use })
      @rows.push("{@date},repair,P{device},battery,B{part}")
      @run(1, [1, 1, 1])  // It goes back to work.
    }
    :service(device) => if @holds[device] is some(part) {
      @rows.push("{@date},repair,P{device},battery,B{part},,,precaution")
    }
    :new_meter(device, shows) => {
      @rows.push("{@date},meter,P{device},,,,{@meters[device]},,,{shows}")
      @meters[device] = shows
    }
  }
}

test "the rebuilt lives are the true ones" (actions: List<Action>) {
  var workshop = Workshop {}
  workshop.run(1, [0, 0, 0])
  for action in actions { workshop.act(action) }
  history = history_of(workshop.rows)
  expect history.lives.map(life => (life.part, life.hours(), life.fate()))
    == workshop.lives.map(life => ("B{life.part}", Hours(life.hours), life.fate))
}

// Writes down the removals and the repair that a fitting would otherwise leave to be inferred.
fn Workshop.prepare_to_fit(edit self, part: PartNumber, device: Device) {
  for other in 0..3 {
    if other == device or @holds[other] == part { @act(:remove(other, :working)) }
  }

  if @lives.last_where(life => life.part == part)?.fate == :failed {
    @rows.push("{@date},repair,,,B{part}")
  }
}

test "a workshop that writes everything down gets no notes" (actions: List<Action>) {
  var workshop = Workshop {}
  workshop.run(1, [0, 0, 0])
  for action in actions {
    if action is :fit(part, device) { workshop.prepare_to_fit(part, device) }
    workshop.act(action)
  }

  expect history_of(workshop.rows).notes.is_empty()
}

// Any row at all in one month, whether or not it could be true.
const deck = Deck {
  jobs: [[:fit], removals, [:repair(none)], [:bench], [:new_meter]],
  dates: :any_of(List.filled_by(28, days => days)),
  devices: ["P0", "P1", "P2"],
  parts: ["A", "B", "C", "D"],
  readings: :half_of_cards(65_535),
}

test "contradictory records still give a report, and never invent a failure" (jobs: List<Job>) {
  cards = deck.deal(jobs)
  history = history_of(cards)
  expect not report.report(history, 10, 2).is_empty()
  for part in deck.parts {
    own = history.lives.filter(life => life.part == part)
    breakdowns =
      cards.count(card => card.part == part and (card.job == :remove(:failed) or card.is_repair()))

    expect own.count(life => life.fate() == :failed) <= breakdowns
    expect own.count(life => life.fate() == :in_use) <= 1
  }
}

test "the report counts just the inferred removals that check lists" (jobs: List<Job>) {
  // With only two days, repairs and removals often fall on the same one.
  history = history_of(Deck { ..deck, dates: :any_of([0, 1]) }.deal(jobs))
  (_, rest) = report.report(history, 10, 2).cut_text(", including ")
  counted = rest?.cut(' ').0.to_int() else 0
  expect counted == history.notes.count(note => note.text.contains("must have left"))
}

test "in steady use, a part has hours for all of its days, however few were recorded" (
  paces: [Daily; 3],
  jobs: List<Job>,
) {
  // Each device keeps one meter, which gains the same hours every day.
  daily = Map.of_pairs(List.filled_by(3, i => (deck.devices[i], paces[i])))
  var cards = deck.deal(jobs).filter(card => card.job != :new_meter).map(card => {
    Card { ..card, hours: card.hours.map(_ => card.date.day * daily[card.device]) }
  })

  history = history_of(cards)

  // A late removal's reading gives no pace.
  for note in history.notes {
    if note.text.ends_with("this reading is set aside") { cards[note.line - 2].hours = none }
  }

  for spell in history.lives.flat_map(life => life.spells) {
    device = spell.tracked.slot.device
    own = cards.filter(card => card.job != :bench and card.device == device)
    if spell.use.basis == :unknown {
      days_read = own.filter(card => card.hours is not none).map(card => card.date.day)
      expect spell.tracked.start == :unrecorded or days_read.min() == days_read.max()
    } else {
      last = own.max_by(card => card.date) else panic("a spell begins at a record of its device")
      days = (spell.to else last.date).day - spell.from.day
      expect spell.use.hours == Hours(days * daily[device])
    }
  }
}

// Gives a fitting any kind of earlier use, or none.
fn with_label(card: Card) -> Card {
  hours = Sim.below(sim.one_of([4, 256, 65_536]))
  date = "2025-12-{(1 + Sim.below(28)).zero_pad(2)}"
  Card { ..card, earlier_use: sim.one_of(["", "{hours}", date, "unknown"]) }
}

test "earlier use changes no device's hours or flag, and no repaired life" (jobs: List<Job>) {
  cards = deck.deal(jobs)
  plain = history_of(cards).lives
  labeled = history_of(cards.map(card => with_label(card)))
  expect labeled.lives.map(life => life.spells) == plain.map(life => life.spells)
  expect wear.flag_devices(labeled.lives, 2) == wear.flag_devices(plain, 2)
  expect labeled.lives.filter(life => life.is_repaired) == plain.filter(life => life.is_repaired)
  expect not report.report(labeled, 10, 2).is_empty()
}

fn without_due_lists(text: Str) -> List<Text> {
  text.split_text("\n\n")
    .filter(section => not section.starts_with("Due for") and not section.starts_with("No record"))
    .map(section => "{section}")
}

test "a date changes nothing in a report but the parts that are due, or may be" (
  jobs: List<Job>,
  days: u16,
) {
  history = history_of(deck.deal(jobs).map(card => with_label(card)))
  until = history.last_date?.plus_days(days)
  expect without_due_lists(report.report(history, 10, 2, until))
    == without_due_lists(report.report(history, 10, 2))
}
