// What `check` says about the repairs and removals that it infers from, or sets aside.
import sim
import time
import ./cards { Card, Deck, Job, removals }
import ./helpers { all_spells_of, history_of }
import ./listings
import ./records { Note, Reason }
import ./spells { Spell }

fn checked(rows: [Str]) -> List<Text> {
  listings.notes(history_of(rows)).lines().map(line => "{line}")
}

const fit_a = "2025-01-01,fit,P1,battery,A,,1000"
const remove_a = "2025-06-01,remove,P1,battery,A,,2000"
const repair_in_p1 = "2025-06-01,repair,P1,battery,A,,2000"
const bench_a = "2025-06-05,repair,,,A"

const taken_as_failed = "A was repaired, so it's taken to have failed in P1 battery."

const not_counted =
  "A left P1 battery for another reason, so this repair isn't counted as a failure."

test "complete records that agree get no notes" {
  expect checked([
    fit_a,
    "2025-03-01,repair,P1,battery,A,,1400,precaution",
    "2025-04-01,meter,P1,,,,1600,,,0",
    "2025-06-01,remove,P1,battery,A,,400,failed",
    bench_a,
    "2025-07-01,fit,P1,battery,A",
    "2025-08-01,reading,P1,,,,700",
  ]) == ["7 records, 0 notes."]
}

test "a repair that turns a recorded or an inferred removal into a failure gets a note" {
  expect checked([
    fit_a,
    remove_a,
    bench_a,
    "2025-06-05,fit,P1,battery,B,,2000",
    "2025-09-01,fit,P1,battery,C,,2500",
    "2025-09-03,repair,,,B",
  ])
    == [
      "line 4: {taken_as_failed}",
      "line 6: B must have left P1 battery by 2025-09-01, since C is there.",
      "line 7: B was repaired, so it's taken to have failed in P1 battery.",
      "6 records, 3 notes.",
    ]

  expect checked([fit_a, remove_a, repair_in_p1, bench_a])
    == ["line 4: {taken_as_failed}", "4 records, 1 note."]
}

test "the repair of a part that left for another reason gets a note" {
  expect checked([fit_a, "{remove_a},{each("precaution", "working")}", each(bench_a, repair_in_p1)])
    == ["line 4: {not_counted}", "3 records, 1 note."]
}

test "a repair that's written up after a move names the slot that the part left" {
  move = "2025-06-01,fit,P2,battery,A,,0"
  expect checked([fit_a, "{remove_a},working", move, repair_in_p1])
    == ["line 5: {not_counted}", "4 records, 1 note."]
  expect checked([fit_a, remove_a, move, repair_in_p1]) == [
    "line 4: A had failed, so it must have been repaired.",
    "line 5: {taken_as_failed}",
    "4 records, 2 notes.",
  ]
}

test "a repair's note goes by the reason in a removal that's written after it" {
  late = "2025-06-05,remove,P1,battery,A,,2000"
  expect checked([fit_a, bench_a, late]) == ["line 3: {taken_as_failed}", "3 records, 1 note."]
  expect checked([fit_a, bench_a, "{late},failed"]) == ["3 records, 0 notes."]
  expect checked([fit_a, bench_a, bench_a, "{late},precaution"])
    == ["line 3: {not_counted}", "line 4: {not_counted}", "4 records, 2 notes."]
}

test "a repair before any device has held the part gets a note" {
  expect checked(["2024-12-20,repair,,,A", fit_a]) == [
    "line 2: A hasn't been in a device yet, so this repair isn't counted as a failure.",
    "2 records, 1 note.",
  ]
}

const still_failed = "A was repaired that day, so it still counts as failed."

test "a removal whose reason is overruled by that day's repair gets a note" {
  rows: [Str] = [fit_a, repair_in_p1, "{remove_a},{each("precaution", "working")}"]
  expect history_of(rows).lives.map(life => life.fate()) == [:failed]
  expect checked(rows) == ["line 4: {still_failed}", "3 records, 1 note."]
}

test "a repair overrules no removal on a later day, nor one without a reason" {
  removal = each("2025-06-02,remove,P1,battery,A,,2000,precaution", remove_a)
  expect checked([fit_a, repair_in_p1, removal]) == ["3 records, 0 notes."]
}

test "an overruled reason gets its note if it's written late, but not again if it's repeated" {
  late = "{each("2025-06-01", "2025-06-03")},remove,P1,battery,A,,,working"
  expect checked([fit_a, repair_in_p1, "2025-06-01,fit,P1,battery,B", late])
    == ["line 5: {still_failed}", "4 records, 1 note."]

  repeat = "line 5: A had already left P1 battery, so the first reason given stands."
  expect checked([fit_a, repair_in_p1, remove_a, late])
    == [repeat, "line 5: {still_failed}", "4 records, 2 notes."]
  expect checked([fit_a, repair_in_p1, "{remove_a},working", late])
    == ["line 4: {still_failed}", repeat, "4 records, 2 notes."]
}

test "a service in a slot that doesn't hold the part gets a note, and doesn't move it" {
  service = "2025-06-01,repair,P2,battery,A,,300,{each("precaution", "working", "unknown")}"
  rows: [Str] = [fit_a, service, "2025-08-01,reading,P1,,,,2000"]
  expect history_of(rows).lives.map(life => (life.hours(), life.fate())) == [(1000, :in_use)]
  expect checked(rows) == [
    "line 3: A isn't known to be in P2 battery, and a service doesn't move it.",
    "3 records, 1 note.",
  ]
}

test "a service gets a note before the fitting and after the removal, but not on the bench" {
  service = "2025-06-01,repair,P1,battery,A,,,working"
  on_bench = "2025-06-01,repair,,,A,,,working"
  note = "A isn't known to be in P1 battery, and a service doesn't move it."
  expect checked([service, "2025-06-01,fit,P1,battery,A", service, remove_a, service, on_bench])
    == ["line 2: {note}", "line 6: {note}", "6 records, 2 notes."]
}

test "a failure that names no part is only a service, and gets a note" {
  rows = [
    "2025-01-01,fit,P1,battery,A,Acme,0",
    "2025-03-01,repair,{each("P1,,,,200,failed", "p1,,,,,FAILED")}",
    "2025-04-01,repair,P1,,,,300",
    "2025-05-01,repair,P1,,,,400,{each("precaution", "working", "unknown")}",
  ]

  expect history_of(rows).lives.map(life => (life.hours(), life.fate())) == [(400, :in_use)]
  expect checked(rows) == [
    "line 3: No part is named, so this repair of P1 isn't counted as a failure.",
    "4 records, 1 note.",
  ]
}

test "a row that says failed is refused, counted or noted, whichever of its cells are blank" {
  event = each("fit", "remove", "repair", "reading", "meter")
  about = "{each("", "P1")},{each("", "battery")},{each("", "A", "B")}"
  row = "2025-06-01,{event},{about},{each("", "Acme")},{each("", "2000")},failed"
  earlier = each("2025-06-01,reading,P1,,,,2000", "{remove_a},working")
  history = history_of([fit_a, earlier, row]) catch _ { return }
  expect history.lives.any(life => life.fate() == :failed)
    or history.notes.any(note => note.line == 4)
}

const restarted = "A was repaired without having failed, so its hours start again."

test "hours that start again with no failure get a note, and a service keeps them" {
  rows = [
    "2024-01-01,fit,P1,battery,A,Acme,0",
    "2025-01-01,remove,P1,battery,A,,5000,precaution",
    "2025-01-05,repair,,,A",
    "2025-02-01,fit,P2,battery,A,,0",
    "2024-01-01,fit,P3,battery,B,Acme,0",
    "2025-01-01,remove,P3,battery,B,,4000,precaution",
    "2025-01-05,repair,,,B,,,precaution",
    "2025-02-01,fit,P3,battery,B,,4000",
  ]

  expect history_of(rows).lives.map(life => life.hours()) == [5000, 4000, 0]
  expect checked(rows) == ["line 4: {not_counted}", "line 5: {restarted}", "8 records, 2 notes."]
}

test "the note that hours start again goes by a reason that's written after the fitting" {
  start: [Str] = [fit_a, bench_a, "2025-06-06,fit,P2,battery,A,,0"]
  late = "2025-06-07,remove,P1,battery,A,,2000"
  reading = "line 5: A had left before this date, so this reading is set aside."
  expect checked(start + ["{late},failed"]) == [reading, "4 records, 1 note."]
  expect checked(start + ["{late},working"])
    == ["line 3: {not_counted}", "line 4: {restarted}", reading, "4 records, 3 notes."]
}

const service_job = Job.repair(:precaution)

// Any jobs on part A, on days that are a day or just over a week apart. They come in several lists
// because Stet then draws many more of them.
fn cards_for(batches: [List<Job>]) -> List<Card> {
  same_day = List.filled(sim.one_of([4, 60, 120, 240]), 0)
  deck = Deck {
    jobs: [[:fit], [:fit_another], removals, [:repair(none), :bench], [service_job]],
    dates: :apart_by(same_day + [1, 8]),
    parts: ["A"],
  }

  deck.deal(batches.join([]))
}

// Some cards, with the spells in A's lives and the notes that were made of them.
data Outcome { cards: List<Card>, spells: List<Spell>, notes: List<Note> }

fn outcome_of(batches: [List<Job>]) -> Outcome {
  cards = cards_for(batches)
  history = history_of(cards)
  spells = history.lives.filter(life => life.part == "A").flat_map(life => life.spells)
  Outcome { cards, spells: spells.map(spell => spell.tracked), notes: history.notes }
}

// The lives leave out a spell from a repair to a removal that day, and this doesn't.
fn Outcome.with_all_spells(self) -> Outcome {
  Outcome { ..self, spells: all_spells_of(@cards).filter(spell => spell.part == "A") }
}

fn Outcome.says(self, tick: Size, words: Str) -> Bool {
  @notes.any(note => note.line == tick + 2 and note.text.contains(words))
}

fn Outcome.is_within_a_week(self, earlier: Size, later: Size) -> Bool {
  time.days_between(@cards[earlier].date, @cards[later].date) <= 7
}

// The position of the last spell to have ended by this tick, of those that its card names.
fn Outcome.last_ended(self, tick: Size) -> Size? {
  @spells.find_last_where(spell => {
    spell.end is some(end) and end.tick <= tick and @cards[tick].names(spell)
  })
}

// Whether a card states that this spell ended in a failure, or has a note that infers it.
fn Outcome.accounts_for(self, tick: Size, index: Size) -> Bool {
  match @cards[tick].job {
    :remove(:failed) => @last_ended(tick) == index
    :repair(none) if @spells[index].end?.tick == tick => true
    :repair(none) | :bench => @last_ended(tick) == index and @says(tick, "taken to have failed")
    else => false
  }
}

test "every failure was written down, or else has a note" (batches: List<List<Job>>) {
  outcome = outcome_of(batches)
  ticks = List.filled_by(outcome.cards.size, tick => tick)
  for index, spell in outcome.spells {
    if spell.has_failed() { expect ticks.any(tick => outcome.accounts_for(tick, index)) }
  }
}

test "a fitting, a removal or a repair that's inferred has a note on its own line" (
  batches: List<List<Job>>,
) {
  outcome = outcome_of(batches)
  for index, spell in outcome.spells {
    if spell.start == :unrecorded { expect outcome.says(spell.from, "with no fitting recorded") }
    if spell.end is some(end) {
      expect outcome.says(end.tick, "A must have left {spell.slot}") == not end.is_recorded
    }

    if not spell.follows_repair() and index > 0 and outcome.spells[index - 1].has_failed() {
      failure = outcome.spells[index - 1].end else panic("a failed spell has ended")
      expect outcome.cards[failure.tick].is_repair()
        or outcome.says(spell.from, "must have been repaired")
    }
  }
}

test "a part that's used after it failed has a repair on record, or else a note" (
  batches: List<List<Job>>,
) {
  outcome = outcome_of(batches)
  for index in 1..outcome.spells.size {
    spell = outcome.spells[index]
    if outcome.spells[index - 1].end is some(end) and end.reason == :failed {
      expect outcome.cards[end.tick..spell.from + 1].any(card => card.is_repair())
        or outcome.says(spell.from, "must have been repaired")
    }
  }
}

test "every repair has its failure, or else a note that it has none" (batches: List<List<Job>>) {
  outcome = outcome_of(batches)
  for tick, card in outcome.cards {
    if not card.is_repair() { continue }
    if outcome.last_ended(tick) is some(index) and outcome.spells[index].has_failed() { continue }

    expect outcome.says(tick, "isn't counted") and not outcome.says(tick, "taken to have failed")
  }
}

// Whether an earlier removal gave this reason for the same spell.
fn Outcome.was_given(self, reason: Reason, tick: Size) -> Bool {
  reason != :unknown and any earlier in 0..tick {
    @cards[earlier].job == :remove(reason) and @last_ended(earlier) == @last_ended(tick)
  }
}

test "every reason for a removal is in the lives, or else has a note" (batches: List<List<Job>>) {
  outcome = outcome_of(batches)
  for tick, card in outcome.cards {
    if card.job is :remove(reason) and reason != :unknown {
      index = outcome.last_ended(tick) else panic("a removal ends a spell")
      end = outcome.spells[index].end else panic("that spell has ended")
      if end.reason == reason { continue }
      expect outcome.says(tick, "the first reason given stands")
        or outcome.says(tick, "still counts as failed")

      // A note is no excuse, unless the reason that stands was written down.
      ending = outcome.cards[end.tick]
      was_repaired_there = ending.job == :repair(none) and ending.device == card.device
      expect was_repaired_there or outcome.was_given(end.reason, tick)
    }
  }
}

test "a service has a note just when its part isn't in that slot" (batches: List<List<Job>>) {
  outcome = outcome_of(batches).with_all_spells()
  for tick, card in outcome.cards {
    if card.job != service_job { continue }
    is_there = outcome.spells.any(spell => {
      has_left = spell.end is some(end) and end.tick < tick
      spell.slot.device == card.device and spell.from < tick and not has_left
    })

    expect outcome.says(tick, "isn't known to be in {card.device}") == not is_there
  }
}

test "a removal that's over a week after the part must have left gets a note" {
  displaced = "2025-02-01,fit,P1,battery,B,,1200"
  expect checked([fit_a, displaced, "2025-02-08,remove,P1,battery,A,,,failed"])
    == ["3 records, 0 notes."]
  expect checked([fit_a, displaced, "2025-02-09,remove,P1,battery,A,,1300,failed"]) == [
    "line 4: A was out of P1 battery by 2025-02-01, going by line 3, so this date is set aside.",
    "line 4: A had left before this date, so this reading is set aside.",
    "3 records, 2 notes.",
  ]
}

test "every removal ends a spell within a week of its date, or else has a note" (
  batches: List<List<Job>>,
) {
  outcome = outcome_of(batches)
  for tick, card in outcome.cards {
    if card.job is not :remove(_) { continue }
    index = outcome.last_ended(tick) else panic("a removal ends a spell")
    end = outcome.spells[index].end else panic("that spell has ended")
    expect outcome.says(tick, "date is set aside") == not outcome.is_within_a_week(end.tick, tick)
  }
}

test "another repair over a week later, with no fitting between, gets a note" {
  start: [Str] = [fit_a, "{remove_a},failed", bench_a]
  again = each("repair,,,A", "repair,P1,battery,A")
  expect checked(start + ["2025-06-12,{again}"]) == ["4 records, 0 notes."]
  expect checked(start + ["2025-06-13,{again}"]) == [
    "line 5: A hasn't been fitted since its repair on line 4, so this repair isn't counted as a failure.",
    "4 records, 1 note.",
  ]
}

test "repairs over a week apart never share a failure without a note" (batches: List<List<Job>>) {
  outcome = outcome_of(batches).with_all_spells()
  for later, card in outcome.cards {
    if not card.is_repair() { continue }
    for earlier, other in outcome.cards[..later] {
      if not other.is_repair() { continue }
      expect outcome.last_ended(earlier) != outcome.last_ended(later)
        or outcome.is_within_a_week(earlier, later)
        or outcome.says(later, "isn't counted")
    }
  }
}

test "a row notes that hours start again just if it begins a life after one that didn't fail" (
  batches: List<List<Job>>,
) {
  history = history_of(cards_for(batches))
  own = history.lives.filter(life => life.part == "A")
  var lines = List<Size>()
  for index in 1..own.size {
    if own[index - 1].fate() != :failed { lines.push(own[index].spells[0].tracked.from + 2) }
  }

  expect history.notes.filter(note => "{note.text}." == restarted).map(note => note.line) == lines
}
