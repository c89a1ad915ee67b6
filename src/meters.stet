// Turns a device's meter readings into one running total of hours, which carries on across new
// meters and can be asked about any day.
part meter_rules, proofs/meters

import time
import ./records { Hours, Logbook, MeterHours, Note, Record }

// A moment in the records. `tick` is a record's position in the logbook, which orders a day.
pub data Point { tick: Size, date: time.Date }

// How well a number of hours is known, from best to worst.
pub type Basis = read | estimated | unknown

pub fn worse(a: Basis, b: Basis) -> Basis {
  if Int(a) > Int(b) { a } else { b }
}

pub data Use { hours: Hours, basis: Basis } where hours >= 0

pub const no_use = Use { hours: 0, basis: :read }
pub const unknown_use = Use { hours: 0, basis: :unknown }

// `meter` counts the recorded replacements before this reading. `shows` is none where the meter
// wasn't read.
data Reading { at: Point, line: Size, meter: Size, shows: MeterHours? }

// The hours that a device ran from one reading to the next.
type Gap =
  | read(MeterHours)
  | restarted(MeterHours)  // A new meter, which nobody recorded, has counted this many.
  | unread

fn days_between(earlier: Reading, later: Reading) -> Int {
  time.days_between(earlier.at.date, later.at.date)
}

// The most that a device can run from the start of one day to the end of another, `days` later.
pub fn most_hours(days: Int) -> Hours { Hours(24 * (days + 1)) }

fn had_time_for(hours: Hours, earlier: Reading, later: Reading) -> Bool {
  hours <= most_hours(days_between(earlier, later))
}

fn gap_between(earlier: Reading, later: Reading) -> Gap {
  if earlier.meter != later.meter { return :read(0) }
  (some(before), some(after)) = (earlier.shows, later.shows) else {
    return if earlier.at.date == later.at.date { :read(0) } else { :unread }
  }

  if after >= before and had_time_for(after - before, earlier, later) {
    :read(after - before)
  } else if had_time_for(after, earlier, later) {
    :restarted(after)
  } else {
    :unread
  }
}

fn follows(earlier: Reading, later: Reading) -> Bool { gap_between(earlier, later) is :read(_) }

// A reading is a slip if it can't follow the last one, while the next different reading can.
fn is_slip(last: Reading, reading: Reading, next_different: Reading?) -> Bool {
  if last.shows is none or follows(last, reading) { return false }
  next = next_different else return false
  next.meter == last.meter and next.shows is not none and follows(last, next)
}

// The position just past the reading at `start` and any repeats of it.
fn end_of_repeats(readings: [Reading], start: Size) -> Size {
  first = readings[start]
  rest = readings[start..]
  count = rest.find_where(other => other.meter != first.meter or other.shows != first.shows)
  start + (count else rest.size)
}

// Leaves out the slips, and notes each reading that doesn't follow from the one before.
fn without_slips(device: Str, readings: [Reading], edit notes: List<Note>) -> List<Reading> {
  proved require are_in_order(readings)
  claim drops_only_slips(readings, result)

  var kept = List<Reading>(), next_different = 0
  for position, reading in readings {
    invariant are_in_order(kept)
    invariant if position > 0 {
      kept.last() is some(last)
        and last.meter == readings[position - 1].meter
        and (last == readings[position - 1] or not kept.has(readings[position - 1]))
    }

    invariant position <= next_different <= readings.size
    invariant every i in position..next_different { readings[i].meter == readings[position].meter }

    if position == next_different { next_different = end_of_repeats(readings, position) }
    if kept.last() is some(last)
        and (last.shows, reading.shows) is (some(before), some(after))
        and not follows(last, reading) {
      is_dropped = is_slip(last, reading, readings.get(next_different))
      verdict = if is_dropped {
        "The next reading fits the earlier one, so this one is ignored"
      } else if gap_between(last, reading) is :restarted(_) {
        "It's taken to be a new meter, which started at 0"
      } else {
        "The hours between the two count as unread"
      }

      change = if after < before { "went back" } else { "ran faster than the clock" }
      notes.push(Note {
        line: reading.line,
        text: "{device}'s meter {change}, from {records.exact(before)} on line {last.line}"
          + " to {records.exact(after)}. {verdict}",
      })

      if is_dropped { continue }
    }

    kept.push(reading)
  }

  kept
}

// Notes each meter that was replaced unread, unless it had been read or put in that day. Days
// before a device's first record aren't counted, so that record never needs a note.
fn note_unread_meters(device: Str, readings: [Reading], edit notes: List<Note>) {
  for i in 1..readings.size - 1 {
    last = readings[i - 1]
    reading = readings[i]
    is_replaced = readings[i + 1].meter != reading.meter
    was_read_that_day = last.shows is not none and last.at.date == reading.at.date
    if is_replaced and reading.shows is none and not was_read_that_day {
      text = "{device}'s old meter wasn't read, so its last days count as unread"
      notes.push(Note { line: reading.line, text })
    }
  }
}

// Hours that are spread evenly over some days.
data Pace { hours: MeterHours, days: Int } where days > 0

// A device's usual use, over all the days for which its meter says.
fn usual_pace(readings: [Reading]) -> Pace? {
  claim if result is some(pace) { pace.hours.units <= 2400 * pace.days }

  var hours: MeterHours = 0, days = 0
  for i in 1..readings.size {
    if gap_between(readings[i - 1], readings[i]) is :read(ran) | :restarted(ran) {
      hours += ran
      days += days_between(readings[i - 1], readings[i])
    }
  }

  if days <= 0 { return none }

  // Readings late on one day and early on the one before would suggest more than 24 hours a day.
  Pace { hours: min(hours, Hours(24 * days)), days }
}

fn Pace.hours_in(self, days: Size) -> MeterHours {
  claim result.units == @hours.units * days / @days

  @hours.mul_div(days, @days, :down) else panic("a pace is limited by the clock")
}

// The running total at a reading. `guesses` counts the gaps so far that weren't simply read.
data Mark { at: Point, total: Hours, guesses: Size }

fn running_totals(readings: [Reading], pace: Pace?) -> List<Mark> {
  claim result.size == readings.size
  claim every i, reading in readings { result[i].at == reading.at }

  // The total never goes down, whatever the meters show.
  claim every i in 0..result.size {
    every j in i..result.size { result[i].total <= result[j].total }
  }

  // A recorded replacement neither takes hours away nor adds any.
  claim every i in 1..readings.size {
    if readings[i].meter != readings[i - 1].meter { result[i].total == result[i - 1].total }
  }

  // On one meter, the total rises by just what the meter did, if the days had room for that.
  claim every i in 1..readings.size {
    if readings[i].meter == readings[i - 1].meter
        and readings[i - 1].shows is some(before)
        and readings[i].shows is some(after)
        and 0
          <= after.units - before.units
          <= 2400 * (readings[i].at.date.day_number() - readings[i - 1].at.date.day_number() + 1) {
      result[i].total - result[i - 1].total == after - before
    }
  }

  // A meter that went back is a new one, whose hours are added if the days had room for them.
  claim every i in 1..readings.size {
    if clash(readings[i - 1], readings[i])
        and readings[i].shows is some(after)
        and could_run(after.units, readings[i - 1].at.date, readings[i].at.date) {
      result[i].total - result[i - 1].total == after
    }
  }

  var marks = List<Mark>()
  for i, reading in readings {
    var mark = Mark { at: reading.at, total: 0, guesses: 0 }
    if i > 0 {
      gap = gap_between(readings[i - 1], reading)
      ran: MeterHours = match gap {
        :read(hours) | :restarted(hours) => hours
        :unread => pace?.hours_in(days_between(readings[i - 1], reading)) else 0
      }

      mark.total = marks[i - 1].total + ran
      mark.guesses = marks[i - 1].guesses + if gap is :read(_) { 0 } else { 1 }
    }

    marks.push(mark)
  }

  marks
}

// One device's hours, from its first record on. Without a pace, nothing can be estimated.
pub type Odometer { marks: List<Mark>, pace: Pace? } where marks.size > 0
  claim if @pace is some(pace) { pace.hours.units <= 2400 * pace.days }
  claim every j in 0..@marks.size {
    every i in 0..j {
      @marks[i].at.tick <= @marks[j].at.tick and @marks[i].total <= @marks[j].total
    }
  }

pub fn Odometer.last_point(self) -> Point {
  claim @total_at(result.tick, result.date) == @final_total()

  @marks[@marks.size - 1].at
}

// Where a point falls among the marks. It's exact if there's a mark on the same day.
data Position { total: Hours, guesses: Size, is_exact: Bool }

// After the device's last record, the total goes on at its usual pace.
fn Odometer.position(self, point: Point) -> Position {
  claim result.total.units == @total_at(point.tick, point.date)

  passed = @marks.partition_point(mark => mark.at.tick <= point.tick)
  before = @marks.get(passed - 1) else panic("a device is asked about only after its first record")
  days = time.days_between(before.at.date, point.date)
  if days == 0 {
    return Position { total: before.total, guesses: before.guesses, is_exact: true }
  }

  after = @marks.get(passed) else {
    estimate = @pace?.hours_in(days) else 0
    return Position { total: before.total + estimate, guesses: before.guesses, is_exact: false }
  }

  all_days = time.days_between(before.at.date, after.at.date)
  share = Pace { hours: after.total - before.total, days: all_days }.hours_in(days)
  Position { total: before.total + share, guesses: after.guesses, is_exact: days == all_days }
}

pub fn Odometer.use_between(self, from: Point, to: Point) -> Use {
  // So parts that follow each other in a slot share all of its hours, and none twice.
  claim result.hours.units == @total_at(to.tick, to.date) - @total_at(from.tick, from.date)
  claim result.basis == :unknown or (@can_tell(from.date) and @can_tell(to.date))

  start = @position(from)
  end = @position(to)
  is_read = start.is_exact and end.is_exact and start.guesses == end.guesses
  Use {
    hours: end.total - start.total,
    basis: if is_read { :read } else if @pace is not none { :estimated } else { :unknown },
  }
}

// What the device usually runs in this many days.
pub fn Odometer.estimate(self, days: Size) -> Use {
  claim @estimates(days, result)
  claim result.hours.units <= 2400 * days

  pace = @pace else return unknown_use
  Use { hours: pace.hours_in(days), basis: :estimated }
}

// A device's readings begin at its first record and end at its last, read or not.
fn readings_by_device(book: Logbook) -> Map<Text, List<Reading>> {
  claim every device, readings in result {
    are_readings_of(book.records, device, book.records.size, readings)
  }

  // A record that says nothing of the meter can only be the first or the last.
  claim every _, readings in result {
    every i in 1..readings.size - 1 { is_about_meter(book.records, readings[i]) }
  }

  claim every tick, record in book.records {
    if record.device is some(device) {
      result.get(device) is some(readings)
        and readings[0].at.tick <= tick <= readings[readings.size - 1].at.tick
    }
  }

  var by_device = Map<Text, List<Reading>>()
  var unread_ends = Map<Text, Reading?>()
  for tick, record in book.records {
    invariant every name, readings in by_device {
      are_readings_of(book.records, name, tick, readings)
    }

    invariant every name, end in unread_ends {
      if end is some(last) {
        last.at.tick < tick and can_close(book.records, name, by_device, last)
      }
    }

    invariant every _, readings in by_device {
      every i in 1..readings.size { is_about_meter(book.records, readings[i]) }
    }

    invariant every name: Text {
      changes_before(book.records, name, tick) == (by_device.get(name)?.last()?.meter else 0)
    }

    invariant every earlier in 0..tick {
      if book.records[earlier].device is some(name) {
        by_device.get(name) is some(readings)
          and spans(readings, unread_ends.get(name) else none, earlier)
      }
    }

    device = record.device else continue
    edit readings = by_device.get_or_insert(device, [])
    meter = readings.last()?.meter else 0
    at = Point { tick, date: record.date }
    reading = Reading { at, line: record.line, meter, shows: record.hours }
    if record.event is :new_meter(shows) {
      readings.extend([reading, Reading { ..reading, meter: meter + 1, shows }])
    } else if record.hours is not none or readings.is_empty() {
      readings.push(reading)
    } else {
      unread_ends[device] = reading
      continue
    }

    unread_ends[device] = none
  }

  for device, end in unread_ends {
    invariant every name, readings in by_device {
      are_readings_of(book.records, name, book.records.size, readings)
    }

    invariant every name, readings in by_device {
      every i in 1..readings.size {
        is_about_meter(book.records, readings[i])
          or (i == readings.size - 1 and not _rest.has(name))
      }
    }

    invariant every name, waiting in unread_ends {
      if _rest.has(name) and waiting is some(last) {
        can_close(book.records, name, by_device, last)
      }
    }

    invariant every tick, record in book.records {
      if record.device is some(name) {
        waiting: Reading? = if _rest.has(name) { unread_ends.get(name) else none } else { none }
        by_device.get(name) is some(readings) and spans(readings, waiting, tick)
      }
    }

    if end is some(reading) { by_device[device].push(reading) }
  }

  by_device
}

pub fn odometers(book: Logbook, edit notes: List<Note>) -> Map<Text, Odometer> {
  proved require records.are_by_date(book.records)
  claim every record in book.records {
    if record.device is some(device) { result.has(device) }
  }

  claim every device, odometer in result { never_goes_back(book.records, device, odometer) }
  claim every device, odometer in result { follows_the_meters(book.records, device, odometer) }
  claim every device, odometer in result { goes_on_at_pace(book.records, device, odometer) }

  // Each mark is at a record of its own device.
  claim every device, odometer in result {
    odometer.is_dated_by(book.records)
      and every mark in odometer.marks { book.records.get(mark.at.tick)?.device == device }
  }

  // The count starts at the device's first record, so follows_the_meters has somewhere to begin.
  claim every device, odometer in result {
    if book.records.find_where(record => record.device == device) is some(first) {
      odometer.accepts(first)
    }
  }

  var by_device = Map<Text, Odometer>()
  for device, all_readings in readings_by_device(book) {
    note_unread_meters(device, all_readings, edit notes)
    readings = without_slips(device, all_readings, edit notes)
    pace = usual_pace(readings)
    odometer = Odometer { marks: running_totals(readings, pace), pace }
    prove readings.has(all_readings[0])
    prove readings.has(all_readings[all_readings.size - 1])
    proof totals_go_on(book.records, device, odometer)
    proof totals_only_rise(book.records, device, odometer)
    proof totals_follow_meters(book.records, device, all_readings, readings, odometer)
    by_device[device] = odometer
  }

  by_device
}
