// What the records mean for a device's hours, in the terms that meters.stet's claims use.
part of meters

spec fn changes_meter(record: Record, device: Str) -> Bool {
  record.device == device and record.event is :new_meter(_)
}

// How many times the device's meter was replaced before this tick.
spec fn changes_before(log: [Record], device: Str, tick: Int) -> Int {
  claim result >= 0

  record = log.get(tick - 1) else return 0
  changes_before(log, device, tick - 1) + if changes_meter(record, device) { 1 } else { 0 }
}

// A reading is what a record of the device says about the meter that it found, or about a new one.
spec fn is_on_record(log: [Record], device: Str, reading: Reading) -> Bool {
  record = log.get(reading.at.tick) else return false
  found = changes_before(log, device, reading.at.tick)
  record.device == device
    and record.date == reading.at.date
    and if reading.meter == found {
      reading.shows == record.hours
    } else {
      reading.meter == found + 1 and record.event is :new_meter(shows) and reading.shows == shows
    }
}

// At a change of meter, the old one's reading comes first.
spec fn comes_before(a: Reading, b: Reading) -> Bool {
  a.at.tick < b.at.tick or (a.at.tick == b.at.tick and a.meter < b.meter)
}

spec fn are_in_order(readings: [Reading]) -> Bool {
  every j in 0..readings.size {
    every i in 0..j { comes_before(readings[i], readings[j]) }
  }
}

spec fn has_reading(readings: [Reading], tick: Int, meter: Int) -> Bool {
  any reading in readings { reading.at.tick == tick and reading.meter == meter }
}

// Whether the readings have all that this record says of the device's meters.
spec fn has_record(log: [Record], device: Str, tick: Int, readings: [Reading]) -> Bool {
  record = log.get(tick) else return true
  found = changes_before(log, device, tick)
  if changes_meter(record, device) {
    has_reading(readings, tick, found) and has_reading(readings, tick, found + 1)
  } else if record.device == device and record.hours is not none {
    has_reading(readings, tick, found)
  } else {
    true
  }
}

// The readings are just those that the device's records before `end` give, once and in order.
spec fn are_readings_of(log: [Record], device: Str, end: Int, readings: [Reading]) -> Bool {
  readings.size > 0
    and are_in_order(readings)
    and (every reading in readings { reading.at.tick < end and is_on_record(log, device, reading) })
    and every tick in 0..end { has_record(log, device, tick, readings) }
}

// A meter can run for 24 hours on each day, counting both ends. Hours are in hundredths here.
spec fn could_run(units: Int, from: time.Date, to: time.Date) -> Bool {
  0 <= units <= 2400 * (to.day_number() - from.day_number() + 1)
}

// Two readings of one meter that can't both be right.
spec fn clash(earlier: Reading, later: Reading) -> Bool {
  earlier.meter == later.meter
    and earlier.shows is some(before)
    and later.shows is some(after)
    and not could_run(after.units - before.units, earlier.at.date, later.at.date)
}

// A meter's first and last readings are always kept, so a replacement is never taken for a slip. So
// is a reading that agrees with the one before, if that was kept.
spec fn drops_only_slips(readings: [Reading], kept: [Reading]) -> Bool {
  are_in_order(kept)
    and (every reading in kept { readings.has(reading) })
    and every i, reading in readings {
      kept.has(reading)
        or (0 < i < readings.size - 1
          and readings[i - 1].meter == reading.meter
          and readings[i + 1].meter == reading.meter
          and (clash(readings[i - 1], reading) or not kept.has(readings[i - 1])))
    }
}

// The running total, in hundredths of an hour, at a tick on a date. It's that of the last mark so
// far, plus an even share of the hours to the next mark for each day since. With no next mark,
// those days go at the device's pace.
pub spec fn Odometer.total_at(self, tick: Int, date: time.Date) -> Int {
  index = @marks.find_last_where(mark => mark.at.tick <= tick) else return 0
  before = @marks[index]
  days = date.day_number() - before.at.date.day_number()
  after = @marks.get(index + 1) else return before.total.units + @at_pace(days)
  all_days = after.at.date.day_number() - before.at.date.day_number()
  before.total.units + share_of(after.total.units - before.total.units, days, all_days)
}

spec fn share_of(units: Int, days: Int, all_days: Int) -> Int {
  if days == 0 or all_days == 0 { 0 } else { units * days / all_days }
}

pub spec fn Odometer.has_pace(self) -> Bool { @pace is not none }

pub spec fn Odometer.at_pace(self, days: Int) -> Int {
  pace = @pace else return 0
  share_of(pace.hours.units, days, pace.days)
}

// Whether these days are enough for this many hundredths of an hour, at the exact pace.
pub spec fn Odometer.would_run(self, units: Int, days: Int) -> Bool {
  @pace is some(pace) and units * pace.days <= pace.hours.units * days
}

// Whether this use is that many days at the device's pace, or is unknown for want of a pace.
pub spec fn Odometer.estimates(self, days: Int, use: Use) -> Bool {
  use.hours.units == @at_pace(days)
    and if @pace is none { use.basis == :unknown } else { use.basis == :estimated }
}

pub spec fn Odometer.total_by(self, log: [Record], tick: Int) -> Int {
  record = log.get(tick) else return 0
  @total_at(tick, record.date)
}

pub spec fn Odometer.final_total(self) -> Int { @marks[@marks.size - 1].total.units }

// Without a pace, the total is known only on a day that has a mark.
pub spec fn Odometer.can_tell(self, date: time.Date) -> Bool {
  @pace is not none or any mark in @marks { mark.at.date == date }
}

// From the device's first record on, its total never goes down.
pub spec fn never_goes_back(log: [Record], device: Str, odometer: Odometer) -> Bool {
  first = log.find_where(record => record.device == device) else return true
  every from in first..log.size {
    every to in from..log.size { odometer.total_by(log, from) <= odometer.total_by(log, to) }
  }
}

// The final total is that at the device's last record, and each later day adds to it at the pace.
spec fn goes_on_at_pace(log: [Record], device: Str, odometer: Odometer) -> Bool {
  last = log.find_last_where(record => record.device == device) else return true
  every tick in last..log.size {
    days = log[tick].date.day_number() - log[last].date.day_number()
    odometer.total_by(log, tick) == odometer.final_total() + odometer.at_pace(days)
  }
}

// What the device's meter shows once this record's work is done, if the record says.
spec fn left_showing(record: Record) -> MeterHours? {
  if record.event is :new_meter(shows) { shows } else { record.hours }
}

spec fn is_about_meter(log: [Record], reading: Reading) -> Bool {
  log.get(reading.at.tick) is some(record) and left_showing(record) is not none
}

// Whether the record at this tick was used, and not ignored as a slip.
spec fn Odometer.accepts(self, tick: Int) -> Bool {
  any mark in @marks { mark.at.tick == tick }
}

// How far the meter rose between two records, if the second is the next to read it and they agree.
spec fn rise_between(log: [Record], device: Str, from: Int, to: Int) -> Int? {
  first = try log.get(from)
  second = try log.get(to)
  is_next = from < to
    and first.device == device
    and second.device == device
    and every tick in from + 1..to {
      log[tick].device != device or left_showing(log[tick]) is none
    }

  rise = (try second.hours).units - (try left_showing(first)).units
  if is_next and could_run(rise, first.date, second.date) { rise } else { none }
}

// Every change of meter is accepted. From an accepted record to the next that agrees with it, the
// total gains just what the meter did. So the old meter's hours and the new one's add up.
pub spec fn follows_the_meters(log: [Record], device: Str, odometer: Odometer) -> Bool {
  (every tick, record in log { not changes_meter(record, device) or odometer.accepts(tick) })
    and every from in 0..log.size {
      every to in 0..log.size {
        if odometer.accepts(from) and rise_between(log, device, from, to) is some(rise) {
          odometer.accepts(to) and odometer.total_by(log, to) - odometer.total_by(log, from) == rise
        }
      }
    }
}
