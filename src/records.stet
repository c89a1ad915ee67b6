// What the workshop wrote down. Names are compared exactly here, since reading has already given
// each one a single spelling.
import time

pub type Hours = Decimal(2)
pub type MeterHours = Hours where it >= 0  // What an hour meter shows.

pub fn exact(hours: Hours) -> Text { hours.text().without_trailing_zeros() }

// A place in a device that holds one part.
pub data Slot { device: Text, name: Text }

pub Slot is Shown {
  fn text(self) -> Text { "{@device} {@name}" }
}

// Why a part came out.
pub type Reason = failed | precaution | working | unknown

// What a part had run before a fitting.
pub type EarlierUse =
  | hours(MeterHours)
  | since(time.Date)  // The day on which it went into use.
  | unknown

pub type Event =
  | fit(part: Text, slot: Slot, earlier_use: EarlierUse?)
  | remove(part: Text, slot: Slot, reason: Reason)
  | repair(part: Text, slot: Slot?)  // The part broke and was mended. With no slot, on the bench.
  | service(part: Text, slot: Slot)  // Work on a part that isn't known to have broken.
  | new_meter(shows: MeterHours)
  | visit  // No part changed, so only the meter reading matters.

pub data Record {
  line: Size,
  date: time.Date,
  event: Event,
  device: Text?,
  hours: MeterHours?,  // When a meter is replaced, this is what the old one showed.
}

pub spec fn are_by_date(log: [Record]) -> Bool {
  every j in 0..log.size {
    every i in 0..j { log[i].date.day_number() <= log[j].date.day_number() }
  }
}

pub data Part { kind: Text, supplier: Text? }

// Something to tell the user about a line of the file.
pub data Note { line: Size, text: Text }

// A record's position in the logbook is its tick. Ticks put the events of one day in order.
pub data Logbook {
  records: List<Record>,  // By date, and within a day in the file's order.
  copies: Size,  // The rows that were set aside as copies, and so aren't among the records.
  parts: Map<Text, Part>,
  notes: List<Note>,
}

// A mistyped year would add years of estimated hours. Tomorrow is allowed, for time zones.
pub fn Logbook.note_future_dates(edit self, today: time.Date) {
  for record in @records {
    if time.days_between(today, record.date) > 1 {
      @notes.push(Note { line: record.line, text: "{record.date} is in the future" })
    }
  }
}

pub fn Logbook.without_readings(take self, ticks: [Size]) -> Logbook {
  claim result.records.size == old @records.size
  claim every tick, record in old @records {
    result.records[tick] == if ticks.has(tick) { Record { ..record, hours: none } } else { record }
  }

  for tick in ticks { @records[tick].hours = none }
  self
}

pub spec fn last_row_date(log: [Record], device: Str) -> time.Date? {
  log[try log.find_last_where(record => record.device == device)].date
}

pub fn Logbook.last_seen(self) -> Map<Text, time.Date> {
  claim every device: Text { result.get(device) == last_row_date(@records, device) }

  var by_device = Map<Text, time.Date>()
  for done, record in @records {
    invariant every name: Text { by_device.get(name) == last_row_date(@records[..done], name) }

    if record.device is some(device) { by_device[device] = record.date }
  }

  by_device
}
