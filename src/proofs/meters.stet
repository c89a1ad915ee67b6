// Lemmas for the claims in meters.stet.
part of meters

// Whether a record without hours can be added after the device's readings so far.
spec fn can_close(
  log: [Record],
  device: Str,
  by_device: Map<Text, List<Reading>>,
  end: Reading,
) -> Bool {
  by_device.get(device)?.last() is some(last)
    and last.at.tick < end.at.tick
    and is_on_record(log, device, end)
}

// Whether the readings, and any end that's still to be added, reach both sides of this tick.
spec fn spans(readings: [Reading], end: Reading?, tick: Int) -> Bool {
  readings.size > 0
    and readings[0].at.tick <= tick
    and (tick <= readings[readings.size - 1].at.tick
      or (end is some(last) and tick <= last.at.tick))
}

spec fn Odometer.is_dated_by(self, log: [Record]) -> Bool {
  every mark in @marks { log.get(mark.at.tick)?.date == mark.at.date }
}

// The total at a tick is between those of the marks on either side.
proof fn total_is_between(log: [Record], odometer: Odometer, tick: Int) {
  require records.are_by_date(log), odometer.is_dated_by(log)
  require odometer.marks[0].at.tick <= tick < log.size

  claim every mark in odometer.marks {
    if mark.at.tick <= tick {
      mark.total.units <= odometer.total_by(log, tick)
    } else {
      odometer.total_by(log, tick) <= mark.total.units
    }
  }
}

proof fn total_rises(log: [Record], odometer: Odometer, from: Int, to: Int) {
  require records.are_by_date(log), odometer.is_dated_by(log)
  require odometer.marks[0].at.tick <= from <= to < log.size

  claim odometer.total_by(log, from) <= odometer.total_by(log, to)

  // Both totals lie between those of their neighboring marks.
  total_is_between(log, odometer, from)
  total_is_between(log, odometer, to)
}

proof fn totals_only_rise(log: [Record], device: Str, odometer: Odometer) {
  require records.are_by_date(log), odometer.is_dated_by(log)
  require every tick, record in log { record.device != device or odometer.marks[0].at.tick <= tick }

  claim never_goes_back(log, device, odometer)

  prove every from in odometer.marks[0].at.tick..log.size {
    every to in from..log.size { odometer.total_by(log, from) <= odometer.total_by(log, to) }
  } by {
    total_rises(log, odometer, from, to)
  }
}

proof fn totals_go_on(log: [Record], device: Str, odometer: Odometer) {
  require odometer.is_dated_by(log)
  require log.find_last_where(record => record.device == device) == odometer.marks.last()?.at.tick

  claim goes_on_at_pace(log, device, odometer)
}

proof fn changes_add_up(log: [Record], device: Str, from: Int, to: Int) {
  require 0 <= from <= to <= log.size

  claim changes_before(log, device, from) <= changes_before(log, device, to)
  claim if every tick in from..to { not changes_meter(log[tick], device) } {
    changes_before(log, device, from) == changes_before(log, device, to)
  }

  if from < to { changes_add_up(log, device, from, to - 1) }
}

// What's known of each stage, from the records to the marks.
spec fn is_made_from(
  log: [Record],
  device: Str,
  readings: [Reading],
  kept: [Reading],
  marks: [Mark],
) -> Bool {
  are_readings_of(log, device, log.size, readings)
    and (every i in 1..readings.size - 1 { is_about_meter(log, readings[i]) })
    and drops_only_slips(readings, kept)
    and marks.size == kept.size
    and (every i, reading in kept { marks[i].at == reading.at })
    and every i in 1..kept.size {
      rise = marks[i].total.units - marks[i - 1].total.units
      if kept[i].meter != kept[i - 1].meter {
        rise == 0
      } else if kept[i - 1].shows is some(before) and kept[i].shows is some(after) {
        clash(kept[i - 1], kept[i]) or rise == after.units - before.units
      } else {
        true
      }
    }
}

proof fn change_is_kept(
  log: [Record],
  device: Str,
  readings: [Reading],
  kept: [Reading],
  tick: Int,
) {
  require are_readings_of(log, device, log.size, readings), drops_only_slips(readings, kept)
  require 0 <= tick < log.size, changes_meter(log[tick], device)

  claim has_record(log, device, tick, kept)

  found = changes_before(log, device, tick)
  if readings.find_where(reading => reading.at.tick == tick and reading.meter == found) is some(i)
      and readings.find_where(reading => reading.at.tick == tick and reading.meter == found + 1)
        is some(j) {
    prove j == i + 1
  }
}

// A tick's total is its mark's. Where it has two, they're alike.
proof fn total_at_mark(
  log: [Record],
  device: Str,
  readings: [Reading],
  kept: [Reading],
  odometer: Odometer,
  i: Int,
) {
  require is_made_from(log, device, readings, kept, odometer.marks), 0 <= i < kept.size

  claim odometer.total_by(log, kept[i].at.tick) == odometer.marks[i].total.units

  if odometer.marks.find_last_where(mark => mark.at.tick <= kept[i].at.tick) is some(last) {
    prove i <= last and kept[last].at.tick == kept[i].at.tick
    prove is_on_record(log, device, kept[i]) and is_on_record(log, device, kept[last])
    if i < last {
      prove comes_before(kept[i], kept[i + 1])
      prove last == i + 1
    }
  }
}

proof fn rise_is_counted(
  log: [Record],
  device: Str,
  readings: [Reading],
  kept: [Reading],
  odometer: Odometer,
  from: Int,
  to: Int,
) {
  require is_made_from(log, device, readings, kept, odometer.marks)
  require odometer.accepts(from), rise_between(log, device, from, to) is not none

  claim odometer.accepts(to)
  claim rise_between(log, device, from, to)
    == odometer.total_by(log, to) - odometer.total_by(log, from)

  // The two records read one meter.
  changes_add_up(log, device, from + 1, to)
  meter = changes_before(log, device, to)
  prove meter == changes_before(log, device, from + 1)
  prove has_record(log, device, from, readings) and has_record(log, device, to, readings)
  prove has_reading(readings, from, meter) and has_reading(readings, to, meter)
  if changes_meter(log[from], device) { change_is_kept(log, device, readings, kept, from) }
  prove has_reading(kept, from, meter)

  // Their readings are neighbors, both before and after the slips are dropped.
  if readings.find_where(reading => reading.at.tick == from and reading.meter == meter) is some(i)
      and readings.find_where(reading => reading.at.tick == to and reading.meter == meter)
        is some(j) {
    prove i < j
    prove is_on_record(log, device, readings[i]) and is_on_record(log, device, readings[i + 1])
    prove comes_before(readings[i], readings[i + 1])
    prove j == i + 1
    prove kept.has(readings[i])
    prove readings[i].shows == left_showing(log[from]) and readings[j].shows == log[to].hours
    prove not clash(readings[i], readings[j])
    prove kept.has(readings[j])
    if kept.find_where(reading => reading == readings[i]) is some(first)
        and kept.find_where(reading => reading == readings[j]) is some(second) {
      prove first < second
      prove readings.has(kept[first + 1]) and comes_before(kept[first], kept[first + 1])
      prove second == first + 1
      prove odometer.marks[second].at.tick == to
      total_at_mark(log, device, readings, kept, odometer, first)
      total_at_mark(log, device, readings, kept, odometer, second)
    }
  }
}

proof fn totals_follow_meters(
  log: [Record],
  device: Str,
  readings: [Reading],
  kept: [Reading],
  odometer: Odometer,
) {
  require is_made_from(log, device, readings, kept, odometer.marks)

  claim follows_the_meters(log, device, odometer)

  prove every tick, record in log {
    if changes_meter(record, device) { odometer.accepts(tick) }
  } by {
    change_is_kept(log, device, readings, kept, tick)
  }

  prove every from in 0..log.size {
    every to in 0..log.size {
      if odometer.accepts(from) and rise_between(log, device, from, to) is some(rise) {
        odometer.accepts(to) and odometer.total_by(log, to) - odometer.total_by(log, from) == rise
      }
    }
  } by {
    rise_is_counted(log, device, readings, kept, odometer, from, to)
  }
}
