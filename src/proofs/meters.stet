// Lemmas for the claims in meters.stet.
part of meters

// Whether a record without hours can be added after the device's readings so far.
spec fn can_close(
  log: [Record],
  device: Str,
  by_device: Map<Text, List<Reading>>,
  end: Reading,
) -> Bool {
  by_device.get(device)?.last() is some(last)
    and last.at.step < end.at.step
    and is_on_record(log, device, end)
}

// Whether the readings, and any end that's still to be added, reach both sides of this step.
spec fn spans(readings: [Reading], end: Reading?, step: Int) -> Bool {
  readings.size > 0
    and readings[0].at.step <= step
    and (step <= readings[readings.size - 1].at.step
      or (end is some(last) and step <= last.at.step))
}

proof fn shares_grow(units: Int, fewer: Int, more: Int, all_days: Int) {
  require units >= 0, 0 <= fewer <= more <= all_days

  claim 0 <= share_of(units, fewer, all_days) <= share_of(units, more, all_days) <= units
}

spec fn Odometer.is_dated_by(self, log: [Record]) -> Bool {
  every mark in @marks { log.get(mark.at.step)?.date == mark.at.date }
}

// The total at a step is between those of the marks on either side.
proof fn total_is_between(log: [Record], odometer: Odometer, step: Int) {
  require records.are_by_date(log), odometer.is_dated_by(log)
  require odometer.marks[0].at.step <= step < log.size

  claim every mark in odometer.marks {
    if mark.at.step <= step {
      mark.total.units <= odometer.total_by(log, step)
    } else {
      odometer.total_by(log, step) <= mark.total.units
    }
  }

  claim odometer.total_by(log, step) <= odometer.final_total()

  if odometer.marks.find_last_where(mark => mark.at.step <= step) is some(index)
      and odometer.marks.get(index + 1) is some(after) {
    before = odometer.marks[index]
    start = before.at.date.day_number()
    days = log[step].date.day_number() - start
    shares_grow(
      after.total.units - before.total.units,
      days,
      days,
      after.at.date.day_number() - start,
    )
  }
}

proof fn total_rises(log: [Record], odometer: Odometer, from: Int, to: Int) {
  require records.are_by_date(log), odometer.is_dated_by(log)
  require odometer.marks[0].at.step <= from <= to < log.size

  claim odometer.total_by(log, from) <= odometer.total_by(log, to) <= odometer.final_total()

  total_is_between(log, odometer, from)
  total_is_between(log, odometer, to)
  if odometer.marks.find_last_where(mark => mark.at.step <= from) is some(index)
      and odometer.marks.get(index + 1) is some(after)
      and to < after.at.step {
    before = odometer.marks[index]
    start = before.at.date.day_number()
    prove odometer.marks.find_last_where(mark => mark.at.step <= to) == index
    shares_grow(
      after.total.units - before.total.units,
      log[from].date.day_number() - start,
      log[to].date.day_number() - start,
      after.at.date.day_number() - start,
    )
  }
}

proof fn totals_only_rise(log: [Record], device: Str, odometer: Odometer) {
  require records.are_by_date(log), odometer.is_dated_by(log)
  require every step, record in log { record.device != device or odometer.marks[0].at.step <= step }

  claim never_goes_back(log, device, odometer)

  prove every from in odometer.marks[0].at.step..log.size {
    every to in from..log.size {
      odometer.total_by(log, from) <= odometer.total_by(log, to) <= odometer.final_total()
    }
  } by {
    total_rises(log, odometer, from, to)
  }
}
