// Lemmas for the claims in meters.stet.
part of meters

// Whether a record without hours can be added after the device's readings so far.
spec fn can_close(
  log: [Record],
  device: Str,
  by_device: Map<Text, List<Reading>>,
  end: Reading,
) -> Bool {
  by_device.get(device)?.last() is some(last)
    and last.at.step < end.at.step
    and is_on_record(log, device, end)
}

// Whether the readings, and any end that's still to be added, reach both sides of this step.
spec fn spans(readings: [Reading], end: Reading?, step: Int) -> Bool {
  readings.size > 0
    and readings[0].at.step <= step
    and (step <= readings[readings.size - 1].at.step
      or (end is some(last) and step <= last.at.step))
}
