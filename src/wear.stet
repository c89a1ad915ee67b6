// Finds the devices that keep wearing out one kind of part.
import ./lives { Leg, Life }
import ./records { Hours }

pub type Repeats = Int where it >= 2

// A busy device has more failures without being at fault, so it must also have this many times as
// many for its hours as the other devices do.
const min_ratio = 2

data Tally { failures: Size = 0, timed_failures: Size = 0, hours: Hours = 0 }

// A failure is the device's in which it happened, wherever else the part had been.
fn Tally.add(edit self, leg: Leg) {
  if leg.spell.has_failed() { @failures += 1 }
  if leg.use.basis == :unknown { return }
  if leg.spell.has_failed() { @timed_failures += 1 }
  @hours += leg.use.hours
}

// `expected` is how many failures the other devices have in as many hours, if that can be told.
pub data Flag { device: Text, failures: Size, hours: Hours, expected: F64? }

fn Flag.excess(self) -> F64 { F64(@failures) - (@expected else 0.0) }

spec fn failures_in(device: Str, legs: [Leg]) -> Int {
  legs.count(leg => leg.spell.slot.device == device and leg.spell.end?.reason == :failed)
}

// Whether a leg's hours are known, and are this device's. With no device, any will do.
spec fn is_timed_in(device: Text?, leg: Leg) -> Bool {
  leg.use.basis != :unknown and (device is none or device == leg.spell.slot.device)
}

spec fn hours_in(device: Text?, legs: [Leg]) -> Int {
  legs.sum(leg => if is_timed_in(device, leg) { leg.use.hours.units } else { 0 })
}

spec fn timed_failures_in(device: Text?, legs: [Leg]) -> Int {
  legs.count(leg => is_timed_in(device, leg) and leg.spell.end?.reason == :failed)
}

spec fn legs_of(lives: [Life]) -> [Leg] { lives.flat_map(life => life.legs) }

spec fn Tally.is_of(self, device: Text?, legs: [Leg]) -> Bool {
  @hours.units == hours_in(device, legs) and @timed_failures == timed_failures_in(device, legs)
}

spec fn are_tallies_of(legs: [Leg], fleet: Tally, by_device: Map<Text, Tally>) -> Bool {
  fleet.is_of(none, legs) and every device: Text {
    own = by_device.get(device) else Tally {}
    own.is_of(device, legs) and own.failures == failures_in(device, legs)
  }
}

// Where either side has no hours to compare, the count alone decides.
spec fn wears_out(device: Text, legs: [Leg], repeats: Int) -> Bool {
  other_hours = hours_in(none, legs) - hours_in(device, legs)
  other_failures = timed_failures_in(none, legs) - timed_failures_in(device, legs)
  failures_in(device, legs) >= repeats
    and (other_hours == 0
      or failures_in(device, legs) * other_hours >= 2 * other_failures * hours_in(device, legs))
}

// Takes the lives of one kind of part, and returns the worst device first. A device's failures
// count even where its hours are unknown, which errs toward flagging it.
pub fn flag_devices(lives: [Life], repeats: Repeats) -> List<Flag> {
  // Only failures count against a device, and only those that happened in it.
  claim every flag in result {
    flag.failures >= repeats and flag.failures == failures_in(flag.device, legs_of(lives))
  }

  // No device that keeps wearing parts out is missed, and no other is blamed.
  claim every device: Text {
    result.any(flag => flag.device == device) == wears_out(device, legs_of(lives), repeats)
  }

  var fleet = Tally {}, by_device = Map<Text, Tally>()
  for done, life in lives {
    invariant are_tallies_of(legs_of(lives[..done]), fleet, by_device)

    for at, leg in life.legs {
      invariant are_tallies_of(legs_of(lives[..done]) + life.legs[..at], fleet, by_device)

      fleet.add(leg)
      by_device.get_or_insert(leg.spell.slot.device, Tally {}).add(leg)
    }
  }

  var flags = List<Flag>()
  for device, own in by_device {
    invariant every flag in flags { wears_out(flag.device, legs_of(lives), repeats) }
    invariant every other: Text {
      if wears_out(other, legs_of(lives), repeats) {
        _rest.has(other) or flags.any(flag => flag.device == other)
      }
    }

    other_hours = fleet.hours - own.hours
    other_failures = fleet.timed_failures - own.timed_failures
    expected: F64? = if own.hours > 0 and other_hours > 0 {
      F64(other_failures) * F64(own.hours.units) / F64(other_hours.units)
    } else {
      none
    }

    is_usual = other_hours != 0
      and i128(own.failures) * i128(other_hours.units)
        < i128(min_ratio * other_failures) * i128(own.hours.units)

    if own.failures >= repeats and not is_usual {
      flags.push(Flag { device, failures: own.failures, hours: own.hours, expected })
    }
  }

  flags.sort_by(flag => -flag.excess())
  flags
}
