// Finds the devices that keep wearing out one kind of part.
import ./lives { Leg, Life }
import ./records { Hours }

pub type Repeats = Int where it >= 2

// A busy device has more failures without being at fault, so it must also have this many times as
// many for its hours as the other devices do.
const min_ratio = 2

data Tally { failures: Size = 0, timed_failures: Size = 0, hours: Hours = 0 }

// A failure is the device's in which it happened, wherever else the part had been.
fn Tally.add(edit self, leg: Leg) {
  if leg.stay.has_failed() { @failures += 1 }
  if leg.use.basis == :unknown { return }
  if leg.stay.has_failed() { @timed_failures += 1 }
  @hours += leg.use.hours
}

// `expected` is how many failures the other devices have in as many hours, if that can be told.
pub data Flag { device: Text, failures: Size, hours: Hours, expected: F64? }

fn Flag.excess(self) -> F64 { F64(@failures) - (@expected else 0.0) }

spec fn failures_in(device: Str, legs: [Leg]) -> Int {
  legs.count(leg => leg.stay.slot.device == device and leg.stay.end?.reason == :failed)
}

// Takes the lives of one kind of part, and returns the worst device first. A device's failures
// count even where its hours are unknown, which errs toward flagging it.
pub fn flag_devices(lives: [Life], repeats: Repeats) -> List<Flag> {
  // Only failures count against a device, and only those that happened in it.
  claim every flag in result {
    flag.failures >= repeats
      and flag.failures == lives.sum(life => failures_in(flag.device, life.legs))
  }

  var fleet = Tally {}, by_device = Map<Text, Tally>()
  for done, life in lives {
    invariant every device: Text {
      (by_device.get(device)?.failures else 0)
        == lives[..done].sum(earlier => failures_in(device, earlier.legs))
    }

    for at, leg in life.legs {
      invariant every device: Text {
        (by_device.get(device)?.failures else 0)
          == lives[..done].sum(earlier => failures_in(device, earlier.legs))
            + failures_in(device, life.legs[..at])
      }

      fleet.add(leg)
      by_device.get_or_insert(leg.stay.slot.device, Tally {}).add(leg)
    }
  }

  var flags = List<Flag>()
  for device, own in by_device {
    other_hours = fleet.hours - own.hours
    other_failures = fleet.timed_failures - own.timed_failures
    expected: F64? = if own.hours > 0 and other_hours > 0 {
      F64(other_failures) * F64(own.hours.units) / F64(other_hours.units)
    } else {
      none
    }

    is_usual = expected is some(usual) and F64(own.failures) < F64(min_ratio) * usual
    if own.failures >= repeats and not is_usual {
      flags.push(Flag { device, failures: own.failures, hours: own.hours, expected })
    }
  }

  flags.sort_by(flag => -flag.excess())
  flags
}
