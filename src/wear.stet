// Finds the devices that keep wearing out one kind of part.
import ./lives { MeasuredSpell, Life }
import ./records { Hours }

pub type Repeats = Int where it >= 2

// A busy device has more failures without being at fault, so it must also have this many times as
// many for its hours as the other devices do.
const min_ratio = 2

data Tally { failures: Size = 0, timed_failures: Size = 0, hours: Hours = 0 }

// A failure is the device's in which it happened, wherever else the part had been.
fn Tally.add(edit self, spell: MeasuredSpell) {
  if spell.tracked.has_failed() { @failures += 1 }
  if spell.use.basis == :unknown { return }
  if spell.tracked.has_failed() { @timed_failures += 1 }
  @hours += spell.use.hours
}

// `expected` is how many failures the other devices have in as many hours, if that can be told.
pub data Flag { device: Text, failures: Size, hours: Hours, expected: F64? }

fn Flag.excess(self) -> F64 { F64(@failures) - (@expected else 0.0) }

spec fn failures_in(device: Str, spells: [MeasuredSpell]) -> Int {
  spells.count(
    spell => spell.tracked.slot.device == device and spell.tracked.end?.reason == :failed
  )
}

// Whether a spell's hours are known, and are this device's. With no device, any will do.
spec fn is_timed_in(device: Text?, spell: MeasuredSpell) -> Bool {
  spell.use.basis != :unknown and (device is none or device == spell.tracked.slot.device)
}

spec fn hours_in(device: Text?, spells: [MeasuredSpell]) -> Int {
  spells.sum(spell => if is_timed_in(device, spell) { spell.use.hours.units } else { 0 })
}

spec fn timed_failures_in(device: Text?, spells: [MeasuredSpell]) -> Int {
  spells.count(spell => is_timed_in(device, spell) and spell.tracked.end?.reason == :failed)
}

spec fn spells_of(lives: [Life]) -> [MeasuredSpell] { lives.flat_map(life => life.spells) }

spec fn Tally.is_of(self, device: Text?, spells: [MeasuredSpell]) -> Bool {
  @hours.units == hours_in(device, spells) and @timed_failures == timed_failures_in(device, spells)
}

spec fn are_tallies_of(spells: [MeasuredSpell], fleet: Tally, by_device: Map<Text, Tally>) -> Bool {
  fleet.is_of(none, spells) and every device: Text {
    own = by_device.get(device) else Tally {}
    own.is_of(device, spells) and own.failures == failures_in(device, spells)
  }
}

// Where either side has no hours to compare, the count alone decides.
spec fn wears_out(device: Text, spells: [MeasuredSpell], repeats: Int) -> Bool {
  other_hours = hours_in(none, spells) - hours_in(device, spells)
  other_failures = timed_failures_in(none, spells) - timed_failures_in(device, spells)
  failures_in(device, spells) >= repeats
    and (other_hours == 0
      or failures_in(device, spells) * other_hours >= 2 * other_failures * hours_in(device, spells))
}

// Takes the lives of one kind of part, and returns the worst device first. A device's failures
// count even where its hours are unknown, which errs toward flagging it.
pub fn flag_devices(lives: [Life], repeats: Repeats) -> List<Flag> {
  // Only failures count against a device, and only those that happened in it.
  claim every flag in result {
    flag.failures >= repeats and flag.failures == failures_in(flag.device, spells_of(lives))
  }

  // No device that keeps wearing parts out is missed, and no other is blamed.
  claim every device: Text {
    result.any(flag => flag.device == device) == wears_out(device, spells_of(lives), repeats)
  }

  var fleet = Tally {}, by_device = Map<Text, Tally>()
  for done, life in lives {
    invariant are_tallies_of(spells_of(lives[..done]), fleet, by_device)

    for at, spell in life.spells {
      invariant are_tallies_of(spells_of(lives[..done]) + life.spells[..at], fleet, by_device)

      fleet.add(spell)
      by_device.get_or_insert(spell.tracked.slot.device, Tally {}).add(spell)
    }
  }

  var flags = List<Flag>()
  for device, own in by_device {
    invariant every flag in flags { wears_out(flag.device, spells_of(lives), repeats) }
    invariant every other: Text {
      if wears_out(other, spells_of(lives), repeats) {
        _rest.has(other) or flags.any(flag => flag.device == other)
      }
    }

    other_hours = fleet.hours - own.hours
    other_failures = fleet.timed_failures - own.timed_failures
    expected: F64? = if own.hours > 0 and other_hours > 0 {
      F64(other_failures) * F64(own.hours.units) / F64(other_hours.units)
    } else {
      none
    }

    is_usual = other_hours != 0
      and i128(own.failures) * i128(other_hours.units)
        < i128(min_ratio * other_failures) * i128(own.hours.units)

    if own.failures >= repeats and not is_usual {
      flags.push(Flag { device, failures: own.failures, hours: own.hours, expected })
    }
  }

  flags.sort_by(flag => -flag.excess())
  flags
}
