// Works out what a part in use will have run by a date, if its device keeps its pace. With no date,
// a part is as old as it was at its device's last record.
import time
import ./lives { History, Life }
import ./meters { Use }
import ./records { Hours }

spec fn device_of(life: Life) -> Text { life.spells[life.spells.size - 1].tracked.slot.device }

pub spec fn days_ahead(history: History, life: Life, until: time.Date?) -> Int {
  date = until else return 0
  last_record = history.last_seen.get(device_of(life)) else return 0
  date.day_number() - last_record.day_number()
}

// Hours are in hundredths here.
pub spec fn ran_so_far(life: Life) -> Int {
  life.earlier.hours.units + life.spells.sum(spell => spell.use.hours.units)
}

pub spec fn ran_by(history: History, life: Life, until: time.Date?) -> Int {
  odometer = history.odometers.get(device_of(life)) else return ran_so_far(life)
  ran_so_far(life) + odometer.at_pace(days_ahead(history, life, until))
}

pub spec fn is_known_so_far(life: Life) -> Bool {
  life.earlier.basis != :unknown and life.spells.all(spell => spell.use.basis != :unknown)
}

pub spec fn is_known_by(history: History, life: Life, until: time.Date?) -> Bool {
  is_known_so_far(life)
    and (days_ahead(history, life, until) == 0
      or (history.odometers.get(device_of(life)) is some(odometer) and odometer.has_pace()))
}

fn days_to_add(history: History, life: Life, until: time.Date?) -> Int {
  date = until else return 0
  time.days_between(history.last_seen[life.last_spell().tracked.slot.device], date)
}

// The date can't be before the device's last record.
pub fn use_by(history: History, life: Life, until: time.Date?) -> Use {
  claim result.hours.units == ran_by(history, life, until)
  claim (result.basis != :unknown) == is_known_by(history, life, until)

  // With no days to add, nothing changes. Days that are added never pass for read.
  claim if days_ahead(history, life, until) == 0 {
    result.hours == life.hours() and result.basis == life.basis()
  } else {
    result.basis != :read
  }

  so_far = Use { hours: life.hours(), basis: life.basis() }
  days = days_to_add(history, life, until)
  if days == 0 { return so_far }

  ahead = history.odometers[life.last_spell().tracked.slot.device].estimate(days)
  Use { hours: so_far.hours + ahead.hours, basis: meters.worse(so_far.basis, ahead.basis) }
}

// What a part would have run by the date, if its device never stopped.
pub fn most_hours_by(history: History, life: Life, until: time.Date?) -> Hours {
  life.hours() + meters.most_hours(days_to_add(history, life, until))
}
