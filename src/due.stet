// Lists the parts in use that are due for replacement, and those that may be.
import time
import ./advice { Advice }
import ./cohorts { Kind, Source }
import ./forecast
import ./lives { History, Life }
import ./meters { Use }
import ./records { Hours }

// A part in use that needs a look. `use` is what it will have run by the date that was asked about.
pub data Due { life: Life, use: Use, limit: Hours }

fn is_due(history: History, life: Life, use: Use, limit: Hours, until: time.Date?) -> Bool {
  if use.basis != :unknown { return use.hours >= limit }

  // A part whose hours are unknown may be past its limit too, unless it hasn't had the time.
  life.basis() == :unknown or forecast.most_hours_by(history, life, until) >= limit
}

// Whether a part's hours are known, and would stay under this limit even if its device ran all day
// and night, from the start of the day of its last record to the end of this date.
spec fn cannot_reach(history: History, life: Life, limit: Hours, until: time.Date?) -> Bool {
  forecast.is_known_so_far(life)
    and forecast.ran_so_far(life) + 2400 * (forecast.days_ahead(history, life, until) + 1)
      < limit.units
}

spec fn has_limit(history: History, advice: Map<Source, Advice>, life: Life, limit: Hours) -> Bool {
  any source, given in advice {
    cohorts.is_from(history, life, source)
      and given.plan is :replace_at(hours) | :follow_others(hours)
      and hours == limit
  }
}

spec fn is_younger(history: History, life: Life, limit: Hours, until: time.Date?) -> Bool {
  forecast.ran_by(history, life, until) < limit.units
    and (forecast.is_known_by(history, life, until) or cannot_reach(history, life, limit, until))
}

spec fn is_listed(due: [Due], life: Life, limit: Hours) -> Bool {
  any part in due { part.life == life and part.limit == limit }
}

const days_in_a_year = 365

// A part that isn't due by its hours, but those rest on a record that's over a year old.
pub data Unseen { life: Life, limit: Hours, last_record: time.Date }

// Returns the date of the last record of a part's device, if that's over a year old.
fn stale_record(history: History, life: Life) -> time.Date? {
  last_date = try history.last_date
  last_record = history.last_seen[life.last_spell().tracked.slot.device]
  if time.days_between(last_record, last_date) > days_in_a_year { last_record } else { none }
}

// The last record of the device that a part is still in, if that's over a year old.
spec fn unseen_since(history: History, life: Life) -> time.Date? {
  tracked = life.spells[life.spells.size - 1].tracked
  last_record = try history.last_seen.get(tracked.slot.device)
  days = (try history.last_date).day_number() - last_record.day_number()
  if tracked.end is none and days > 365 { last_record } else { none }
}

spec fn may_be_due(
  history: History,
  advice: Map<Source, Advice>,
  part: Unseen,
  until: time.Date?,
) -> Bool {
  has_limit(history, advice, part.life, part.limit)
    and is_younger(history, part.life, part.limit, until)
    and unseen_since(history, part.life) == part.last_record
}

// Whether a part in use will have run what's left of its limit by this date, with no rounding.
spec fn will_reach(history: History, life: Life, limit: Hours, date: time.Date) -> Bool {
  tracked = life.spells[life.spells.size - 1].tracked
  odometer = history.odometers.get(tracked.slot.device) else return false
  last_record = history.last_seen.get(tracked.slot.device) else return false
  left = limit.units - life.earlier.hours.units - life.spells.sum(spell => spell.use.hours.units)
  days = date.day_number() - last_record.day_number()
  tracked.end is none and days >= 0 and (left <= 0 or odometer.would_run(left, days))
}

pub data DueLists {
  due: List<Due>,        // The part that's furthest past its limit comes first.
  unseen: List<Unseen>,  // The oldest record comes first, and ties go in the order of the lives.
}

pub fn due_lists(
  history: History,
  kind: Kind,
  advice: Map<Source, Advice>,
  until: time.Date?,
) -> DueLists {
  // A part that's still in a device is on the due list once it may have reached its limit.
  claim every life in kind.lives {
    every limit: Hours {
      if life.spells[life.spells.size - 1].tracked.end is none
          and has_limit(history, advice, life, limit)
          and not is_younger(history, life, limit, until) {
        is_listed(result.due, life, limit)
      }
    }
  }

  // A part that has come out is never on it.
  claim every part in result.due {
    part.life.spells[part.life.spells.size - 1].tracked.end is none
  }

  // Nor is one that's known to be younger than its limit.
  claim every part in result.due {
    has_limit(history, advice, part.life, part.limit)
      and not is_younger(history, part.life, part.limit, until)
  }

  // Nor is one that can't have reached its limit, whatever its device's pace.
  claim every part in result.due { not cannot_reach(history, part.life, part.limit, until) }

  // Each is listed with the hours that it will have by then.
  claim every part in result.due {
    part.use.hours.units == forecast.ran_by(history, part.life, until)
      and (part.use.basis != :unknown) == forecast.is_known_by(history, part.life, until)
  }

  // No part runs past its limit before the date without having been listed.
  claim every life in kind.lives {
    every limit: Hours {
      if until is some(date)
          and has_limit(history, advice, life, limit)
          and will_reach(history, life, limit, date) {
        is_listed(result.due, life, limit)
      }
    }
  }

  // The other list has just the parts that may be due.
  claim every part in result.unseen { may_be_due(history, advice, part, until) }
  claim every part: Unseen {
    if kind.lives.has(part.life) and may_be_due(history, advice, part, until) {
      result.unseen.has(part)
    }
  }

  // A part with a limit, in a device that the workshop has lost sight of, is on exactly one list.
  claim every life in kind.lives {
    every limit: Hours {
      if has_limit(history, advice, life, limit)
          and unseen_since(history, life) is some(last_record) {
        is_listed(result.due, life, limit) != result.unseen.has(Unseen { life, limit, last_record })
      }
    }
  }

  var due = List<Due>(), unseen = List<Unseen>()
  for done, life in kind.lives {
    invariant every other in kind.lives[..done] {
      every hours: Hours {
        if other.spells[other.spells.size - 1].tracked.end is none
            and has_limit(history, advice, other, hours)
            and not is_younger(history, other, hours, until) {
          is_listed(due, other, hours)
        }
      }
    }

    invariant every part in unseen { may_be_due(history, advice, part, until) }
    invariant every part: Unseen {
      if kind.lives[..done].has(part.life) and may_be_due(history, advice, part, until) {
        unseen.has(part)
      }
    }

    limit = advice[cohorts.source_of(history, life)].limit() else continue
    if life.fate() != :in_use { continue }
    use = forecast.use_by(history, life, until)
    if is_due(history, life, use, limit, until) {
      due.push(Due { life, use, limit })
    } else if stale_record(history, life) is some(last_record) {
      unseen.push(Unseen { life, limit, last_record })
    }
  }

  due.sort_by(part => part.limit - part.use.hours)
  unseen.sort_by_int(part => part.last_record.day_number())
  DueLists { due, unseen }
}
