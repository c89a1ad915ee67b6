// Says when to replace parts, and which of those in use have got there.
import time
import ./cohorts { Cohort, Kind, Source }
import ./forecast
import ./lives { History, Life }
import ./meters { Use }
import ./records { Hours }
import ./suppliers { Comparison }
import ./survival { Observation, Percent }

// Fewer failures than this are too few to plan by.
const min_failures = 3

pub type Plan =
  | replace_at(Hours)
  | follow_others(Hours)  // It has too few failures, so this is the figure for all new parts.
  | fails_at_once         // That many are dead on fitting, which no schedule can help.
  | not_reached
  | too_few

// `left_out` counts the failures within an hour that the plan was worked out without.
pub data Advice { plan: Plan, left_out: Size = 0 }

pub fn Advice.limit(self) -> Hours? {
  match @plan {
    :replace_at(hours) | :follow_others(hours) => hours
    :fails_at_once | :not_reached | :too_few => none
  }
}

fn plan_for(sample: [Observation], risk: Percent) -> Plan {
  claim if result == :fails_at_once { sample.count(seen => seen.has_failed and seen.hours < 1) > 0 }

  if sample.count(seen => seen.has_failed) < min_failures { return :too_few }
  quantile = survival.curve_of(sample).hours_until(risk) else return :not_reached
  if quantile.hours < 1 { :fails_at_once } else { :replace_at(quantile.hours) }
}

fn is_dud(seen: Observation) -> Bool { seen.has_failed and seen.hours < 1 }

// Where few parts were watched from new, one dud can take the curve all the way to 0.
fn own_advice(cohort: Cohort, risk: Percent) -> Advice {
  plan = plan_for(cohort.sample, risk)
  duds = cohort.sample.count(seen => is_dud(seen))
  if plan != :fails_at_once or duds >= min_failures { return Advice { plan } }
  Advice { plan: plan_for(cohort.sample.filter(seen => not is_dud(seen)), risk), left_out: duds }
}

spec fn failures_within_an_hour(cohort: Cohort) -> Int {
  cohort.sample.count(seen => seen.has_failed and seen.hours < 1)
}

pub fn advise(
  kind: Kind,
  comparisons: Map<Text, Comparison>,
  risk: Percent,
) -> Map<Source, Advice> {
  // One or two duds are never enough to say that no schedule would help.
  claim every source, given in result {
    if given.plan == :fails_at_once {
      any row in kind.by_source { row.0 == source and failures_within_an_hour(row.1) >= 3 }
    }
  }

  general = own_advice(kind.all_new, risk)
  var by_source = Map<Source, Advice>()
  for (source, cohort) in kind.by_source {
    own = own_advice(cohort, risk)

    // A supplier may have few failures because it's better, and then the others' figure is unfair.
    is_better = source is :supplier(name) and comparisons.get(name)?.verdict == :lasts_longer
    by_source[source] = if own.plan == :too_few
        and not is_better
        and general.limit() is some(hours) {
      Advice { plan: :follow_others(hours), left_out: general.left_out }
    } else {
      own
    }
  }

  by_source
}

// A part in use that needs a look. `use` is what it will have run by the date that was asked about.
pub data Due { life: Life, use: Use, limit: Hours }

// A part whose hours are unknown may be past its limit too, unless it hasn't had the time.
fn is_due(history: History, life: Life, use: Use, limit: Hours, until: time.Date?) -> Bool {
  use.hours >= limit
    or (use.basis == :unknown and forecast.could_reach(history, life, limit, until))
}

spec fn has_limit(history: History, advice: Map<Source, Advice>, life: Life, limit: Hours) -> Bool {
  any source, given in advice {
    cohorts.is_from(history, life, source)
      and given.plan is :replace_at(hours) | :follow_others(hours)
      and hours == limit
  }
}

spec fn is_younger(history: History, life: Life, limit: Hours, until: time.Date?) -> Bool {
  forecast.ran_by(history, life, until) < limit.units
    and (forecast.is_known_by(history, life, until)
      or forecast.cannot_reach(history, life, limit, until))
}

spec fn is_listed(due: [Due], life: Life, limit: Hours) -> Bool {
  any part in due { part.life == life and part.limit == limit }
}

fn due_parts(
  history: History,
  kind: Kind,
  advice: Map<Source, Advice>,
  until: time.Date?,
) -> List<Due> {
  // A part that's still in a device is never left off the list once it may have reached its limit.
  claim every life in kind.lives {
    every limit: Hours {
      if life.legs[life.legs.size - 1].stay.end is none
          and has_limit(history, advice, life, limit)
          and not is_younger(history, life, limit, until) {
        is_listed(result, life, limit)
      }
    }
  }

  // Nor is a part that has come out ever on it.
  claim every part in result { part.life.legs[part.life.legs.size - 1].stay.end is none }

  // Nor one that's known to be younger than its limit.
  claim every part in result {
    has_limit(history, advice, part.life, part.limit)
      and not is_younger(history, part.life, part.limit, until)
  }

  // Nor one that can't have reached its limit, whatever its device's pace.
  claim every part in result {
    not forecast.cannot_reach(history, part.life, part.limit, until)
  }

  // Each is listed with the hours that it will have by then.
  claim every part in result {
    part.use.hours.units == forecast.ran_by(history, part.life, until)
      and (part.use.basis != :unknown) == forecast.is_known_by(history, part.life, until)
  }

  var due = List<Due>()
  for life in kind.lives {
    limit = advice[cohorts.source_of(history, life)].limit() else continue
    if life.fate() != :in_use { continue }
    use = forecast.use_by(history, life, until)
    if is_due(history, life, use, limit, until) { due.push(Due { life, use, limit }) }
  }

  due.sort_by(part => part.limit - part.use.hours)
  due
}

const days_in_a_year = 365

// A part that isn't due by its hours, but those rest on a record that's over a year old.
pub data Unseen { life: Life, limit: Hours, last_record: time.Date }

// The last record of the device that a part is still in, if that's over a year old.
spec fn unseen_since(history: History, life: Life) -> time.Date? {
  stay = life.legs[life.legs.size - 1].stay
  last_record = try history.last_seen.get(stay.slot.device)
  days = (try history.last_date).day_number() - last_record.day_number()
  if stay.end is none and days > 365 { last_record } else { none }
}

spec fn may_be_due(
  history: History,
  advice: Map<Source, Advice>,
  part: Unseen,
  until: time.Date?,
) -> Bool {
  has_limit(history, advice, part.life, part.limit)
    and is_younger(history, part.life, part.limit, until)
    and unseen_since(history, part.life) == part.last_record
}

// Returns the oldest record first, with ties in the order of the lives.
fn unseen_parts(
  history: History,
  kind: Kind,
  advice: Map<Source, Advice>,
  until: time.Date?,
) -> List<Unseen> {
  claim every part in result { may_be_due(history, advice, part, until) }
  claim every part: Unseen {
    if kind.lives.has(part.life) and may_be_due(history, advice, part, until) { result.has(part) }
  }

  last_date = history.last_date else return []
  var unseen = List<Unseen>()
  for done, life in kind.lives {
    invariant every part in unseen { may_be_due(history, advice, part, until) }
    invariant every part: Unseen {
      if kind.lives[..done].has(part.life) and may_be_due(history, advice, part, until) {
        unseen.has(part)
      }
    }

    limit = advice[cohorts.source_of(history, life)].limit() else continue
    if life.fate() != :in_use { continue }
    if is_due(history, life, forecast.use_by(history, life, until), limit, until) { continue }
    last_record = history.last_seen[life.last_leg().stay.slot.device]
    if time.days_between(last_record, last_date) > days_in_a_year {
      unseen.push(Unseen { life, limit, last_record })
    }
  }

  unseen.sort_by_int(part => part.last_record.day_number())
  unseen
}

// Whether a part in use will have run what's left of its limit by this date, with no rounding.
spec fn will_reach(history: History, life: Life, limit: Hours, date: time.Date) -> Bool {
  stay = life.legs[life.legs.size - 1].stay
  odometer = history.odometers.get(stay.slot.device) else return false
  last_record = history.last_seen.get(stay.slot.device) else return false
  left = limit.units - life.earlier.hours.units - life.legs.sum(leg => leg.use.hours.units)
  days = date.day_number() - last_record.day_number()
  stay.end is none and days >= 0 and (left <= 0 or odometer.would_run(left, days))
}

pub data Watchlist { due: List<Due>, unseen: List<Unseen> }

pub fn watchlist(
  history: History,
  kind: Kind,
  advice: Map<Source, Advice>,
  until: time.Date?,
) -> Watchlist {
  // No part runs past its limit before the date without having been listed.
  claim every life in kind.lives {
    every limit: Hours {
      if until is some(date)
          and has_limit(history, advice, life, limit)
          and will_reach(history, life, limit, date) {
        is_listed(result.due, life, limit)
      }
    }
  }

  // A part with a limit, in a device that the workshop has lost sight of, is on exactly one list.
  claim every life in kind.lives {
    every limit: Hours {
      if has_limit(history, advice, life, limit)
          and unseen_since(history, life) is some(last_record) {
        is_listed(result.due, life, limit) != result.unseen.has(Unseen { life, limit, last_record })
      }
    }
  }

  Watchlist {
    due: due_parts(history, kind, advice, until),
    unseen: unseen_parts(history, kind, advice, until),
  }
}
