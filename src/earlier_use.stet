// Works out what each part had run before the records began.
import time
import ./meters { Odometer, Use, no_use, unknown_use }
import ./records { EarlierUse, Event, Note, Record }

// A service doesn't put a part on record.
spec fn puts_on_record(event: Event, part: Str) -> Bool {
  event is :fit(named, _, _) | :remove(named, _, _) | :repair(named, _) and named == part
}

// Whether this is the use that a record gives its part. Only a fitting can give any.
spec fn is_given_by(record: Record, odometers: Map<Text, Odometer>, use: Use) -> Bool {
  :fit(_, slot, some(given)) = record.event else return use.hours == 0 and use.basis == :read
  match given {
    :hours(hours) => use.hours == hours and use.basis == :read
    :unknown => use.hours == 0 and use.basis == :unknown
    :since(date) if date == record.date => use.hours == 0 and use.basis == :read
    :since(date) => odometers.get(slot.device) is some(odometer)
      and odometer.estimates(record.date.day_number() - date.day_number(), use)
  }
}

// A part's earlier use is what its first fitting, removal or repair gives. No later row changes it.
pub spec fn is_of(part: Str, log: [Record], odometers: Map<Text, Odometer>, use: Use) -> Bool {
  first = log.find_where(record => puts_on_record(record.event, part))
    else return use.hours == 0 and use.basis == :read

  is_given_by(log[first], odometers, use)
}

fn set_aside_text(part: Str) -> Text {
  "{part} is already on record, so this earlier use is set aside"
}

// Each value for a part that's already on record has a note on its row.
spec fn late_values_are_told(log: [Record], notes: [Note]) -> Bool {
  every tick, record in log {
    if record.event is :fit(part, _, some(_))
        and any i in 0..tick { puts_on_record(log[i].event, part) } {
      any note in notes {
        note.line == record.line and note.text == set_aside_text(part)
      }
    }
  }
}

fn measure(given: EarlierUse, fitted: time.Date, odometer: Odometer) -> Use {
  match given {
    :hours(hours) => Use { hours, basis: :read }
    :since(date) if date == fitted => no_use
    :since(date) => odometer.estimate(time.days_between(date, fitted))
    :unknown => unknown_use
  }
}

// Leaves out the parts for which no value counts.
pub fn by_part(
  log: [Record],
  odometers: Map<Text, Odometer>,
  edit notes: List<Note>,
) -> Map<Text, Use> {
  claim every part: Text { is_of(part, log, odometers, result.get(part) else no_use) }
  claim late_values_are_told(log, notes)

  // Records that give no earlier use needn't pay for a set of all their parts.
  if not log.any(record => record.event is :fit(_, _, some(_))) { return Map() }

  var uses = Map<Text, Use>(), on_record = Set<Text>()
  for done, record in log {
    invariant every part: Text {
      on_record.has(part) == log[..done].any(before => puts_on_record(before.event, part))
    }

    invariant every part: Text {
      is_of(part, log[..done], odometers, uses.get(part) else no_use)
    }

    invariant late_values_are_told(log[..done], notes)

    if record.event is :fit(part, slot, some(given)) {
      if on_record.has(part) {
        notes.push(Note { line: record.line, text: set_aside_text(part) })
      } else {
        uses[part] = measure(given, record.date, odometers[slot.device])
      }
    }

    if record.event is :fit(part, _, _) | :remove(part, _, _) | :repair(part, _) {
      _ = on_record.add(part)
    }
  }

  uses
}
