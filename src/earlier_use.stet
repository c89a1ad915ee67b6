// Works out what each part had run before the records began.
import time
import ./meters { Odometer, Use, no_use, unknown_use }
import ./records { EarlierUse, Event, Note, Record }

// A service doesn't put a part on record.
spec fn puts_on_record(event: Event, part: Str) -> Bool {
  event is :fit(named, _, _) | :remove(named, _, _) | :repair(named, _) and named == part
}

// Whether this is the use that a record gives its part. Only a fitting can give any.
spec fn is_given_by(record: Record, odometers: Map<Text, Odometer>, use: Use) -> Bool {
  :fit(_, slot, some(given)) = record.event else return use.hours == 0 and use.basis == :read
  match given {
    :hours(hours) => use.hours == hours and use.basis == :read
    :unknown => use.hours == 0 and use.basis == :unknown
    :since(date) if date == record.date => use.hours == 0 and use.basis == :read
    :since(date) => odometers.get(slot.device) is some(odometer)
      and odometer.estimates(record.date.day_number() - date.day_number(), use)
  }
}

// A part's earlier use is what its first fitting, removal or repair gives. No later row changes it.
pub spec fn is_of(part: Str, log: [Record], odometers: Map<Text, Odometer>, use: Use) -> Bool {
  first = log.find_where(record => puts_on_record(record.event, part))
    else return use.hours == 0 and use.basis == :read

  is_given_by(log[first], odometers, use)
}

fn measure(given: EarlierUse, fitted: time.Date, odometer: Odometer) -> Use {
  match given {
    :hours(hours) => Use { hours, basis: :read }
    :since(date) if date == fitted => no_use
    :since(date) => odometer.estimate(time.days_between(date, fitted))
    :unknown => unknown_use
  }
}

// Leaves out the parts for which no value counts.
pub fn by_part(
  log: [Record],
  odometers: Map<Text, Odometer>,
  edit notes: List<Note>,
) -> Map<Text, Use> {
  claim every part: Text { is_of(part, log, odometers, result.get(part) else no_use) }

  var uses = Map<Text, Use>(), on_record = Set<Text>()
  for record in log {
    if record.event is :fit(part, slot, some(given)) {
      if on_record.has(part) {
        text = "{part} is already on record, so this earlier use is set aside"
        notes.push(Note { line: record.line, text })
      } else {
        uses[part] = measure(given, record.date, odometers[slot.device])
      }
    }

    if record.event is :fit(part, _, _) | :remove(part, _, _) | :repair(part, _) {
      _ = on_record.add(part)
    }
  }

  uses
}
