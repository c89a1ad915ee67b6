// Joins each part's spells into lives. A life runs from new, or from a repair, to a failure or to
// the last that's known of the part.
part proofs/lives

import time
import ./earlier_use
import ./meters { Basis, Odometer, Point, Use, no_use }
import ./records { Hours, Logbook, Note, Part, Record }
import ./spells { Spell }
import ./tracking

// A spell, with its dates and the hours that its device ran meanwhile.
pub data Leg {
  spell: Spell,
  from: time.Date,
  to: time.Date?,
  use: Use,
  is_after_repair: Bool = false,  // The repair may be on record, or inferred from a failure.
}

pub table Fate | label: Str {
  in_use       | "in use"
  failed       | "failed"
  precaution   | "removed as a precaution"
  working      | "removed working"
  unexplained  | "removed unexplained"
}

pub fn Leg.fate(self) -> Fate {
  end = @spell.end else return :in_use
  match end.reason {
    :failed => :failed
    :precaution => :precaution
    :working => :working
    :unknown => :unexplained
  }
}

// `earlier` is what the part ran before the records began. It's in no leg, since no device ran it.
pub data Life { part: Text, is_repaired: Bool, earlier: Use, legs: List<Leg> } where legs.size > 0

pub fn Life.last_leg(self) -> read Leg { @legs[@legs.size - 1] }

pub fn Life.fate(self) -> Fate {
  // A part that's still in its slot, or came out for any other reason, isn't a failure.
  claim (result == :failed)
    == (@legs[@legs.size - 1].spell.end is some(end) and end.reason == :failed)

  @last_leg().fate()
}

// If the basis is unknown, these are just the hours that are known.
pub fn Life.hours(self) -> Hours {
  claim result.units == @earlier.hours.units + @legs.sum(leg => leg.use.hours.units)

  @earlier.hours + @legs.sum(leg => leg.use.hours)
}

pub fn Life.basis(self) -> Basis {
  claim (result == :unknown)
    == (@earlier.basis == :unknown or @legs.any(leg => leg.use.basis == :unknown))
  claim (result == :read) == (@earlier.basis == :read and @legs.all(leg => leg.use.basis == :read))

  var basis = @earlier.basis
  for leg in @legs { basis = meters.worse(basis, leg.use.basis) }
  basis
}

pub data History {
  lives: List<Life>,  // In the order in which they began.
  parts: Map<Text, Part>,
  notes: List<Note>,  // By line.
  record_count: Size,
  inferred_removals: Size,  // Some end a spell that's in no life.
  last_date: time.Date?,
  last_seen: Map<Text, time.Date>,  // The date of the last row that names each device.
  odometers: Map<Text, Odometer>,
}

pub fn History.kind_of(self, life: Life) -> Str { @parts[life.part].kind }

pub fn History.supplier_of(self, life: Life) -> Str { @parts[life.part].supplier else "unknown" }

// The hundredths of an hour that a spell's own device ran while the part was there.
spec fn ran_during(spell: Spell, log: [Record], odometers: Map<Text, Odometer>) -> Int {
  odometer = odometers.get(spell.slot.device) else return 0
  last = if spell.end is some(end) {
    odometer.total_by(log, end.step)
  } else {
    odometer.final_total()
  }

  last - odometer.total_by(log, spell.from)
}

// Days that can't be estimated never pass for days without use.
spec fn is_counted_or_unknown(leg: Leg, log: [Record], odometers: Map<Text, Odometer>) -> Bool {
  end = leg.spell.end else return true
  leg.use.basis == :unknown
    or (odometers.get(leg.spell.slot.device) is some(odometer)
      and log.get(end.step) is some(record)
      and odometer.can_tell(record.date))
}

// The only spell that's in no life is one from a repair in place to a removal that day, and then
// only if it would count the fault twice, or has no hours.
spec fn is_set_aside(spell: Spell, log: [Record], odometers: Map<Text, Odometer>) -> Bool {
  spell.start == :repaired_in_place
    and spell.end is some(end)
    and log.get(end.step)?.date == log.get(spell.from)?.date
    and (end.reason == :failed or ran_during(spell, log, odometers) == 0)
}

fn measure(spell: Spell, log: [Record], odometer: Odometer) -> Leg {
  from = Point { step: spell.from, date: log[spell.from].date }
  to = spell.end.map(end => Point { step: end.step, date: log[end.step].date })
  var use = odometer.use_between(from, to else odometer.last_point())
  if spell.end?.is_recorded == false { use.basis = meters.worse(use.basis, :estimated) }
  if spell.start == :unrecorded { use.basis = :unknown }
  Leg { spell, from: from.date, to: to?.date, use }
}

// A spell from a repair to a removal that day is no second failure, but may hold hours of use.
fn counts_toward_life(log: [Record], leg: Leg) -> Bool {
  not tracking.is_same_fault(log, leg.spell) or (leg.use.hours > 0 and not leg.spell.has_failed())
}

fn note_second_failure(log: [Record], leg: Leg, edit notes: List<Note>) {
  spell = leg.spell
  end = spell.end else panic("a failed spell has ended")
  notes.push(Note {
    line: log[spell.from].line,
    text: "{spell.part} failed twice that day, which counts as once",
  })

  if leg.use.hours > 0 {
    hours = records.exact(leg.use.hours)
    text = "{spell.part}'s hours since that day's repair are set aside: {hours}"
    notes.push(Note { line: log[end.step].line, text })
  }
}

// Whether the last of these legs that's this part's ended in a failure.
spec fn last_failed(legs: [Leg], part: Str) -> Bool {
  legs.find_last_where(leg => leg.spell.part == part) is some(last)
    and legs[last].spell.has_failed()
}

spec fn are_repairs_marked(legs: [Leg]) -> Bool {
  every i, leg in legs {
    leg.is_after_repair == (follows_repair(leg) or last_failed(legs[..i], leg.spell.part))
  }
}

// How a part's legs so far have left it.
type Condition =
  | sound
  | broken
  | mended  // It failed, and the leg that followed its repair was set aside.

// Returns the legs that the lives are made of, and marks those that come after a repair. A part
// that has failed and is in a slot again must have been repaired.
fn settle_repairs(
  all_spells: [Spell],
  log: [Record],
  odometers: Map<Text, Odometer>,
  edit notes: List<Note>,
) -> List<Leg> {
  claim result.map(leg => leg.spell)
    == all_spells.filter(spell => not is_set_aside(spell, log, odometers))

  // A part gains its device's hours while it's there, and none on the shelf.
  claim every leg in result { leg.use.hours.units == ran_during(leg.spell, log, odometers) }
  claim every leg in result { is_counted_or_unknown(leg, log, odometers) }

  // A part that turned up in a slot never passes for one whose hours are known.
  claim every leg in result { leg.spell.start != :unrecorded or leg.use.basis == :unknown }
  claim are_repairs_marked(result)

  var kept = List<Leg>(), conditions = Map<Text, Condition>()
  for spell in all_spells {
    leg = measure(spell, log, odometers[spell.slot.device])
    edit condition = conditions.get_or_insert(spell.part, :sound)
    if counts_toward_life(log, leg) {
      if condition == :broken and not spell.follows_repair() {
        text = "{spell.part} had failed, so it must have been repaired"
        notes.push(Note { line: log[spell.from].line, text })
      }

      is_after_repair = condition != :sound or spell.follows_repair()
      condition = if spell.has_failed() { :broken } else { :sound }
      kept.push(Leg { ..leg, is_after_repair })
    } else if spell.has_failed() {
      note_second_failure(log, leg, edit notes)
    } else if condition == :broken {
      condition = :mended
    }
  }

  kept
}

spec fn follows_repair(leg: Leg) -> Bool {
  leg.spell.is_mended or leg.spell.start == :repaired_in_place
}

pub spec fn ended_in_failure(life: Life) -> Bool {
  life.legs[life.legs.size - 1].spell.has_failed()
}

// The legs of all of a part's lives, end to end.
spec fn legs_of(lives: [Life], part: Str) -> [Leg] {
  lives.flat_map(life => if life.part == part { life.legs } else { [] })
}

// Whether the life at this position is its part's first.
spec fn is_first(lives: [Life], j: Int) -> Bool {
  lives.get(j) is some(life) and every i in 0..j { lives[i].part != life.part }
}

fn restart_text(part: Str) -> Text {
  "{part} was repaired without having failed, so its hours start again"
}

// A part's hours never start again without a failure, or a note on the row where they do.
spec fn restarts_are_told(lives: [Life], log: [Record], notes: [Note]) -> Bool {
  every j, life in lives {
    every i in 0..j {
      if lives[i].part == life.part and every k in i + 1..j { lives[k].part != life.part } {
        ended_in_failure(lives[i]) or any note in notes {
          log.get(life.legs[0].spell.from)?.line == note.line
            and note.text == restart_text(life.part)
        }
      }
    }
  }
}

fn join_legs(
  legs: [Leg],
  earlier_uses: Map<Text, Use>,
  log: [Record],
  edit notes: List<Note>,
) -> List<Life> {
  proved require are_repairs_marked(legs)

  // A part's lives hold every one of its legs, once and in order.
  claim every part: Text {
    legs_of(result, part) == legs.filter(leg => leg.spell.part == part)
  }

  // Only a failure or a repair begins another life, so a part that just moves keeps the one it has.
  claim every j, life in result {
    every i in 0..j {
      if result[i].part == life.part and every k in i + 1..j { result[k].part != life.part } {
        ended_in_failure(result[i]) or follows_repair(life.legs[0])
      }
    }
  }

  claim restarts_are_told(result, log, notes)

  // A life is a new part's just if it's the part's first, and no repair came before it.
  claim every j, life in result {
    life.is_repaired
      == (follows_repair(life.legs[0]) or any i in 0..j { result[i].part == life.part })
  }

  // Earlier use counts once, in the part's first life.
  claim every j, life in result {
    life.earlier
      == if is_first(result, j) { earlier_uses.get(life.part) else no_use } else { no_use }
  }

  // No life goes on across a repair.
  claim every life in result {
    every i in 1..life.legs.size { not follows_repair(life.legs[i]) }
  }

  // A life holds only its own part's legs, and none after a failure.
  claim every life in result {
    every i, leg in life.legs {
      leg.spell.part == life.part and (i == life.legs.size - 1 or not leg.spell.has_failed())
    }
  }

  // No failure is lost or counted twice.
  claim result.count(life => life.legs[life.legs.size - 1].spell.has_failed())
    == legs.count(leg => leg.spell.has_failed())

  var lives = List<Life>(), latest = Map<Text, Size>()
  for done, leg in legs {
    invariant every part, index in latest { index < lives.size and lives[index].part == part }
    invariant every i, life in lives { latest.get(life.part) is some(index) and i <= index }
    invariant restarts_are_told(lives, log, notes)

    // No leg so far has been lost.
    invariant every part: Text {
      legs_of(lives, part) == legs[..done].filter(earlier => earlier.spell.part == part)
    }

    invariant lives.count(life => life.legs[life.legs.size - 1].spell.has_failed())
      == legs[..done].count(earlier => earlier.spell.has_failed())

    part = leg.spell.part
    previous = latest.get(part)
    if previous is some(index) and not leg.is_after_repair {
      spec before = lives
      lives[index].legs.push(leg)
      prove every other: Text {
        legs_of(lives, other) == legs_of(before, other) + if other == part { [leg] } else { [] }
      } by {
        last_life_grows(before, lives, index, leg, other)
      }
    } else {
      if previous is some(index) and lives[index].fate() != :failed {
        notes.push(Note { line: log[leg.spell.from].line, text: restart_text(part) })
      }

      earlier = if previous is none { earlier_uses.get(part) else no_use } else { no_use }
      latest[part] = lives.size
      lives.push(Life { part, is_repaired: leg.is_after_repair, earlier, legs: [leg] })
    }
  }

  lives
}

spec fn are_lives_of(
  lives: [Life],
  all_spells: [Spell],
  log: [Record],
  odometers: Map<Text, Odometer>,
) -> Bool {
  every part: Text {
    legs = legs_of(lives, part)
    legs.map(leg => leg.spell) == all_spells.filter(
      spell => spell.part == part and not is_set_aside(spell, log, odometers)
    )
      and every leg in legs {
        leg.use.hours.units == ran_during(leg.spell, log, odometers)
          and is_counted_or_unknown(leg, log, odometers)
      }
  }
}

// A part's first life has the earlier use that the records give, and its other lives have none.
spec fn count_earlier_use_once(
  lives: [Life],
  log: [Record],
  odometers: Map<Text, Odometer>,
) -> Bool {
  every j, life in lives {
    if is_first(lives, j) {
      earlier_use.is_of(life.part, log, odometers, life.earlier)
    } else {
      life.earlier.hours == 0 and life.earlier.basis == :read
    }
  }
}

// The records are as they were written, except that a removal has no reading if it's dated after
// its part left.
spec fn lacks_just_late_readings(log: [Record], written: [Record], all_spells: [Spell]) -> Bool {
  log.size == written.size and every step, record in written {
    is_late = tracking.is_late_reading(written, record, step, all_spells)
    log[step] == if is_late { Record { ..record, hours: none } } else { record }
  }
}

pub fn rebuild(take written: Logbook) -> History {
  proved require records.are_by_date(written.records)

  // The lives are made of just the spells and the hours that these records give.
  claim any meters.odometers(read_from, _) returned odometers {
    any tracking.follow_parts(followed, _) returned tracks {
      log = read_from.records
      followed == old written.records
        and lacks_just_late_readings(log, followed, tracks.ledger.spells)
        and identical(result.odometers, odometers)
        and are_lives_of(result.lives, tracks.ledger.spells, log, odometers)
        and count_earlier_use_once(result.lives, log, odometers)
    }
  }

  claim restarts_are_told(result.lives, old written.records, result.notes)
  claim result.last_date == (old written.records).last()?.date
  claim every device: Text {
    result.last_seen.get(device) == records.last_row_date(old written.records, device)
  }

  // The parts are followed before the meters are read, since a removal's reading counts only on the
  // day that its part left, and it takes the spells to tell that day. No reading moves a part.
  var tracking_notes = List<Note>()
  tracks = tracking.follow_parts(written.records, edit tracking_notes)
  ledger = tracks.ledger
  book = written.without_readings(tracks.late_readings)

  var notes = book.notes
  odometers = meters.odometers(book, edit notes)
  notes.append(tracking_notes)  // A row's notes about its meter come first.
  legs = settle_repairs(ledger.spells, book.records, odometers, edit notes)
  earlier_uses = earlier_use.by_part(book.records, odometers, edit notes)
  lives = join_legs(legs, earlier_uses, book.records, edit notes)
  prove every part: Text {
    legs_of(lives, part).map(leg => leg.spell) == ledger.spells.filter(
      spell => spell.part == part and not is_set_aside(spell, book.records, odometers)
    )
  } by {
    own_spells_are_kept(legs, ledger.spells, book.records, odometers, part)
  }

  notes.sort_by_int(note => note.line)
  History {
    lives,
    parts: book.parts,
    notes,
    record_count: book.records.size + book.copies,
    inferred_removals: ledger.spells.count(spell => spell.end?.is_recorded == false),
    last_date: book.records.last()?.date,
    last_seen: book.last_seen(),
    odometers,
  }
}
