// Joins each part's spells into lives. A life runs from new, or from a repair, to a failure or to
// the last that's known of the part.
part proofs/lives

import time
import ./earlier_use
import ./meters { Basis, Odometer, Point, Use, no_use }
import ./records { Hours, Logbook, Note, Part, Record }
import ./spells { Spell }
import ./tracking

// A spell as it was tracked, with its dates and the hours that its device ran meanwhile.
pub data MeasuredSpell {
  tracked: Spell,
  from: time.Date,
  to: time.Date?,
  use: Use,
  is_after_repair: Bool = false,  // The repair may be on record, or inferred from a failure.
}

pub table Fate | label: Str {
  in_use       | "in use"
  failed       | "failed"
  precaution   | "removed as a precaution"
  working      | "removed working"
  unexplained  | "removed unexplained"
}

pub fn MeasuredSpell.fate(self) -> Fate {
  end = @tracked.end else return :in_use
  match end.reason {
    :failed => :failed
    :precaution => :precaution
    :working => :working
    :unknown => :unexplained
  }
}

// `earlier` is what the part ran before the records began. It's in no spell, since no device ran
// it.
pub data Life { part: Text, is_repaired: Bool, earlier: Use, spells: List<MeasuredSpell> }
  where spells.size > 0

pub fn Life.last_spell(self) -> read MeasuredSpell { @spells[@spells.size - 1] }

pub fn Life.fate(self) -> Fate {
  // A part that's still in its slot, or came out for any other reason, isn't a failure.
  claim (result == :failed)
    == (@spells[@spells.size - 1].tracked.end is some(end) and end.reason == :failed)

  @last_spell().fate()
}

// If the basis is unknown, these are just the hours that are known.
pub fn Life.hours(self) -> Hours {
  claim result.units == @earlier.hours.units + @spells.sum(spell => spell.use.hours.units)

  @earlier.hours + @spells.sum(spell => spell.use.hours)
}

pub fn Life.basis(self) -> Basis {
  claim (result == :unknown)
    == (@earlier.basis == :unknown or @spells.any(spell => spell.use.basis == :unknown))
  claim (result == :read)
    == (@earlier.basis == :read and @spells.all(spell => spell.use.basis == :read))

  var basis = @earlier.basis
  for spell in @spells { basis = meters.worse(basis, spell.use.basis) }
  basis
}

pub data History {
  lives: List<Life>,  // In the order in which they began.
  parts: Map<Text, Part>,
  notes: List<Note>,  // By line.
  record_count: Size,
  inferred_removals: Size,  // Some end a spell that's in no life.
  last_date: time.Date?,
  last_seen: Map<Text, time.Date>,  // The date of the last row that names each device.
  odometers: Map<Text, Odometer>,
}

pub fn History.kind_of(self, life: Life) -> Str { @parts[life.part].kind }

pub fn History.supplier_of(self, life: Life) -> Str { @parts[life.part].supplier else "unknown" }

// The hundredths of an hour that a spell's own device ran while the part was there.
spec fn ran_during(spell: Spell, log: [Record], odometers: Map<Text, Odometer>) -> Int {
  odometer = odometers.get(spell.slot.device) else return 0
  last = if spell.end is some(end) {
    odometer.total_by(log, end.tick)
  } else {
    odometer.final_total()
  }

  last - odometer.total_by(log, spell.from)
}

// Days that can't be estimated never pass for days without use.
spec fn is_counted_or_unknown(
  spell: MeasuredSpell,
  log: [Record],
  odometers: Map<Text, Odometer>,
) -> Bool {
  end = spell.tracked.end else return true
  spell.use.basis == :unknown
    or (odometers.get(spell.tracked.slot.device) is some(odometer)
      and log.get(end.tick) is some(record)
      and odometer.can_tell(record.date))
}

// The only spell that's in no life is one from a repair in place to a removal that day, and then
// only if it would count the fault twice, or has no hours.
spec fn is_set_aside(spell: Spell, log: [Record], odometers: Map<Text, Odometer>) -> Bool {
  spell.start == :repaired_in_place
    and spell.end is some(end)
    and log.get(end.tick)?.date == log.get(spell.from)?.date
    and (end.reason == :failed or ran_during(spell, log, odometers) == 0)
}

fn measure(tracked: Spell, log: [Record], odometer: Odometer) -> MeasuredSpell {
  from = Point { tick: tracked.from, date: log[tracked.from].date }
  to = tracked.end.map(end => Point { tick: end.tick, date: log[end.tick].date })
  var use = odometer.use_between(from, to else odometer.last_point())
  if tracked.end?.is_recorded == false { use.basis = meters.worse(use.basis, :estimated) }
  if tracked.start == :unrecorded { use.basis = :unknown }
  MeasuredSpell { tracked, from: from.date, to: to?.date, use }
}

// A spell from a repair to a removal that day is no second failure, but may hold hours of use.
fn counts_toward_life(log: [Record], spell: MeasuredSpell) -> Bool {
  not tracking.is_same_fault(log, spell.tracked)
    or (spell.use.hours > 0 and not spell.tracked.has_failed())
}

fn note_second_failure(log: [Record], spell: MeasuredSpell, edit notes: List<Note>) {
  tracked = spell.tracked
  end = tracked.end else panic("a failed spell has ended")
  notes.push(Note {
    line: log[tracked.from].line,
    text: "{tracked.part} failed twice that day, which counts as once",
  })

  if spell.use.hours > 0 {
    hours = records.exact(spell.use.hours)
    text = "{tracked.part}'s hours since that day's repair are set aside: {hours}"
    notes.push(Note { line: log[end.tick].line, text })
  }
}

// Whether the last of these spells that's this part's ended in a failure.
spec fn last_failed(spells: [MeasuredSpell], part: Str) -> Bool {
  spells.find_last_where(spell => spell.tracked.part == part) is some(last)
    and spells[last].tracked.has_failed()
}

spec fn are_repairs_marked(spells: [MeasuredSpell]) -> Bool {
  every i, spell in spells {
    spell.is_after_repair == (follows_repair(spell) or last_failed(spells[..i], spell.tracked.part))
  }
}

// How a part's spells so far have left it.
type Condition =
  | sound
  | broken
  | mended  // It failed, and the spell that followed its repair was set aside.

// Returns the spells that the lives are made of, and marks those that come after a repair. A part
// that has failed and is in a slot again must have been repaired.
fn settle_repairs(
  all_spells: [Spell],
  log: [Record],
  odometers: Map<Text, Odometer>,
  edit notes: List<Note>,
) -> List<MeasuredSpell> {
  claim result.map(spell => spell.tracked)
    == all_spells.filter(spell => not is_set_aside(spell, log, odometers))

  // A part gains its device's hours while it's there, and none on the shelf.
  claim every spell in result {
    spell.use.hours.units == ran_during(spell.tracked, log, odometers)
  }

  claim every spell in result { is_counted_or_unknown(spell, log, odometers) }

  // A part that turned up in a slot never passes for one whose hours are known.
  claim every spell in result {
    spell.tracked.start != :unrecorded or spell.use.basis == :unknown
  }

  claim are_repairs_marked(result)

  var kept = List<MeasuredSpell>(), conditions = Map<Text, Condition>()
  for done, tracked in all_spells {
    invariant kept.map(other => other.tracked)
      == all_spells[..done].filter(other => not is_set_aside(other, log, odometers))

    invariant are_repairs_marked(kept)
    invariant every part: Text {
      ((conditions.get(part) else :sound) != :sound) == last_failed(kept, part)
    }

    spell = measure(tracked, log, odometers[tracked.slot.device])
    edit condition = conditions.get_or_insert(tracked.part, :sound)
    if counts_toward_life(log, spell) {
      if condition == :broken and not tracked.follows_repair() {
        text = "{tracked.part} had failed, so it must have been repaired"
        notes.push(Note { line: log[tracked.from].line, text })
      }

      is_after_repair = condition != :sound or tracked.follows_repair()
      condition = if tracked.has_failed() { :broken } else { :sound }
      kept.push(MeasuredSpell { ..spell, is_after_repair })
    } else if tracked.has_failed() {
      note_second_failure(log, spell, edit notes)
    } else if condition == :broken {
      condition = :mended
    }
  }

  kept
}

spec fn follows_repair(spell: MeasuredSpell) -> Bool {
  spell.tracked.is_mended or spell.tracked.start == :repaired_in_place
}

pub spec fn ended_in_failure(life: Life) -> Bool {
  life.spells[life.spells.size - 1].tracked.has_failed()
}

// The spells of all of a part's lives, end to end.
spec fn spells_of(lives: [Life], part: Str) -> [MeasuredSpell] {
  lives.flat_map(life => if life.part == part { life.spells } else { [] })
}

// Whether the life at this position is its part's first.
spec fn is_first(lives: [Life], j: Int) -> Bool {
  lives.get(j) is some(life) and every i in 0..j { lives[i].part != life.part }
}

fn restart_text(part: Str) -> Text {
  "{part} was repaired without having failed, so its hours start again"
}

// A part's hours never start again without a failure, or a note on the row where they do.
spec fn restarts_are_told(lives: [Life], log: [Record], notes: [Note]) -> Bool {
  every j, life in lives {
    every i in 0..j {
      if lives[i].part == life.part and every k in i + 1..j { lives[k].part != life.part } {
        ended_in_failure(lives[i]) or any note in notes {
          log.get(life.spells[0].tracked.from)?.line == note.line
            and note.text == restart_text(life.part)
        }
      }
    }
  }
}

fn join_spells(
  spells: [MeasuredSpell],
  earlier_uses: Map<Text, Use>,
  log: [Record],
  edit notes: List<Note>,
) -> List<Life> {
  proved require are_repairs_marked(spells)

  // A part's lives hold every one of its spells, once and in order.
  claim every part: Text {
    spells_of(result, part) == spells.filter(spell => spell.tracked.part == part)
  }

  // Only a failure or a repair begins another life, so a part that just moves keeps the one it has.
  claim every j, life in result {
    every i in 0..j {
      if result[i].part == life.part and every k in i + 1..j { result[k].part != life.part } {
        ended_in_failure(result[i]) or follows_repair(life.spells[0])
      }
    }
  }

  claim restarts_are_told(result, log, notes)

  // A life is a new part's just if it's the part's first, and no repair came before it.
  claim every j, life in result {
    life.is_repaired
      == (follows_repair(life.spells[0]) or any i in 0..j { result[i].part == life.part })
  }

  // Earlier use counts once, in the part's first life.
  claim every j, life in result {
    life.earlier
      == if is_first(result, j) { earlier_uses.get(life.part) else no_use } else { no_use }
  }

  // No life goes on across a repair.
  claim every life in result {
    every i in 1..life.spells.size { not follows_repair(life.spells[i]) }
  }

  // A life holds only its own part's spells, and none after a failure.
  claim every life in result {
    every i, spell in life.spells {
      spell.tracked.part == life.part
        and (i == life.spells.size - 1 or not spell.tracked.has_failed())
    }
  }

  // No failure is lost or counted twice.
  claim result.count(life => life.spells[life.spells.size - 1].tracked.has_failed())
    == spells.count(spell => spell.tracked.has_failed())

  var lives = List<Life>(), latest = Map<Text, Size>()
  for done, spell in spells {
    invariant every part, index in latest { index < lives.size and lives[index].part == part }
    invariant every i, life in lives { latest.get(life.part) is some(index) and i <= index }
    invariant restarts_are_told(lives, log, notes)
    invariant every part: Text {
      last_failed(spells[..done], part)
        == (latest.get(part) is some(index) and ended_in_failure(lives[index]))
    }

    // No spell so far has been lost.
    invariant every part: Text {
      spells_of(lives, part) == spells[..done].filter(earlier => earlier.tracked.part == part)
    }

    invariant lives.count(life => life.spells[life.spells.size - 1].tracked.has_failed())
      == spells[..done].count(earlier => earlier.tracked.has_failed())

    part = spell.tracked.part
    previous = latest.get(part)
    if previous is some(index) and not spell.is_after_repair {
      spec before = lives
      lives[index].spells.push(spell)
      prove every other: Text {
        spells_of(lives, other)
          == spells_of(before, other) + if other == part { [spell] } else { [] }
      } by {
        last_life_grows(before, lives, index, spell, other)
      }
    } else {
      if previous is some(index) and lives[index].fate() != :failed {
        notes.push(Note { line: log[spell.tracked.from].line, text: restart_text(part) })
      }

      earlier = if previous is none { earlier_uses.get(part) else no_use } else { no_use }
      latest[part] = lives.size
      lives.push(Life { part, is_repaired: spell.is_after_repair, earlier, spells: [spell] })
    }
  }

  lives
}

spec fn are_lives_of(
  lives: [Life],
  all_spells: [Spell],
  log: [Record],
  odometers: Map<Text, Odometer>,
) -> Bool {
  every part: Text {
    spells = spells_of(lives, part)
    spells.map(spell => spell.tracked) == all_spells.filter(
      spell => spell.part == part and not is_set_aside(spell, log, odometers)
    )
      and every spell in spells {
        spell.use.hours.units == ran_during(spell.tracked, log, odometers)
          and is_counted_or_unknown(spell, log, odometers)
      }
  }
}

// A part's first life has the earlier use that the records give, and its other lives have none.
spec fn count_earlier_use_once(
  lives: [Life],
  log: [Record],
  odometers: Map<Text, Odometer>,
) -> Bool {
  every j, life in lives {
    if is_first(lives, j) {
      earlier_use.is_of(life.part, log, odometers, life.earlier)
    } else {
      life.earlier.hours == 0 and life.earlier.basis == :read
    }
  }
}

// The records are as they were written, except that a removal has no reading if it's dated after
// its part left.
spec fn lacks_just_late_readings(log: [Record], written: [Record], all_spells: [Spell]) -> Bool {
  log.size == written.size and every tick, record in written {
    is_late = tracking.is_late_reading(written, record, tick, all_spells)
    log[tick] == if is_late { Record { ..record, hours: none } } else { record }
  }
}

pub fn rebuild(take written: Logbook) -> History {
  proved require records.are_by_date(written.records)

  // The lives are made of just the spells and the hours that these records give.
  claim any meters.odometers(read_from, _) returned odometers {
    any tracking.follow_parts(followed, _) returned tracks {
      log = read_from.records
      followed == old written.records
        and lacks_just_late_readings(log, followed, tracks.ledger.spells)
        and identical(result.odometers, odometers)
        and are_lives_of(result.lives, tracks.ledger.spells, log, odometers)
        and count_earlier_use_once(result.lives, log, odometers)
    }
  }

  claim restarts_are_told(result.lives, old written.records, result.notes)
  claim result.last_date == (old written.records).last()?.date
  claim every device: Text {
    result.last_seen.get(device) == records.last_row_date(old written.records, device)
  }

  // The parts are followed before the meters are read, since a removal's reading counts only on the
  // day that its part left, and it takes the spells to tell that day. No reading moves a part.
  var tracking_notes = List<Note>()
  tracks = tracking.follow_parts(written.records, edit tracking_notes)
  ledger = tracks.ledger
  book = written.without_readings(tracks.late_readings)

  var notes = book.notes
  odometers = meters.odometers(book, edit notes)
  notes.append(tracking_notes)  // A row's notes about its meter come first.
  spells = settle_repairs(ledger.spells, book.records, odometers, edit notes)
  earlier_uses = earlier_use.by_part(book.records, odometers, edit notes)
  lives = join_spells(spells, earlier_uses, book.records, edit notes)
  prove every part: Text {
    spells_of(lives, part).map(spell => spell.tracked) == ledger.spells.filter(
      spell => spell.part == part and not is_set_aside(spell, book.records, odometers)
    )
  } by {
    own_spells_are_kept(spells, ledger.spells, book.records, odometers, part)
  }

  notes.sort_by_int(note => note.line)
  History {
    lives,
    parts: book.parts,
    notes,
    record_count: book.records.size + book.copies,
    inferred_removals: ledger.spells.count(spell => spell.end?.is_recorded == false),
    last_date: book.records.last()?.date,
    last_seen: book.last_seen(),
    odometers,
  }
}
