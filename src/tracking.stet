// Follows the parts through the records, and fills in what nobody wrote down.
part tracking_rules, proofs/tracking

import time
import ./records { Event, Note, Reason, Record, Slot }
import ./spells { End, Ledger, Start, Spell, covers, is_over_by }

// How far apart two records of one event may be. For this long:
// - after a spell ends, a removal or a repair is about it, even if the part is elsewhere by then;
// - after a spell ends, its removal gets no note that the date is set aside;
// - after a spell's first removal, another is a repeat;
// - after the first repair of a part that was removed and has failed, another gets no note.
const paperwork_days = 7

fn is_soon_after(event: time.Date, written: time.Date) -> Bool {
  time.days_between(event, written) <= paperwork_days
}

// `spell` is the position of the spell that the part had left.
data RepairAfterRemoval { line: Size, date: time.Date, spell: Size }

type Tracker {
  ledger: Ledger = Ledger.new(),
  latest_there: Map<(Text, Slot), Size> = Map(),  // Each part's latest spell in each slot.
  mended: Set<Text> = Set(),                      // Repaired on the bench, and not fitted since.

  // By spell, the date of the row that confirmed its inferred removal.
  confirmed_on: Map<Size, time.Date> = Map(),
  repairs_after_removal: List<RepairAfterRemoval> = [],
  late_readings: List<Size> = [],  // As in Tracks.

  // The first two are by spell, so that a later row can withdraw them.
  inferred_removal_notes: Map<Size, Note> = Map(),
  inferred_failure_notes: Map<Size, Note> = Map(),
  notes: List<Note> = [],
}
  claim every key, i in @latest_there {
    i < @ledger.spells.size and @ledger.spells[i].part == key.0 and @ledger.spells[i].slot == key.1
  }
  claim every i, spell in @ledger.spells {
    @latest_there.get((spell.part, spell.slot)) is some(latest) and i <= latest
  }

fn Tracker.note(edit self, record: Record, text: Str) {
  @notes.push(Note { line: record.line, text })
}

fn Tracker.note_inferred(edit self, record: Record, index: Size, evidence: Str) {
  spell = @ledger.spells[index]
  text = "{spell.part} must have left {spell.slot} by {record.date}, since {evidence}"
  @inferred_removal_notes[index] = Note { line: record.line, text }
}

fn Tracker.put(edit self, record: Record, part: Str, slot: Slot, start: Start) -> Size {
  index = @ledger.spells.size
  @latest_there[(part, slot)] = index
  is_mended = @mended.swap_remove(part)
  for ended in @ledger.put(part, slot, start, is_mended) {
    has_moved = @ledger.spells[ended].part == part
    @note_inferred(record, ended, if has_moved { "it's in {slot}" } else { "{part} is there" })
  }

  index
}

fn Tracker.put_unrecorded(edit self, record: Record, part: Str, slot: Slot) -> Size {
  @note(record, "{part} was in {slot} with no fitting recorded, so its hours there are unknown")
  @put(record, part, slot, :unrecorded)
}

// Returns the spell that a removal is about, if that has already ended. An inferred removal waits
// for its row until the part is in another slot.
fn Tracker.ended_spell_for_removal(
  self,
  log: [Record],
  date: time.Date,
  part: Str,
  slot: Slot,
) -> Size? {
  index = try @latest_there.get((part, slot))
  end = try @ledger.spells[index].end
  is_awaited = not end.is_recorded and @ledger.latest_spell(part) == index
  removed_on = @confirmed_on.get(index) else log[end.tick].date
  if is_awaited or is_soon_after(removed_on, date) { index } else { none }
}

// Returns the spell that a repair is about, if the part has only just moved on from that slot.
fn Tracker.ended_spell_for_repair(
  self,
  log: [Record],
  date: time.Date,
  part: Str,
  slot: Slot,
) -> Size? {
  index = try @latest_there.get((part, slot))
  end = try @ledger.spells[index].end
  if is_soon_after(log[end.tick].date, date) { index } else { none }
}

fn Tracker.fit(edit self, record: Record, part: Str, slot: Slot) {
  if @ledger.current_spell(part, slot) is not none {
    @note(record, "{part} was already in {slot}, so it's taken to have stayed there")
  } else {
    _ = @put(record, part, slot, :fitted)
  }
}

// When a part is repaired in place, its removal or a second repair that day is more paperwork for
// the same fault.
pub fn is_same_fault(log: [Record], spell: Spell) -> Bool {
  end = spell.end else return false
  spell.start == :repaired_in_place and log[end.tick].date == log[spell.from].date
}

// Records a removal's reason, and notes it if that day's repair overrules it.
fn Tracker.settle_reason(edit self, log: [Record], record: Record, index: Size, reason: Reason) {
  reason_before = @ledger.spells[index].end?.reason
  if reason != :unknown { _ = @inferred_failure_notes.swap_remove(index) }
  @ledger.record_end(index, reason)

  spell = @ledger.spells[index]
  is_overruled = is_same_fault(log, spell) and spell.end?.reason is some(:working | :precaution)
  if is_overruled and spell.end?.reason != reason_before {
    @note(record, "{spell.part} was repaired that day, so it still counts as failed")
  }
}

// The removal of a spell that has ended is either the first row to say so, or a repeat.
fn Tracker.confirm_or_repeat(edit self, record: Record, index: Size) {
  spell = @ledger.spells[index]
  if spell.end?.is_recorded == true {
    @note(record, "{spell.part} had already left {spell.slot}, so the first reason given stands")
  } else {
    _ = @inferred_removal_notes.swap_remove(index)
    @confirmed_on[index] = record.date
  }
}

// A spell keeps the date of `ending`, the record at which it ended.
fn Tracker.settle_date(edit self, record: Record, index: Size, ending: Record) {
  if is_soon_after(ending.date, record.date) { return }
  spell = @ledger.spells[index]
  @note(
    record,
    "{spell.part} was out of {spell.slot} by {ending.date}, going by line {ending.line},"
      + " so this date is set aside",
  )
}

// The meter may have been read when the part came out, or when this was written.
fn Tracker.settle_reading(edit self, record: Record, part: Str, ending: Record) {
  if record.hours is not none and record.date > ending.date {
    @late_readings.push(@ledger.now)
    @note(record, "{part} had left before this date, so this reading is set aside")
  }
}

fn Tracker.remove(edit self, log: [Record], record: Record, part: Str, slot: Slot, reason: Reason) {
  if @ledger.current_spell(part, slot) is some(index) {
    @settle_reason(log, record, index, reason)
  } else if @ended_spell_for_removal(log, record.date, part, slot) is some(index) {
    end = @ledger.spells[index].end else panic("that spell has ended")
    @confirm_or_repeat(record, index)
    @settle_date(record, index, log[end.tick])
    @settle_reason(log, record, index, reason)
    @settle_reading(record, part, log[end.tick])
  } else {
    index = @put_unrecorded(record, part, slot)
    @ledger.record_end(index, reason)
  }
}

fn Tracker.repair_in_place(edit self, record: Record, index: Size, part: Str, slot: Slot) {
  @ledger.record_end(index, :failed)
  _ = @put(record, part, slot, :repaired_in_place)
}

// The repair explains a removal that had no reason, and leaves any other reason alone.
fn Tracker.repair_after_removal(edit self, record: Record, index: Size) {
  spell = @ledger.spells[index]
  if spell.end?.reason == :unknown {
    text = "{spell.part} was repaired, so it's taken to have failed in {spell.slot}"
    @inferred_failure_notes[index] = Note { line: record.line, text }
  }

  @repairs_after_removal.push(RepairAfterRemoval {
    line: record.line,
    date: record.date,
    spell: index,
  })

  @ledger.infer_failure(index)
}

fn Tracker.repair_on_bench(edit self, record: Record, part: Str) {
  _ = @mended.add(part)
  if @ledger.latest_spell(part) is some(index) {
    if @ledger.infer_removal(index) { @note_inferred(record, index, "it's on the bench") }
    @repair_after_removal(record, index)
  } else {
    @note(record, "{part} hasn't been in a device yet, so this repair isn't counted as a failure")
  }
}

fn Tracker.repair(edit self, log: [Record], record: Record, part: Str, place: Slot?) {
  proved require every spell in @ledger.spells {
    if spell.end is some(end) { end.tick < @ledger.now }
  }

  claim keeps_the_past(old @ledger.spells, @ledger.spells, @ledger.now)
  claim every i in 0..@ledger.spells.size {
    takes_reason(:repair(part, place), @ledger.now, old @ledger.spells, @ledger.spells, i)
  }

  slot = place else return @repair_on_bench(record, part)
  if @ledger.current_spell(part, slot) is some(index) {
    @repair_in_place(record, index, part, slot)
  } else if @ledger.latest_spell(part) is some(index) and @ledger.spells[index].slot == slot {
    @repair_on_bench(record, part)  // The record names the slot that the part came out of.
  } else if @ended_spell_for_repair(log, record.date, part, slot) is some(index) {
    @repair_after_removal(record, index)  // It has been fitted elsewhere since, and stays there.
  } else {
    index = @put_unrecorded(record, part, slot)
    @repair_in_place(record, index, part, slot)
  }
}

// These are known only at the end, since a removal's reason may be written after the repair.
fn Tracker.uncounted_repairs(self) -> List<Note> {
  var notes = List<Note>(), firsts = Map<Size, RepairAfterRemoval>()
  for repair in @repairs_after_removal {
    spell = @ledger.spells[repair.spell]
    first = firsts.get_or_insert(repair.spell, repair)
    if spell.has_failed() and is_soon_after(first.date, repair.date) { continue }
    cause = if spell.has_failed() {
      "hasn't been fitted since its repair on line {first.line}"
    } else {
      "left {spell.slot} for another reason"
    }

    notes.push(Note {
      line: repair.line,
      text: "{spell.part} {cause}, so this repair isn't counted as a failure",
    })
  }

  notes
}

fn Tracker.service(edit self, record: Record, part: Str, slot: Slot) {
  if @ledger.current_spell(part, slot) is none {
    @note(record, "{part} isn't known to be in {slot}, and a service doesn't move it")
  }
}

fn Tracker.apply(edit self, log: [Record], record: Record) {
  proved require log.get(@ledger.now)?.date == record.date

  // This is the first record at this tick.
  proved require every spell in @ledger.spells {
    if spell.end is some(end) { end.tick < @ledger.now }
  }

  claim @ledger.now == old @ledger.now
  claim keeps_the_past(old @ledger.spells, @ledger.spells, @ledger.now)

  // Every removal is about some spell.
  claim if record.event is :remove(_, _, _) {
    subject(record.event, @ledger.now, @ledger.spells) is not none
  }

  claim every i in 0..@ledger.spells.size {
    takes_reason(record.event, @ledger.now, old @ledger.spells, @ledger.spells, i)
  }

  claim @ledger.spells.size >= old @ledger.spells.size
  claim is_obeyed(record.event, @ledger.now, @ledger.spells)
  claim every i, spell in @ledger.spells {
    if i >= old @ledger.spells.size {
      can_begin(record.event, spell)
        and if spell.is_mended {
          i == old @ledger.spells.size and (old @mended).has(spell.part)
        }
    }
  }

  claim every spell in @ledger.spells {
    if spell.end?.tick == @ledger.now { can_end(record.event, spell) }
  }

  // A part is waiting to be fitted as repaired only from its repair to its next spell.
  claim every part in @mended {
    (record.event is :repair(repaired, _) and repaired == part)
      or ((old @mended).has(part)
        and every i, spell in @ledger.spells { i < old @ledger.spells.size or spell.part != part })
  }

  // It waits for all of that time, and then that spell is marked.
  claim if record.event is :repair(part, none) { @mended.has(part) }
  claim every part in old @mended {
    if @ledger.spells.get(old @ledger.spells.size) is some(spell) and spell.part == part {
      spell.is_mended
    } else {
      @mended.has(part)
    }
  }

  // A spell becomes a failure only by a record that says that its part broke.
  claim every i, spell in @ledger.spells {
    if spell.has_failed() {
      reports_failure(record.event, spell.part)
        or (i < old @ledger.spells.size
          and (old @ledger.spells)[i].has_failed()
          and (old @ledger.spells)[i].part == spell.part)
    }
  }

  // A removal from where the part is gets the reason that was written down.
  claim if record.event is :remove(part, slot, reason) {
    every i, spell in old @ledger.spells {
      if spell.end is none and spell.part == part and spell.slot == slot {
        @ledger.spells[i].end == End { tick: @ledger.now, reason, is_recorded: true }
      }
    }
  }

  // No later record overrules that reason.
  claim every i, spell in old @ledger.spells {
    if spell.end is some(end) and end.is_recorded and end.has_stated_reason() {
      @ledger.spells[i] == spell
    }
  }

  claim @late_readings
    == if is_late_reading(log, record, @ledger.now, @ledger.spells) {
      old @late_readings + [@ledger.now]
    } else {
      old @late_readings
    }

  match record.event {
    :fit(part, slot, _) => @fit(record, part, slot)
    :remove(part, slot, reason) => @remove(log, record, part, slot, reason)
    :repair(part, slot) => @repair(log, record, part, slot)
    :service(part, slot) => @service(record, part, slot)
    :new_meter(_) | :visit => {}
  }
}

// `late_readings` has the tick of each removal whose reading is set aside, because it's dated after
// the day that its part left.
pub data Tracks { ledger: Ledger, late_readings: List<Size> }

pub fn follow_parts(log: [Record], edit notes: List<Note>) -> Tracks {
  // A spell is a failure only if a record about that very spell says that the part broke. No record
  // is about two spells.
  claim every i, spell in result.ledger.spells {
    if spell.has_failed() {
      any tick, record in log {
        reports_failure(record.event, spell.part)
          and subject(record.event, tick, result.ledger.spells) == i
      }
    }
  }

  // Every removal is about some spell.
  claim every tick, record in log {
    if record.event is :remove(_, _, _) {
      subject(record.event, tick, result.ledger.spells) is not none
    }
  }

  claim every i in 0..result.ledger.spells.size { has_right_reason(log, result.ledger.spells, i) }

  // The parts are where the records put them, and move for no other cause.
  claim every spell in result.ledger.spells { is_on_record(log, spell) }
  claim every tick, record in log { is_obeyed(record.event, tick, result.ledger.spells) }

  // A spell counts as a repaired part's only if there was a repair since its last spell began.
  claim every i, spell in result.ledger.spells {
    if spell.is_mended {
      was_mended(log, spell.from, result.ledger.spells[..i], spell.part)
    }
  }

  // A part's next spell after the bench is a repaired part's, however that spell begins.
  claim every i, spell in result.ledger.spells {
    if was_on_bench(log, spell.from, result.ledger.spells[..i], spell.part) { spell.is_mended }
  }

  // A removal's reading is set aside just if it's dated after the day that its part left.
  claim every tick, record in log {
    result.late_readings.has(tick) == is_late_reading(log, record, tick, result.ledger.spells)
  }

  var tracker = Tracker {}
  for done, record in log {
    invariant tracker.ledger.now == done

    // Each spell has the reason that the records so far give it.
    invariant every i in 0..tracker.ledger.spells.size {
      has_right_reason(log[..done], tracker.ledger.spells, i)
    }

    invariant every tick in 0..done { is_obeyed(log[tick].event, tick, tracker.ledger.spells) }
    invariant every part in tracker.mended { was_mended(log, done, tracker.ledger.spells, part) }
    invariant every i, spell in tracker.ledger.spells {
      if spell.is_mended {
        was_mended(log, spell.from, tracker.ledger.spells[..i], spell.part)
      }
    }

    invariant every part: Text {
      if was_on_bench(log, done, tracker.ledger.spells, part) { tracker.mended.has(part) }
    }

    invariant every i, spell in tracker.ledger.spells {
      if was_on_bench(log, spell.from, tracker.ledger.spells[..i], spell.part) { spell.is_mended }
    }

    invariant every tick in tracker.late_readings { tick < done }
    invariant every tick in 0..done {
      tracker.late_readings.has(tick)
        == is_late_reading(log, log[tick], tick, tracker.ledger.spells)
    }

    spec before = tracker.ledger.spells
    tracker.apply(log, record)
    spec after = tracker.ledger.spells
    prove every tick in 0..done {
      subject(log[tick].event, tick, after) == subject(log[tick].event, tick, before)
    } by {
      // This record doesn't change which spell an earlier one was about.
      past_is_settled(log[tick].event, tick, before, after, done)
    }

    prove every i in 0..after.size { has_right_reason(log[..done + 1], after, i) } by {
      reason_spells_right(log, done, before, after, i)
    }

    tracker.ledger.advance()
  }

  notes.extend(tracker.notes)
  notes.extend(tracker.inferred_removal_notes.values())
  notes.extend(tracker.inferred_failure_notes.values())
  notes.extend(tracker.uncounted_repairs())
  Tracks { ledger: tracker.ledger, late_readings: tracker.late_readings }
}
