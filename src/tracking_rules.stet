// What the records mean for the spells, in the terms that tracking.stet's claims use.
part of tracking

spec fn reports_failure(event: Event, part: Str) -> Bool {
  match event {
    :remove(removed, _, reason) => removed == part and reason == :failed
    :repair(repaired, _) => repaired == part
    else => false
  }
}

// Whether a removal or a repair names this spell's part, and its slot if it gives one.
spec fn names(event: Event, spell: Spell) -> Bool {
  match event {
    :remove(part, slot, _) | :repair(part, some(slot)) => spell.part == part and spell.slot == slot
    :repair(part, none) => spell.part == part
    else => false
  }
}

// The spell that a removal or a repair is about: of those that it names, the last to have ended.
spec fn subject(event: Event, tick: Int, all_spells: [Spell]) -> Int? {
  all_spells.find_last_where(spell => names(event, spell) and is_over_by(spell, tick))
}

// Whether this is a removal that gives a reading, and is dated after the day that its part left.
pub spec fn is_late_reading(log: [Record], record: Record, tick: Int, all_spells: [Spell]) -> Bool {
  record.event is :remove(_, _, _)
    and record.hours is not none
    and subject(record.event, tick, all_spells) is some(i)
    and all_spells[i].end is some(end)
    and log.get(end.tick) is some(left)
    and left.date < record.date
}

// A spell has no reason until it has ended.
spec fn reason_of(all_spells: [Spell], i: Int) -> Reason {
  all_spells.get(i)?.end?.reason else :unknown
}

spec fn is_stated(all_spells: [Spell], i: Int) -> Bool {
  all_spells.get(i)?.end is some(end) and end.reason != :unknown and not end.is_reason_inferred
}

// The reason that a record states for a spell, as a removal or a repair in place does.
spec fn reason_given(event: Event, tick: Int, all_spells: [Spell], i: Int) -> Reason {
  if subject(event, tick, all_spells) != i { return :unknown }
  match event {
    :remove(_, _, reason) => reason
    :repair(_, some(_)) if all_spells.get(i)?.end is some(end) and end.tick == tick => :failed
    else => :unknown
  }
}

spec fn repairs(event: Event, tick: Int, all_spells: [Spell], i: Int) -> Bool {
  event is :repair(_, _) and subject(event, tick, all_spells) == i
}

// Nothing before this tick has changed, apart from the reasons for removals and their paperwork.
spec fn keeps_the_past(before: [Spell], after: [Spell], now: Int) -> Bool {
  before.size <= after.size and every i, spell in after {
    if i < before.size {
      spell.part == before[i].part
        and spell.slot == before[i].slot
        and spell.from == before[i].from
        and spell.start == before[i].start
        and if before[i].end is some(end) {
          spell.end?.tick == end.tick
        } else {
          if spell.end is some(end) { end.tick == now }
        }
    } else {
      spell.from == now and if spell.end is some(end) { end.tick == now }
    }
  }
}

// The first reason that's stated for a spell is kept, even if the spell had already ended. Until
// there is one, a repair makes the spell a failure. Nothing else changes a reason.
spec fn takes_reason(event: Event, tick: Int, before: [Spell], after: [Spell], i: Int) -> Bool {
  given = reason_given(event, tick, after, i)
  if is_stated(before, i) {
    is_stated(after, i) and reason_of(after, i) == reason_of(before, i)
  } else if given != :unknown {
    is_stated(after, i) and reason_of(after, i) == given
  } else if repairs(event, tick, after, i) {
    not is_stated(after, i) and reason_of(after, i) == :failed
  } else {
    not is_stated(after, i) and reason_of(after, i) == reason_of(before, i)
  }
}

// A spell has the first reason that any record gives for it, however late. If none does, it's a
// failure if it was repaired, and otherwise has no reason.
spec fn has_right_reason(log: [Record], all_spells: [Spell], i: Int) -> Bool {
  reason = reason_of(all_spells, i)
  if is_stated(all_spells, i) {
    any first, record in log {
      reason_given(record.event, first, all_spells, i) == reason and every tick in 0..first {
        reason_given(log[tick].event, tick, all_spells, i) == :unknown
      }
    }
  } else {
    was_repaired = any tick, record in log { repairs(record.event, tick, all_spells, i) }
    (if was_repaired { reason == :failed } else { reason == :unknown })
      and every tick, record in log { reason_given(record.event, tick, all_spells, i) == :unknown }
  }
}

spec fn can_begin(event: Event, spell: Spell) -> Bool {
  match spell.start {
    :fitted => event is :fit(part, slot, _) and part == spell.part and slot == spell.slot
    :repaired_in_place => event == :repair(spell.part, spell.slot)
    :unrecorded =>
      names(event, spell) and event is not :repair(_, none) and is_over_by(spell, spell.from)
  }
}

// Whether a record takes this spell's part out, repairs it, or shows that it can't still be there.
spec fn can_end(event: Event, spell: Spell) -> Bool {
  match event {
    :fit(part, slot, _) => (part == spell.part) != (slot == spell.slot)
    :remove(part, slot, _) | :repair(part, some(slot)) => part == spell.part or slot == spell.slot
    :repair(part, none) => part == spell.part
    else => false
  }
}

// A spell begins and ends at records that account for that.
spec fn is_on_record(log: [Record], spell: Spell) -> Bool {
  spell.from < log.size
    and can_begin(log[spell.from].event, spell)
    and if spell.end is some(end) { end.tick < log.size and can_end(log[end.tick].event, spell) }
}

// After a fitting the part is in the slot. After a removal, or a repair on the bench, it isn't.
spec fn is_obeyed(event: Event, tick: Int, all_spells: [Spell]) -> Bool {
  match event {
    :fit(part, slot, _) => any spell in all_spells {
      spell.part == part and spell.slot == slot and covers(spell, tick)
    }
    :remove(_, _, _) | :repair(_, none) => every spell in all_spells {
      not (names(event, spell) and covers(spell, tick))
    }
    else => true
  }
}

// Whether the part has been repaired before this tick, and since the last of these spells began.
spec fn was_mended(log: [Record], now: Int, earlier: [Spell], part: Str) -> Bool {
  any tick, record in log {
    tick < now
      and record.event is :repair(repaired, _)
      and repaired == part
      and every spell in earlier { spell.part != part or spell.from <= tick }
  }
}

// Whether the part has been repaired on the bench before this tick, and since the last of these
// spells began.
spec fn was_on_bench(log: [Record], now: Int, earlier: [Spell], part: Str) -> Bool {
  any tick, record in log {
    tick < now
      and record.event is :repair(repaired, none)
      and repaired == part
      and every spell in earlier { spell.part != part or spell.from <= tick }
  }
}
