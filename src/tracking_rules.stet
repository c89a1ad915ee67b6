// What the records mean for the stays, in the terms that tracking.stet's claims use.
part of tracking

spec fn reports_failure(event: Event, part: Str) -> Bool {
  match event {
    :remove(removed, _, reason) => removed == part and reason == :failed
    :repair(repaired, _) => repaired == part
    else => false
  }
}

// Whether a removal or a repair names this stay's part, and its slot if it gives one.
spec fn names(event: Event, stay: Stay) -> Bool {
  match event {
    :remove(part, slot, _) | :repair(part, some(slot)) => stay.part == part and stay.slot == slot
    :repair(part, none) => stay.part == part
    else => false
  }
}

// The stay that a removal or a repair is about: of those that it names, the last to have ended.
spec fn subject(event: Event, step: Int, all_stays: [Stay]) -> Int? {
  all_stays.find_last_where(stay => names(event, stay) and is_over_by(stay, step))
}

// Whether this is a removal that gives a reading, and is dated after the day that its part left.
pub spec fn is_late_reading(log: [Record], record: Record, step: Int, all_stays: [Stay]) -> Bool {
  record.event is :remove(_, _, _)
    and record.hours is not none
    and subject(record.event, step, all_stays) is some(i)
    and all_stays[i].end is some(end)
    and log.get(end.step) is some(left)
    and left.date < record.date
}

// A stay has no reason until it has ended.
spec fn reason_of(all_stays: [Stay], i: Int) -> Reason {
  all_stays.get(i)?.end?.reason else :unknown
}

spec fn is_stated(all_stays: [Stay], i: Int) -> Bool {
  all_stays.get(i)?.end is some(end) and end.reason != :unknown and not end.is_reason_inferred
}

// The reason that a record states for a stay, as a removal or a repair in place does.
spec fn reason_given(event: Event, step: Int, all_stays: [Stay], i: Int) -> Reason {
  if subject(event, step, all_stays) != i { return :unknown }
  match event {
    :remove(_, _, reason) => reason
    :repair(_, some(_)) if all_stays.get(i)?.end is some(end) and end.step == step => :failed
    else => :unknown
  }
}

spec fn repairs(event: Event, step: Int, all_stays: [Stay], i: Int) -> Bool {
  event is :repair(_, _) and subject(event, step, all_stays) == i
}

// Nothing before this step has changed, apart from the reasons for removals and their paperwork.
spec fn keeps_the_past(before: [Stay], after: [Stay], now: Int) -> Bool {
  before.size <= after.size and every i, stay in after {
    if i < before.size {
      stay.part == before[i].part
        and stay.slot == before[i].slot
        and stay.from == before[i].from
        and stay.start == before[i].start
        and if before[i].end is some(end) {
          stay.end?.step == end.step
        } else {
          if stay.end is some(end) { end.step == now }
        }
    } else {
      stay.from == now and if stay.end is some(end) { end.step == now }
    }
  }
}

// The first reason that's stated for a stay is kept, even if the stay had already ended. Until
// there is one, a repair makes the stay a failure. Nothing else changes a reason.
spec fn takes_reason(event: Event, step: Int, before: [Stay], after: [Stay], i: Int) -> Bool {
  given = reason_given(event, step, after, i)
  if is_stated(before, i) {
    is_stated(after, i) and reason_of(after, i) == reason_of(before, i)
  } else if given != :unknown {
    is_stated(after, i) and reason_of(after, i) == given
  } else if repairs(event, step, after, i) {
    not is_stated(after, i) and reason_of(after, i) == :failed
  } else {
    not is_stated(after, i) and reason_of(after, i) == reason_of(before, i)
  }
}

// A stay has the first reason that any record gives for it, however late. If none does, it's a
// failure if it was repaired, and otherwise has no reason.
spec fn has_right_reason(log: [Record], all_stays: [Stay], i: Int) -> Bool {
  reason = reason_of(all_stays, i)
  if is_stated(all_stays, i) {
    any first, record in log {
      reason_given(record.event, first, all_stays, i) == reason and every step in 0..first {
        reason_given(log[step].event, step, all_stays, i) == :unknown
      }
    }
  } else {
    was_repaired = any step, record in log { repairs(record.event, step, all_stays, i) }
    (if was_repaired { reason == :failed } else { reason == :unknown })
      and every step, record in log { reason_given(record.event, step, all_stays, i) == :unknown }
  }
}

spec fn can_begin(event: Event, stay: Stay) -> Bool {
  match stay.start {
    :fitted => event is :fit(part, slot, _) and part == stay.part and slot == stay.slot
    :repaired_in_place => event == :repair(stay.part, stay.slot)
    :unrecorded =>
      names(event, stay) and event is not :repair(_, none) and is_over_by(stay, stay.from)
  }
}

// Whether a record takes this stay's part out, repairs it, or shows that it can't still be there.
spec fn can_end(event: Event, stay: Stay) -> Bool {
  match event {
    :fit(part, slot, _) => (part == stay.part) != (slot == stay.slot)
    :remove(part, slot, _) | :repair(part, some(slot)) => part == stay.part or slot == stay.slot
    :repair(part, none) => part == stay.part
    else => false
  }
}

// A stay begins and ends at records that account for that.
spec fn is_on_record(log: [Record], stay: Stay) -> Bool {
  stay.from < log.size
    and can_begin(log[stay.from].event, stay)
    and if stay.end is some(end) { end.step < log.size and can_end(log[end.step].event, stay) }
}

// After a fitting the part is in the slot. After a removal, or a repair on the bench, it isn't.
spec fn is_obeyed(event: Event, step: Int, all_stays: [Stay]) -> Bool {
  match event {
    :fit(part, slot, _) => any stay in all_stays {
      stay.part == part and stay.slot == slot and covers(stay, step)
    }
    :remove(_, _, _) | :repair(_, none) => every stay in all_stays {
      not (names(event, stay) and covers(stay, step))
    }
    else => true
  }
}

// Whether the part has been repaired before this step, and since the last of these stays began.
spec fn was_mended(log: [Record], now: Int, earlier: [Stay], part: Str) -> Bool {
  any step, record in log {
    step < now
      and record.event is :repair(repaired, _)
      and repaired == part
      and every stay in earlier { stay.part != part or stay.from <= step }
  }
}

// Whether the part has been repaired on the bench before this step, and since the last of these
// stays began.
spec fn was_on_bench(log: [Record], now: Int, earlier: [Stay], part: Str) -> Bool {
  any step, record in log {
    step < now
      and record.event is :repair(repaired, none)
      and repaired == part
      and every stay in earlier { stay.part != part or stay.from <= step }
  }
}
