// Which part was in which slot, and when. Time is counted in steps, which are positions in the
// logbook.
import ./records { Reason, Slot }

pub type Start =
  | fitted
  | repaired_in_place
  | unrecorded  // The part turned up in the slot, so nobody knows how long it had been there.

pub data End {
  step: Size,
  reason: Reason,
  is_recorded: Bool,
  is_reason_inferred: Bool = false,  // It's a failure only because the part was repaired later.
} where reason == :failed or not is_reason_inferred

pub fn End.has_stated_reason(self) -> Bool { @reason != :unknown and not @is_reason_inferred }

// One spell of one part in one slot. It has no end while the part is still there.
pub data Stay {
  part: Text,
  slot: Slot,
  from: Size,
  start: Start,
  is_mended: Bool,  // The part was repaired on the bench since its last stay.
  end: End? = none,
}

pub fn Stay.has_failed(self) -> Bool {
  claim result == (@end is some(end) and end.reason == :failed)

  @end?.reason == :failed
}

pub fn Stay.follows_repair(self) -> Bool { @is_mended or @start == :repaired_in_place }

pub spec fn is_over_by(stay: Stay, step: Int) -> Bool { stay.end is some(end) and end.step <= step }

pub spec fn covers(stay: Stay, step: Int) -> Bool {
  stay.from <= step and not is_over_by(stay, step)
}

pub type Ledger {
  pub readonly stays: List<Stay> = [],  // In the order in which they began.
  pub readonly now: Size = 0,
  latest_of_part: Map<Text, Size> = Map(),
  latest_in_slot: Map<Slot, Size> = Map(),
}
  // A stay is over before the next one of that part, or in that slot, begins.
  claim every j in 0..@stays.size {
    every i in 0..j {
      if @stays[i].part == @stays[j].part or @stays[i].slot == @stays[j].slot {
        is_over_by(@stays[i], @stays[j].from)
      }
    }
  }
  claim every stay in @stays {
    stay.from <= @now and if stay.end is some(end) { stay.from <= end.step <= @now }
  }
  claim every i, stay in @stays {
    if stay.end is none {
      @latest_of_part.get(stay.part) == i and @latest_in_slot.get(stay.slot) == i
    }
  }
  claim every i, stay in @stays {
    @latest_of_part.get(stay.part) is some(latest) and i <= latest
  }
  claim every part, i in @latest_of_part { i < @stays.size and @stays[i].part == part }
  claim every slot, i in @latest_in_slot { i < @stays.size and @stays[i].slot == slot }

pub fn Ledger.new() -> Ledger { Ledger {} }

// At no step is a part in two slots, or are two parts in one slot.
pub proof fn nothing_is_in_two_places(ledger: Ledger, i: Size, j: Size, step: Int) {
  require i < ledger.stays.size, j < ledger.stays.size, i != j
  require covers(ledger.stays[i], step), covers(ledger.stays[j], step)

  claim ledger.stays[i].part != ledger.stays[j].part
  claim ledger.stays[i].slot != ledger.stays[j].slot
}

pub fn Ledger.advance(edit self) { @now += 1 }

pub fn Ledger.latest_stay(self, part: Str) -> Size? { @latest_of_part.get(part) }

// Returns the position of the part's stay, if the part is in that slot now.
pub fn Ledger.current_stay(self, part: Str, slot: Slot) -> Size? {
  index = try @latest_of_part.get(part)
  if @stays[index].end is none and @stays[index].slot == slot { index } else { none }
}

// Ends a stay with a removal that nobody wrote down. Returns false if it had already ended.
pub fn Ledger.infer_removal(edit self, index: Size) -> Bool {
  if @stays[index].end is not none { return false }
  @stays[index].end = End { step: @now, reason: :unknown, is_recorded: false }
  true
}

// Ends a stay by a record. One that has already ended keeps its step, and any stated reason.
pub fn Ledger.record_end(edit self, index: Size, reason: Reason) {
  end = @stays[index].end else End { step: @now, reason, is_recorded: true }
  @stays[index].end = if reason == :unknown or end.has_stated_reason() {
    End { ..end, is_recorded: true }
  } else {
    End { step: end.step, reason, is_recorded: true }
  }
}

// Makes a failure of a stay that ended without a reason.
pub fn Ledger.infer_failure(edit self, index: Size) {
  if @stays[index].end is some(end) and end.reason == :unknown {
    @stays[index].end = End { ..end, reason: :failed, is_reason_inferred: true }
  }
}

// Puts a part in a slot. It has to leave where it was, and so does the slot's last part, so this
// returns the positions of the stays that it ended.
pub fn Ledger.put(
  edit self,
  part: Str,
  slot: Slot,
  start: Start,
  is_mended: Bool = false,
) -> List<Size> {
  claim @stays.size == old @stays.size + 1
  claim @stays[@stays.size - 1] == Stay { part, slot, from: @now, start, is_mended }

  // It ends just the stays that are in the way, and never as failures.
  claim every i, stay in old @stays {
    if stay.end is none and (stay.part == part or stay.slot == slot) {
      @stays[i] == Stay { ..stay, end: End { step: @now, reason: :unknown, is_recorded: false } }
        and result.has(i)
    } else {
      @stays[i] == stay and not result.has(i)
    }
  }

  var ended = List<Size>()
  if @latest_of_part.get(part) is some(index) and @infer_removal(index) { ended.push(index) }
  if @latest_in_slot.get(slot) is some(index) and @infer_removal(index) { ended.push(index) }
  @latest_of_part[part] = @stays.size
  @latest_in_slot[slot] = @stays.size
  @stays.push(Stay { part, slot, from: @now, start, is_mended })
  ended
}
