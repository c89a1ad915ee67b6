// Which part was in which slot, and when. Time is counted in ticks, which are positions in the
// logbook.
import ./records { Reason, Slot }

pub type Start =
  | fitted
  | repaired_in_place
  | unrecorded  // The part turned up in the slot, so nobody knows how long it had been there.

pub data End {
  tick: Size,
  reason: Reason,
  is_recorded: Bool,
  is_reason_inferred: Bool = false,  // It's a failure only because the part was repaired later.
} where reason == :failed or not is_reason_inferred

pub fn End.has_stated_reason(self) -> Bool { @reason != :unknown and not @is_reason_inferred }

// One part's time in one slot. It has no end while the part is still there.
pub data Spell {
  part: Text,
  slot: Slot,
  from: Size,
  start: Start,
  is_mended: Bool,  // The part was repaired on the bench since its last spell.
  end: End? = none,
}

pub fn Spell.has_failed(self) -> Bool {
  claim result == (@end is some(end) and end.reason == :failed)

  @end?.reason == :failed
}

pub fn Spell.follows_repair(self) -> Bool { @is_mended or @start == :repaired_in_place }

pub spec fn is_over_by(spell: Spell, tick: Int) -> Bool {
  spell.end is some(end) and end.tick <= tick
}

pub spec fn covers(spell: Spell, tick: Int) -> Bool {
  spell.from <= tick and not is_over_by(spell, tick)
}

pub type Ledger {
  pub readonly spells: List<Spell> = [],  // In the order in which they began.
  pub readonly now: Size = 0,
  latest_of_part: Map<Text, Size> = Map(),
  latest_in_slot: Map<Slot, Size> = Map(),
}
  // A spell is over before the next one of that part, or in that slot, begins.
  claim every j in 0..@spells.size {
    every i in 0..j {
      if @spells[i].part == @spells[j].part or @spells[i].slot == @spells[j].slot {
        is_over_by(@spells[i], @spells[j].from)
      }
    }
  }
  claim every spell in @spells {
    spell.from <= @now and if spell.end is some(end) { spell.from <= end.tick <= @now }
  }
  claim every i, spell in @spells {
    if spell.end is none {
      @latest_of_part.get(spell.part) == i and @latest_in_slot.get(spell.slot) == i
    }
  }
  claim every i, spell in @spells {
    @latest_of_part.get(spell.part) is some(latest) and i <= latest
  }
  claim every part, i in @latest_of_part { i < @spells.size and @spells[i].part == part }
  claim every slot, i in @latest_in_slot { i < @spells.size and @spells[i].slot == slot }

pub fn Ledger.new() -> Ledger { Ledger {} }

// At no tick is a part in two slots, or are two parts in one slot.
pub proof fn nothing_is_in_two_places(ledger: Ledger, i: Size, j: Size, tick: Int) {
  require i < ledger.spells.size, j < ledger.spells.size, i != j
  require covers(ledger.spells[i], tick), covers(ledger.spells[j], tick)

  claim ledger.spells[i].part != ledger.spells[j].part
  claim ledger.spells[i].slot != ledger.spells[j].slot
}

pub fn Ledger.advance(edit self) { @now += 1 }

pub fn Ledger.latest_spell(self, part: Str) -> Size? { @latest_of_part.get(part) }

// Returns the position of the part's spell, if the part is in that slot now.
pub fn Ledger.current_spell(self, part: Str, slot: Slot) -> Size? {
  index = try @latest_of_part.get(part)
  if @spells[index].end is none and @spells[index].slot == slot { index } else { none }
}

// Ends a spell with a removal that nobody wrote down. Returns false if it had already ended.
pub fn Ledger.infer_removal(edit self, index: Size) -> Bool {
  if @spells[index].end is not none { return false }
  @spells[index].end = End { tick: @now, reason: :unknown, is_recorded: false }
  true
}

// Ends a spell by a record. One that has already ended keeps its tick, and any stated reason.
pub fn Ledger.record_end(edit self, index: Size, reason: Reason) {
  end = @spells[index].end else End { tick: @now, reason, is_recorded: true }
  @spells[index].end = if reason == :unknown or end.has_stated_reason() {
    End { ..end, is_recorded: true }
  } else {
    End { tick: end.tick, reason, is_recorded: true }
  }
}

// Makes a failure of a spell that ended without a reason.
pub fn Ledger.infer_failure(edit self, index: Size) {
  if @spells[index].end is some(end) and end.reason == :unknown {
    @spells[index].end = End { ..end, reason: :failed, is_reason_inferred: true }
  }
}

// Puts a part in a slot. It has to leave where it was, and so does the slot's last part, so this
// returns the positions of the spells that it ended.
pub fn Ledger.put(
  edit self,
  part: Str,
  slot: Slot,
  start: Start,
  is_mended: Bool = false,
) -> List<Size> {
  claim @spells.size == old @spells.size + 1
  claim @spells[@spells.size - 1] == Spell { part, slot, from: @now, start, is_mended }

  // It ends just the spells that are in the way, and never as failures.
  claim every i, spell in old @spells {
    if spell.end is none and (spell.part == part or spell.slot == slot) {
      @spells[i] == Spell { ..spell, end: End { tick: @now, reason: :unknown, is_recorded: false } }
        and result.has(i)
    } else {
      @spells[i] == spell and not result.has(i)
    }
  }

  var ended = List<Size>()
  if @latest_of_part.get(part) is some(index) and @infer_removal(index) { ended.push(index) }
  if @latest_in_slot.get(slot) is some(index) and @infer_removal(index) { ended.push(index) }
  @latest_of_part[part] = @spells.size
  @latest_in_slot[slot] = @spells.size
  @spells.push(Spell { part, slot, from: @now, start, is_mended })
  ended
}
