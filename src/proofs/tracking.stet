// Lemmas for the claims in tracking.stet.
part of tracking

// A later record doesn't change which spell an earlier one was about, or what it said of it.
proof fn past_is_settled(event: Event, tick: Int, before: [Spell], after: [Spell], now: Int) {
  require tick < now, keeps_the_past(before, after, now)

  claim subject(event, tick, after) == subject(event, tick, before)
  claim every i in 0..after.size {
    reason_given(event, tick, after, i) == reason_given(event, tick, before, i)
  }
}

proof fn reason_spells_right(log: [Record], now: Int, before: [Spell], after: [Spell], i: Int) {
  require 0 <= now < log.size, 0 <= i < after.size
  require keeps_the_past(before, after, now), takes_reason(log[now].event, now, before, after, i)
  require i >= before.size or has_right_reason(log[..now], before, i)

  claim has_right_reason(log[..now + 1], after, i)

  prove every tick in 0..now {
    reason_given(log[tick].event, tick, after, i) == reason_given(log[tick].event, tick, before, i)
      and repairs(log[tick].event, tick, after, i) == repairs(log[tick].event, tick, before, i)
  }
}
