const left = Slot { device: "P1", name: "battery" }
const right = Slot { device: "P2", name: "battery" }

test "a part that moves into a full slot ends two spells" {
  var ledger = Ledger.new()
  expect ledger.put("A", left, :fitted).is_empty()
  expect ledger.put("B", right, :fitted).is_empty()
  ledger.advance()
  expect ledger.put("A", right, :fitted) == [0, 1]
  expect ledger.current_spell("A", right) == 2
  expect ledger.current_spell("A", left) is none and ledger.current_spell("B", right) is none
}

test "a reason that comes late doesn't move the end of the spell" {
  var ledger = Ledger.new()
  _ = ledger.put("A", left, :fitted)
  ledger.advance()
  _ = ledger.put("B", left, :fitted)
  ledger.advance()
  ledger.record_end(0, :failed)
  expect ledger.spells[0].end == End { tick: 1, reason: :failed, is_recorded: true }
}
