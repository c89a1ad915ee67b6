import ./helpers { history_of }

// A device that gets through this many parts, one a year, each after the same hours.
fn wearing(device: Str, count: Size, hours: Int, reason: Str = "failed") -> List<Text> {
  var rows = List<Text>()
  for n in 0..count {
    rows.push("{2000 + n}-01-01,fit,{device},battery,{device}-{n},,{n * hours}")
    rows.push("{2000 + n}-12-01,remove,{device},battery,{device}-{n},,{(n + 1) * hours},{reason}")
  }

  rows
}

fn flagged(rows: [Text], repeats: Repeats = 3) -> List<Text> {
  flag_devices(history_of(rows).lives, repeats).map(flag => flag.device)
}

test "a device is flagged from twice the others' rate" {
  others = wearing("P2", 9, 1000)
  expect flagged(wearing("P1", 3, 500) + others) == ["P1"]
  expect flagged(wearing("P1", 3, 501) + others).is_empty()
}

test "it takes repeated failures, and other removals don't count" {
  others = wearing("P2", 2, 1000)
  expect flagged(wearing("P1", 2, 10) + others).is_empty()
  expect flagged(wearing("P1", 2, 10) + others, repeats: 2) == ["P1"]
  expect flagged(wearing("P1", 5, 10, each("precaution", "working", "")) + others).is_empty()
}

test "with no hours to compare, the count decides" {
  expect flagged(wearing("P1", 3, 1000)) == ["P1"]
  unmetered = List.filled_by(3, n => "2026-0{n + 1}-01,remove,P1,battery,X{n},,,failed")
  expect flagged(unmetered + wearing("P2", 2, 10)) == ["P1"]
}

test "failures with unknown hours don't raise the rate that's usual" {
  unmetered = List.filled_by(2, n => "2026-0{n + 1}-01,remove,P3,battery,X{n},,,failed")
  expect flagged(wearing("P1", 3, 500) + wearing("P2", 9, 1000) + unmetered) == ["P1"]
}

test "the worst device comes first" {
  expect flagged(wearing("P1", 3, 10) + wearing("P2", 5, 10) + wearing("P3", 9, 5000))
    == ["P2", "P1"]
}

test "a part that's dead on fitting gives no rate to compare with" {
  expect flagged(wearing("P1", 3, 1000) + wearing("P2", 1, 0)) == ["P1"]
}
