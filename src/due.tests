import ./helpers { date_of, history_of }

data Names { due: List<Text>, unseen: List<Text> }

// The parts on each list, if those with no supplier have this limit, and Acme's have none.
fn listed(rows: [Str], until: Str? = none, limit: Hours = 100) -> Names {
  history = history_of(rows)
  limits = Map.of_pairs([
    (Source.unknown_supplier, Advice { plan: :replace_at(limit) }),
    (Source.supplier("Acme"), Advice { plan: :not_reached }),
  ])

  lists = due_lists(history, cohorts.kinds_in(history)[0], limits, until.map(date => date_of(date)))
  Names {
    due: lists.due.map(part => part.life.part),
    unseen: lists.unseen.map(part => part.life.part),
  }
}

test "parts in use are due from their limit on, or if their hours are unknown" {
  rows = [
    "2026-01-01,fit,P1,battery,young,,0",
    "2026-01-01,fit,P2,battery,just,,0",
    "2026-01-01,fit,P3,battery,worn,,0",
    "2026-01-01,fit,P4,battery,out,,0",
    "2026-01-01,fit,P5,battery,unread",
    "2026-02-01,reading,P1,,,,99.99",
    "2026-02-01,reading,P2,,,,100",
    "2026-02-01,reading,P3,,,,500",
    "2026-02-01,remove,P4,battery,out,,500,working",
    "2026-02-01,repair,P5",
  ]

  expect listed(rows).due == ["worn", "just", "unread"]
}

test "earlier hours count toward being due" {
  rows = [
    "2026-01-01,fit,P1,battery,young,,0,,89.99",
    "2026-01-01,fit,P2,battery,just,,0,,90",
    "2026-01-01,fit,P3,battery,unlabeled,,0,,unknown",
    "2026-02-01,reading,P1,,,,10",
    "2026-02-01,reading,P2,,,,10",
  ]

  expect listed(rows).due == ["just", "unlabeled"]
}

// The parts that may be due, if the file's last date is 2026-01-01.
fn unseen_in(rows: [Str]) -> List<Text> {
  listed(rows + ["2026-01-01,repair,,,on the bench"]).unseen
}

test "a part may be due only if it's in use, has a limit and isn't due already" {
  expect unseen_in([
    "2023-01-01,fit,P1,battery,young,,0",
    "2023-01-01,fit,P2,battery,due,,0",
    "2023-01-01,fit,P3,battery,out,,0",
    "2023-01-01,fit,P4,battery,unread",
    "2023-01-01,fit,P5,battery,no limit,Acme,0",
    "2023-02-01,reading,P1,,,,99.99",
    "2023-02-01,reading,P2,,,,100",
    "2023-02-01,remove,P3,battery,out,,50,working",
    "2023-02-01,repair,P4",
  ]) == ["young"]
}

test "any row that names a device is a record of it" {
  row = each("reading,P1,,,,0", "repair,P1", "meter,P1", "fit,P1,motor,M", "remove,P1,motor,M")
  start: [Str] = ["2023-01-01,fit,P1,battery,A,,0", "2023-02-01,reading,P1,,,,0"]
  expect unseen_in(start + ["2024-12-31,{row}"]) == ["A"]
  expect unseen_in(start + ["2025-01-01,{row}"]).is_empty()
}

test "the oldest record comes first, and ties go in the order of the lives" {
  expect unseen_in([
    "2023-01-03,fit,P1,battery,B,,0",
    "2023-01-02,fit,P2,battery,A,,0",
    "2023-01-01,fit,P3,battery,C,,0",
    "2023-01-04,fit,P4,battery,D,,0",
    "2023-02-01,reading,P1,,,,10",
    "2023-02-01,reading,P2,,,,30",
    "2023-02-01,reading,P3,,,,20",
  ]) == ["D", "C", "A", "B"]
}

test "parts are due from the day that they reach their limit, in the order of their hours then" {
  rows: [Str] = [
    "2026-01-01,fit,P1,battery,slow,,0",
    "2026-03-31,fit,P2,battery,fast,,0",
    "2026-03-31,fit,P3,battery,out,,0",
    "2026-03-31,fit,P4,battery,no limit,Acme,0",
    "2026-04-01,reading,P1,,,,90",
    "2026-04-01,reading,P2,,,,5",
    "2026-04-01,remove,P3,battery,out,,20,working",
  ]

  expect listed(rows, "2026-04-10").due.is_empty()
  expect listed(rows, "2026-04-11").due == ["slow"]
  expect listed(rows, "2026-04-20").due == ["slow", "fast"]
  expect listed(rows, each("2026-04-23", "9999-12-31")).due == ["fast", "slow"]
}

test "a part in a device with no pace is due once 24 hours a day could reach its limit" {
  rows: [Str] = ["2026-01-01,fit,P1,battery,A,,0"]
  expect listed(rows, each("2026-01-01", "2026-01-02", "2026-01-04")).due.is_empty()
  expect listed(rows, "2026-01-05").due == ["A"]
}

test "with no pace, a part gets no hours for the day of its last record until a later date" {
  rows: [Str] = [
    "2025-01-01,fit,P1,battery,A,,0",
    "2025-02-01,remove,P1,battery,A,,99,working",
    "2026-01-01,fit,P2,battery,A,,0",
  ]

  expect listed(rows, "2026-01-01").due.is_empty()
  expect listed(rows, "2026-01-02").due == ["A"]
}

test "a part that can't be due yet may be, if its device has had no record for over a year" {
  rows = ["2024-01-01,fit,P1,battery,A,,0", "2025-01-01,repair,P2"]
  (limit, can_reach) = each((Hours(24 * 367), true), (Hours(24 * 367 + 1), false))
  lists = listed(rows, "2025-01-01", limit)
  expect (lists.due.size, lists.unseen.size) == if can_reach { (1, 0) } else { (0, 1) }
}

test "a date moves parts off the list of those that may be due, and never onto it" {
  rows: [Str] = [
    "2023-01-01,fit,P1,battery,lost,,0",
    "2023-04-11,reading,P1,,,,10",
    "2024-12-01,fit,P2,battery,idle,,0",
    "2025-01-01,reading,P2,,,,0",
  ]

  expect listed(rows, "2025-09-26") == Names { due: [], unseen: ["lost"] }
  expect listed(rows, each("2025-09-27", "2030-01-01")) == Names { due: ["lost"], unseen: [] }
}
