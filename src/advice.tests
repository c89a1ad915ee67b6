import ./helpers { ShortLife, date_of, history_of }
import ./trial { sample_of }

// Advises on a supplier with this sample, beside one whose parts fail at 10, 20, 30 and 40 hours.
fn advice_for(failed: [Int], survived: [Int]) -> Advice {
  sample = sample_of(failed, survived)
  other = sample_of([10, 20, 30, 40], [])
  kind = Kind {
    name: "battery",
    by_source: [(:supplier("A"), Cohort { sample }), (:supplier("B"), Cohort { sample: other })],
    all_new: Cohort { sample: sample + other },
  }

  advise(kind, suppliers.compare(kind), 10)[:supplier("A")]
}

test advice_for {
  [50, 60, 70], []                     => Advice { plan: :replace_at(50), left_out: 0 }
  [50, 60, 70], List.filled(17, 99)    => Advice { plan: :replace_at(60), left_out: 0 }
  [50, 60, 70], List.filled(28, 99)    => Advice { plan: :not_reached, left_out: 0 }
  [15, 25], []                         => Advice { plan: :follow_others(10), left_out: 0 }
  [], List.filled(20, 99)              => Advice { plan: :too_few, left_out: 0 }
  [0, 0, 0], []                        => Advice { plan: :fails_at_once, left_out: 0 }
  [1, 60, 70], []                      => Advice { plan: :replace_at(1), left_out: 0 }
  [0, 0, 50, 60, 70], []               => Advice { plan: :replace_at(50), left_out: 2 }
  [0, 50, 60, 70], [0]                 => Advice { plan: :replace_at(50), left_out: 1 }
  [0, 50, 60, 70], List.filled(16, 99) => Advice { plan: :replace_at(50), left_out: 0 }
  [0, 60, 70], []                      => Advice { plan: :follow_others(10), left_out: 1 }
  [0, 60, 70], List.filled(4, 5)       => Advice { plan: :follow_others(10), left_out: 0 }
}

type Duds = Int where 1 <= it <= 2

test "one or two duds never take a limit away" (lives: List<ShortLife>, duds: Duds, risk: Percent) {
  sound = lives.filter(life => life.total() > 0).map(life => life.observation())
  with_duds = sound + sample_of(List.filled(duds, 0), [])
  if own_advice(Cohort { sample: sound }, risk).limit() is not none {
    expect own_advice(Cohort { sample: with_duds }, risk).limit() is not none
  }
}

test "parts in use are due from their limit on, or if their hours are unknown" {
  history = history_of([
    "2026-01-01,fit,P1,battery,young,,0",
    "2026-01-01,fit,P2,battery,just,,0",
    "2026-01-01,fit,P3,battery,worn,,0",
    "2026-01-01,fit,P4,battery,out,,0",
    "2026-01-01,fit,P5,battery,unread",
    "2026-02-01,reading,P1,,,,99.99",
    "2026-02-01,reading,P2,,,,100",
    "2026-02-01,reading,P3,,,,500",
    "2026-02-01,remove,P4,battery,out,,500,working",
    "2026-02-01,repair,P5",
  ])

  limits = Map.of_pairs([(Source.unknown_supplier, Advice { plan: :replace_at(100) })])
  due = due_parts(history, cohorts.kinds_in(history)[0], limits, none)
  expect due.map(part => part.life.part) == ["worn", "just", "unread"]
}

test "earlier hours count toward being due" {
  history = history_of([
    "2026-01-01,fit,P1,battery,young,,0,,89.99",
    "2026-01-01,fit,P2,battery,just,,0,,90",
    "2026-01-01,fit,P3,battery,unlabeled,,0,,unknown",
    "2026-02-01,reading,P1,,,,10",
    "2026-02-01,reading,P2,,,,10",
  ])

  limits = Map.of_pairs([(Source.unknown_supplier, Advice { plan: :replace_at(100) })])
  due = due_parts(history, cohorts.kinds_in(history)[0], limits, none)
  expect due.map(part => part.life.part) == ["just", "unlabeled"]
}

// The parts that may be due, if those with no supplier have a limit of 100 hours.
fn unseen_in(rows: [Str]) -> List<Text> {
  history = history_of(rows + ["2026-01-01,repair,,,on the bench"])
  limits = Map.of_pairs([
    (Source.unknown_supplier, Advice { plan: :replace_at(100) }),
    (Source.supplier("Acme"), Advice { plan: :not_reached }),
  ])

  unseen_parts(history, cohorts.kinds_in(history)[0], limits, none).map(part => part.life.part)
}

test "a part may be due only if it's in use, has a limit and isn't due already" {
  expect unseen_in([
    "2023-01-01,fit,P1,battery,young,,0",
    "2023-01-01,fit,P2,battery,due,,0",
    "2023-01-01,fit,P3,battery,out,,0",
    "2023-01-01,fit,P4,battery,unread",
    "2023-01-01,fit,P5,battery,no limit,Acme,0",
    "2023-02-01,reading,P1,,,,99.99",
    "2023-02-01,reading,P2,,,,100",
    "2023-02-01,remove,P3,battery,out,,50,working",
    "2023-02-01,repair,P4",
  ]) == ["young"]
}

test "any row that names a device is a record of it" {
  row = each("reading,P1,,,,0", "repair,P1", "meter,P1", "fit,P1,motor,M", "remove,P1,motor,M")
  start: [Str] = ["2023-01-01,fit,P1,battery,A,,0", "2023-02-01,reading,P1,,,,0"]
  expect unseen_in(start + ["2024-12-31,{row}"]) == ["A"]
  expect unseen_in(start + ["2025-01-01,{row}"]).is_empty()
}

test "the oldest record comes first, and ties go in the order of the lives" {
  expect unseen_in([
    "2023-01-03,fit,P1,battery,B,,0",
    "2023-01-02,fit,P2,battery,A,,0",
    "2023-01-01,fit,P3,battery,C,,0",
    "2023-01-04,fit,P4,battery,D,,0",
    "2023-02-01,reading,P1,,,,10",
    "2023-02-01,reading,P2,,,,30",
    "2023-02-01,reading,P3,,,,20",
  ]) == ["D", "C", "A", "B"]
}

// The parts that are due by this date and those that may be, if the limit is 100 hours.
fn lists_by(rows: [Str], date: Str) -> (List<Text>, List<Text>) {
  history = history_of(rows)
  limits = Map.of_pairs([
    (Source.unknown_supplier, Advice { plan: :replace_at(100) }),
    (Source.supplier("Acme"), Advice { plan: :not_reached }),
  ])

  lists = watchlist(history, cohorts.kinds_in(history)[0], limits, date_of(date))
  (lists.due.map(part => part.life.part), lists.unseen.map(part => part.life.part))
}

test "parts are due from the day that they reach their limit, in the order of their hours then" {
  rows: [Str] = [
    "2026-01-01,fit,P1,battery,slow,,0",
    "2026-03-31,fit,P2,battery,fast,,0",
    "2026-03-31,fit,P3,battery,out,,0",
    "2026-03-31,fit,P4,battery,no limit,Acme,0",
    "2026-04-01,reading,P1,,,,90",
    "2026-04-01,reading,P2,,,,5",
    "2026-04-01,remove,P3,battery,out,,20,working",
  ]

  expect lists_by(rows, "2026-04-10").0.is_empty()
  expect lists_by(rows, "2026-04-11").0 == ["slow"]
  expect lists_by(rows, "2026-04-20").0 == ["slow", "fast"]
  expect lists_by(rows, each("2026-04-23", "9999-12-31")).0 == ["fast", "slow"]
}

test "a part in a device with no pace is due once 24 hours a day could reach its limit" {
  rows: [Str] = ["2026-01-01,fit,P1,battery,A,,0"]
  expect lists_by(rows, each("2026-01-01", "2026-01-02", "2026-01-04")).0.is_empty()
  expect lists_by(rows, "2026-01-05").0 == ["A"]
}

test "with no pace, a part gets no hours for the day of its last record until a later date" {
  rows: [Str] = [
    "2025-01-01,fit,P1,battery,A,,0",
    "2025-02-01,remove,P1,battery,A,,99,working",
    "2026-01-01,fit,P2,battery,A,,0",
  ]

  expect lists_by(rows, "2026-01-01").0.is_empty()
  expect lists_by(rows, "2026-01-02").0 == ["A"]
}

test "a part that can't be due yet may be, if its device has had no record for over a year" {
  history = history_of(["2024-01-01,fit,P1,battery,A,,0", "2025-01-01,repair,P2"])
  (limit, can_reach) = each((Hours(24 * 367), true), (Hours(24 * 367 + 1), false))
  limits = Map.of_pairs([(Source.unknown_supplier, Advice { plan: :replace_at(limit) })])
  lists = watchlist(history, cohorts.kinds_in(history)[0], limits, history.last_date)
  expect (lists.due.size, lists.unseen.size) == if can_reach { (1, 0) } else { (0, 1) }
}

test "a date moves parts off the list of those that may be due, and never onto it" {
  rows: [Str] = [
    "2023-01-01,fit,P1,battery,lost,,0",
    "2023-04-11,reading,P1,,,,10",
    "2024-12-01,fit,P2,battery,idle,,0",
    "2025-01-01,reading,P2,,,,0",
  ]

  expect lists_by(rows, "2025-09-26") == ([], ["lost"])
  expect lists_by(rows, each("2025-09-27", "2030-01-01")) == (["lost"], [])
}
