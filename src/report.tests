import ./helpers { history_of, used_history_of }

test column_step {
  0      => 1
  8      => 1
  9      => 2
  4_499  => 500
  4_500  => 1000
  18_000 => 5000
}

test percent_text {
  1.0    => "100%"
  0.9999 => ">99%"
  0.5    => "50%"
  0.0001 => "<1%"
  0.0    => "0%"
}

test "a report has no estimates where the records give none" {
  expect report(history_of([]), 10, 3) == "There are no records.\n"
  unmetered = report(history_of(["2026-01-01,remove,P1,battery,A,,failed"]), 10, 3)
  expect unmetered.contains("What became of them") and not unmetered.contains("Hours of use")
  healthy =
    report(history_of(["2026-01-01,fit,P1,battery,A,0", "2026-02-01,reading,P1,,,99"]), 10, 3)
  expect healthy.contains("unknown supplier  not reached  not reached")
}

test "the worst case takes in unexplained removals, and no others" {
  fit = "2026-01-01,fit,P1,battery,A,0"
  unexplained = report(history_of([fit, "2026-02-01,fit,P1,battery,B,99"]), 10, 3)
  expect unexplained.contains("unknown supplier  not reached  not reached")
  expect unexplained.contains("unknown supplier  99 (99 to ?)  99 (99 to ?)")

  // A part that turns up in another device hadn't failed.
  last = each(
    "2026-02-01,remove,P1,battery,A,99,precaution",
    "2026-02-01,remove,P1,battery,A,99,working",
    "2026-01-01,fit,P2,battery,A,0",
  )

  expect not report(history_of([fit, last]), 10, 3).contains("if every unexplained")
}

test "a used part doesn't dilute the worst case at ages before it was watched" {
  history = used_history_of([
    "2026-01-01,fit,P1,battery,A,Acme,0",
    "2026-01-01,fit,P2,battery,B,Acme,0,,100",
    "2026-01-01,fit,P3,battery,C,Acme,0,,100",
    "2026-02-01,remove,P1,battery,A,,99",
  ])

  expect report(history, 10, 3).contains("Acme  99 (99 to ?)  99 (99 to ?)\n")
}

test "the summary counts a removal that's inferred on the day of a repair" {
  history = history_of([
    "2026-01-01,fit,P1,battery,A,0",
    "2026-02-01,repair,P1,battery,A,99",
    "2026-02-01,fit,P1,battery,B,99",
  ])

  expect report(history, 10, 3).contains("1 note on the records, including 1 inferred removal.")
}

test "a repair long after its device's last record leaves the advice and the due list standing" {
  history = history_of([
    "2024-09-23,reading,P1,,,0",
    "2025-01-01,fit,P1,battery,A,1000,,,,Acme",
    "2025-10-28,repair,,,A",
    "2025-01-01,fit,P2,battery,B,0,,,,Acme",
    "2025-09-01,remove,P2,battery,B,2000,failed",
    "2025-01-01,fit,P3,battery,C,0,,,,Acme",
    "2025-09-01,remove,P3,battery,C,2500,failed",
    "2025-01-01,fit,P4,battery,D,0,,,,Acme",
    "2025-10-28,reading,P4,,,2400",
  ])

  expect report(history, 10, 3) == """
    9 records up to 2025-10-28, on 4 parts.
    `partlife check` has 2 notes on the records, including 1 inferred removal.

    == battery ==

    What became of them
            lives  failed  in use  precaution  working  unexplained  hours unknown
      Acme      4       3       1           0        0            0              0

    Hours of use, with 95% ranges
            10% fail by             half fail by        longest seen
      Acme  2,000 (2,000 to 2,500)  2,500 (2,000 to ?)         3,000

    Still working after this many hours
             500  1,000  1,500  2,000  2,500  3,000
      Acme  100%   100%   100%    75%    38%     0%

    When to replace, so that about 10% fail in use
      Acme  at 2,000 hours

    Due for replacement
      part  slot        hours  limit
      D     P4 battery  2,400  2,000

    No device keeps wearing them out.

    """
}

const three_failures: [Str] = [
  "2025-01-01,fit,P2,battery,B,0,,,,Acme",
  "2025-09-01,remove,P2,battery,B,2000,failed",
  "2025-01-01,fit,P3,battery,C,0,,,,Acme",
  "2025-09-01,remove,P3,battery,C,2500,failed",
  "2025-01-01,fit,P4,battery,D,0,,,,Acme",
  "2025-10-28,remove,P4,battery,D,2400,failed",
]

test "parts that aren't due are listed if their device has had no record for over 365 days" {
  others: [Str] = [
    "2022-06-01,fit,P5,battery,E,0,,,,Acme",
    "2024-10-27,reading,P5,,,1500",
    "2023-01-01,fit,P1,battery,A,1000,,,,Acme",
    "2024-01-01,fit,P6,battery,F,0,,,,Acme",
    "2024-10-28,reading,P6,,,1500",
    "2023-01-01,fit,P7,battery,G,0,,,,Acme",
    "2024-01-01,reading,P7,,,2100",
  ]

  expect report(history_of(three_failures + others), 10, 3) == """
    13 records up to 2025-10-28, on 7 parts.

    == battery ==

    What became of them
            lives  failed  in use  precaution  working  unexplained  hours unknown
      Acme      7       3       4           0        0            0              0

    Hours of use, with 95% ranges
            10% fail by             half fail by        longest seen
      Acme  2,000 (2,000 to 2,400)  2,400 (2,000 to ?)         2,500

    Still working after this many hours
             500  1,000  1,500  2,000  2,500
      Acme  100%   100%   100%    75%     0%

    When to replace, so that about 10% fail in use
      Acme  at 2,000 hours

    Due for replacement
      part  slot        hours  limit
      G     P7 battery  2,100  2,000

    No record for over a year, so these may be due too
      part  slot        last record  hours  limit
      A     P1 battery  2023-01-01       0  2,000
      E     P5 battery  2024-10-27   1,500  2,000

    No device keeps wearing them out.

    """
}

test "that list needs no due list before it, and marks hours that are estimated" {
  others: [Str] = [
    "2023-01-01,fit,P1,battery,A,0,,,,Volta",
    "2023-01-11,reading,P1,,,100",
    "2023-01-21,repair,P1",
  ]

  expect report(history_of(three_failures + others), 10, 3).contains("""
      Volta  at 2,000 hours, going by all new parts

    No record for over a year, so these may be due too
      part  slot        last record      hours  limit
      A     P1 battery  2023-01-21   about 200  2,000

    """)
}
