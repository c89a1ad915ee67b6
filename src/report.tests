import ./helpers { date_of, history_of }

test column_spacing {
  0      => 1
  8      => 1
  9      => 2
  4_499  => 500
  4_500  => 1000
  18_000 => 5000
}

test percent_text {
  1.0    => "100%"
  0.9999 => ">99%"
  0.5    => "50%"
  0.0001 => "<1%"
  0.0    => "0%"
}

test "a report has no estimates where the records give none" {
  expect report(history_of(List<Text>()), 10, 3) == "There are no records.\n"
  unmetered = report(history_of(["2026-01-01,remove,P1,battery,A,,,failed"]), 10, 3)
  expect unmetered.contains("What became of them") and not unmetered.contains("Hours of use")
  healthy =
    report(history_of(["2026-01-01,fit,P1,battery,A,,0", "2026-02-01,reading,P1,,,,99"]), 10, 3)
  expect healthy.contains("unknown supplier  not reached  not reached")
}

test "the worst case takes in unexplained removals, and no others" {
  fit = "2026-01-01,fit,P1,battery,A,,0"
  unexplained = report(history_of([fit, "2026-02-01,fit,P1,battery,B,,99"]), 10, 3)
  expect unexplained.contains("unknown supplier  not reached  not reached")
  expect unexplained.contains("unknown supplier  99 (99 to ?)  99 (99 to ?)")

  // A part that turns up in another device hadn't failed.
  last = each(
    "2026-02-01,remove,P1,battery,A,,99,precaution",
    "2026-02-01,remove,P1,battery,A,,99,working",
    "2026-01-01,fit,P2,battery,A,,0",
  )

  expect not report(history_of([fit, last]), 10, 3).contains("if every unexplained")
}

test "a used part doesn't dilute the worst case at ages before it was watched" {
  history = history_of([
    "2026-01-01,fit,P1,battery,A,Acme,0",
    "2026-01-01,fit,P2,battery,B,Acme,0,,100",
    "2026-01-01,fit,P3,battery,C,Acme,0,,100",
    "2026-02-01,remove,P1,battery,A,,99",
  ])

  expect report(history, 10, 3).contains("Acme  99 (99 to ?)  99 (99 to ?)\n")
}

test "the summary counts a removal that's inferred on the day of a repair" {
  history = history_of([
    "2026-01-01,fit,P1,battery,A,,0",
    "2026-02-01,repair,P1,battery,A,,99",
    "2026-02-01,fit,P1,battery,B,,99",
  ])

  expect report(history, 10, 3).contains("1 note on the records, including 1 inferred removal.")
}

test "a repair long after its device's last record leaves the advice and the due list standing" {
  history = history_of([
    "2024-09-23,reading,P1,,,,0",
    "2025-01-01,fit,P1,battery,A,Acme,1000",
    "2025-10-28,repair,,,A",
    "2025-01-01,fit,P2,battery,B,Acme,0",
    "2025-09-01,remove,P2,battery,B,,2000,failed",
    "2025-01-01,fit,P3,battery,C,Acme,0",
    "2025-09-01,remove,P3,battery,C,,2500,failed",
    "2025-01-01,fit,P4,battery,D,Acme,0",
    "2025-10-28,reading,P4,,,,2400",
  ])

  expect report(history, 10, 3) == """
    9 records up to 2025-10-28, on 4 parts.
    `partlife check` has 2 notes on the records, including 1 inferred removal.

    == battery ==

    What became of them
            lives  failed  in use  precaution  working  unexplained  hours unknown
      Acme      4       3       1           0        0            0              0

    Hours of use, with 95% ranges
            10% fail by             half fail by        longest seen
      Acme  2,000 (2,000 to 2,500)  2,500 (2,000 to ?)         3,000

    Still working after this many hours
             500  1,000  1,500  2,000  2,500  3,000
      Acme  100%   100%   100%    75%    38%     0%

    When to replace, so that about 10% fail in use
      Acme  at 2,000 hours

    Due for replacement
      part  slot        hours  limit
      D     P4 battery  2,400  2,000

    No device keeps wearing them out.

    """
}

const three_failures: [Str] = [
  "2025-01-01,fit,P2,battery,B,Acme,0",
  "2025-09-01,remove,P2,battery,B,,2000,failed",
  "2025-01-01,fit,P3,battery,C,Acme,0",
  "2025-09-01,remove,P3,battery,C,,2500,failed",
  "2025-01-01,fit,P4,battery,D,Acme,0",
  "2025-10-28,remove,P4,battery,D,,2400,failed",
]

test "parts that aren't due are listed if their device has had no record for over 365 days" {
  others: [Str] = [
    "2022-06-01,fit,P5,battery,E,Acme,0",
    "2024-10-27,reading,P5,,,,1500",
    "2023-01-01,fit,P1,battery,A,Acme,1000",
    "2024-01-01,fit,P6,battery,F,Acme,0",
    "2024-10-28,reading,P6,,,,1500",
    "2023-01-01,fit,P7,battery,G,Acme,0",
    "2024-01-01,reading,P7,,,,2100",
  ]

  expect report(history_of(three_failures + others), 10, 3) == """
    13 records up to 2025-10-28, on 7 parts.

    == battery ==

    What became of them
            lives  failed  in use  precaution  working  unexplained  hours unknown
      Acme      7       3       4           0        0            0              0

    Hours of use, with 95% ranges
            10% fail by             half fail by        longest seen
      Acme  2,000 (2,000 to 2,400)  2,400 (2,000 to ?)         2,500

    Still working after this many hours
             500  1,000  1,500  2,000  2,500
      Acme  100%   100%   100%    75%     0%

    When to replace, so that about 10% fail in use
      Acme  at 2,000 hours

    Due for replacement
      part  slot        hours  limit
      G     P7 battery  2,100  2,000

    No record for over a year, so these may be due too
      part  slot        last record  hours  limit
      A     P1 battery  2023-01-01       0  2,000
      E     P5 battery  2024-10-27   1,500  2,000

    No device keeps wearing them out.

    """
}

test "that list needs no due list before it, and marks hours that are estimated" {
  others: [Str] = [
    "2023-01-01,fit,P1,battery,A,Volta,0",
    "2023-01-11,reading,P1,,,,100",
    "2023-01-21,repair,P1",
  ]

  expect report(history_of(three_failures + others), 10, 3).contains("""
      Volta  at 2,000 hours, going by all new parts

    No record for over a year, so these may be due too
      part  slot        last record      hours  limit
      A     P1 battery  2023-01-21   about 200  2,000

    """)
}

test "a date gives its hours to the parts that are due, and not to those that may be" {
  others: [Str] = [
    "2023-01-01,fit,P1,battery,A,Acme,1000",
    "2023-01-01,fit,P5,battery,E,Acme,0",
    "2023-01-11,reading,P5,,,,10",
    "2023-01-01,fit,P6,battery,F,Acme,0",
    "2023-01-11,reading,P6,,,,20",
  ]

  expect report(history_of(three_failures + others), 10, 3, date_of("2026-01-01")).contains("""
    Due for replacement by 2026-01-01
      part  slot              hours  limit
      F     P6 battery  about 2,192  2,000
      A     P1 battery      unknown  2,000

    No record for over a year, so these may be due too
      part  slot        last record  hours  limit
      E     P5 battery  2023-01-11      10  2,000

    """)
}

test "there's no table if no part will be due by the date" {
  others: [Str] = ["2025-10-01,fit,P1,battery,A,Acme,0", "2025-10-11,reading,P1,,,,10"]
  history = history_of(three_failures + others)
  expect report(history, 10, 3, date_of("2026-01-01")) == report(history, 10, 3)
}

test "a report on used parts says at which ages none was watched" {
  history = history_of([
    "2025-01-01,fit,P1,battery,A1,Acme,0,,1500",
    "2025-01-01,fit,P2,battery,A2,Acme,0,,1500",
    "2025-01-01,fit,P3,battery,A3,Acme,0,,2000",
    "2025-01-01,fit,P4,battery,A4,Acme,0,,3400",
    "2025-01-01,fit,P5,battery,A5,Acme,0,,unknown",
    "2025-01-01,fit,P6,battery,V1,Volta,0",
    "2025-01-01,fit,P7,battery,V2,Volta,0",
    "2025-01-01,fit,P8,battery,V3,Volta,0",
    "2025-09-01,remove,P1,battery,A1,,1000,failed",
    "2025-09-01,remove,P2,battery,A2,,400",
    "2025-09-01,reading,P3,,,,1000",
    "2025-09-01,reading,P4,,,,100",
    "2025-09-01,reading,P5,,,,300",
    "2025-09-01,remove,P6,battery,V1,,800,failed",
    "2025-09-01,remove,P7,battery,V2,,1600,failed",
    "2025-09-01,remove,P8,battery,V3,,2200,failed",
  ])

  expect report(history, 10, 3) == """
    16 records up to 2025-09-01, on 8 parts.

    == battery ==

    What became of them
                     lives  failed  in use  precaution  working  unexplained  hours unknown
      Acme               5       1       3           0        0            1              1
      Volta              3       3       0           0        0            0              0
      all new parts      8       4       3           0        0            1              1

    Hours of use, with 95% ranges
                     10% fail by         half fail by        longest seen
      Acme           2,500 (2,500 to ?)  2,500 (2,500 to ?)         3,500
      Volta          800 (800 to 1,600)  1,600 (800 to ?)           2,200
      all new parts  800 (800 to 1,600)  1,600 (800 to ?)           3,500

    Ages at which no part was watched, so failures there are missed
      Acme           1,900 of the first 3,500 hours
      all new parts  400 of the first 3,500 hours

    The same, if every unexplained removal was really a failure
                     10% fail by             half fail by
      Acme           1,900 (1,900 to 2,500)  1,900 (1,900 to ?)
      all new parts  800 (800 to 1,600)      1,600 (800 to 2,500)

    Still working after this many hours
                      500  1,000  1,500  2,000  2,500  3,000  3,500
      Acme              -      -   100%   100%    50%    50%    50%
      Volta          100%    67%    67%    33%     0%     0%     0%
      all new parts  100%    67%    67%    50%    17%    17%    17%

    Each supplier against the others, at the same ages
             failures  expected  p  verdict
      Acme          1       2.2  -  too few failures to say
      Volta         3       1.8  -  too few failures to say

    When to replace, so that about 10% fail in use
      Acme   at 800 hours, going by all new parts
      Volta  at 800 hours

    Due for replacement
      part  slot           hours  limit
      A4    P4 battery     3,500    800
      A3    P3 battery     3,000    800
      A5    P5 battery  over 300    800

    No device keeps wearing them out.

    """
}

test "a device is flagged by its own hours, whatever its parts had run before" {
  history = history_of([
    "2025-01-01,fit,P1,battery,A,Acme,0,,5000",
    "2025-01-01,fit,P2,battery,D,Acme,0,,unknown",
    "2025-02-01,remove,P1,battery,A,,100,failed",
    "2025-02-01,fit,P1,battery,B,Acme,100,,unknown",
    "2025-03-01,remove,P1,battery,B,,300,failed",
    "2025-03-01,fit,P1,battery,C,Acme,300",
    "2025-04-01,remove,P1,battery,C,,600,failed",
    "2025-09-01,remove,P2,battery,D,,3000,failed",
  ])

  expect report(history, 10, 3) == """
    8 records up to 2025-09-01, on 4 parts.

    == battery ==

    What became of them
            lives  failed  in use  precaution  working  unexplained  hours unknown
      Acme      4       4       0           0        0            0              2

    Hours of use, with 95% ranges
            10% fail by     half fail by    longest seen
      Acme  300 (300 to ?)  300 (300 to ?)         5,100

    Ages at which no part was watched, so failures there are missed
      Acme  4,700 of the first 5,100 hours

    Still working after this many hours
            1,000  2,000  3,000  4,000  5,000
      Acme     0%     0%     0%     0%     0%

    When to replace, so that about 10% fail in use
      Acme  too few failures to say

    Devices that keep wearing them out, and so shorten the lives above
      device  failures  in hours  usual in those hours
      P1             3       600                   0.2

    """
}

fn report_on_one_part(earlier_use: Str) -> Text {
  report(
    history_of([
      "2026-01-01,fit,P1,battery,A,Acme,0,,{earlier_use}",
      "2026-02-01,reading,P1,,,,99",
    ]),
    10,
    3,
  )
}

test "unwatched hours are listed from one hour on, and rounded down" {
  expect not report_on_one_part("0.99").contains("no part was watched")
  expect report_on_one_part(each("1", "1.99"))
    .contains("missed\n  Acme  1 of the first 100 hours\n")
}

const one_dud: [Str] = [
  "2025-01-01,fit,P1,battery,A1,Acme,0,,500",
  "2025-01-01,fit,P2,battery,A2,Acme,0,,500",
  "2025-01-01,fit,P3,battery,A3,Acme,0,,500",
  "2025-01-01,fit,P4,battery,A4,Acme,0,,500",
  "2025-01-01,fit,P5,battery,V1,Volta,0,,500",
  "2025-09-01,remove,P1,battery,A1,,1000,failed",
  "2025-09-01,remove,P2,battery,A2,,1100,failed",
  "2025-09-01,remove,P3,battery,A3,,1200,failed",
  "2025-09-01,reading,P4,,,,1500",
  "2025-09-01,reading,P5,,,,1050",
  "2025-09-01,fit,P1,battery,A5,Acme,1000",
  "2025-09-01,remove,P1,battery,A5,,1000,failed",
]

test "one dud is left out of the advice, which says so, and stays in every other figure" {
  expect report(history_of(one_dud), 10, 3) == """
    12 records up to 2025-09-01, on 6 parts.

    == battery ==

    What became of them
                     lives  failed  in use  precaution  working  unexplained  hours unknown
      Acme               5       4       1           0        0            0              0
      Volta              1       0       1           0        0            0              0
      all new parts      6       4       2           0        0            0              0

    Hours of use, with 95% ranges
                     10% fail by  half fail by  longest seen
      Acme           0 (0 to ?)   0 (0 to ?)           2,000
      Volta          not reached  not reached          1,550
      all new parts  0 (0 to ?)   0 (0 to ?)           2,000

    Ages at which no part was watched, so failures there are missed
      Acme           500 of the first 2,000 hours
      Volta          500 of the first 1,550 hours
      all new parts  500 of the first 2,000 hours

    Still working after this many hours
                      500  1,000  1,500  2,000
      Acme             0%     0%     0%     0%
      Volta          100%   100%   100%      -
      all new parts    0%     0%     0%     0%

    Each supplier against the others, at the same ages
             failures  expected  p  verdict
      Acme          4       3.8  -  too few failures to say
      Volta         0       0.2  -  too few failures to say

    When to replace, so that about 10% fail in use
      Acme   at 1,500 hours, leaving out 1 failure within an hour
      Volta  at 1,500 hours, going by all new parts, leaving out 1 failure within an hour

    Due for replacement
      part  slot        hours  limit
      A4    P4 battery  2,000  1,500
      V1    P5 battery  1,550  1,500

    No device keeps wearing them out.

    """
}

test "three duds among all new parts give no figure for a supplier to go by" {
  others: [Str] = [
    "2025-09-01,fit,P2,battery,V2,Volta,1100",
    "2025-09-01,remove,P2,battery,V2,,1100.5,failed",
    "2025-09-01,fit,P3,battery,V3,Volta,1200",
    "2025-09-01,remove,P3,battery,V3,,1200.99,failed",
  ]

  expect report(history_of(one_dud + others), 10, 3) == """
    16 records up to 2025-09-01, on 8 parts.

    == battery ==

    What became of them
                     lives  failed  in use  precaution  working  unexplained  hours unknown
      Acme               5       4       1           0        0            0              0
      Volta              3       2       1           0        0            0              0
      all new parts      8       6       2           0        0            0              0

    Hours of use, with 95% ranges
                     10% fail by  half fail by  longest seen
      Acme           0 (0 to ?)   0 (0 to ?)           2,000
      Volta          0 (0 to ?)   0 (0 to ?)           1,550
      all new parts  0 (0 to 0)   0 (0 to ?)           2,000

    Ages at which no part was watched, so failures there are missed
      Acme           500 of the first 2,000 hours
      Volta          499 of the first 1,550 hours
      all new parts  499 of the first 2,000 hours

    Still working after this many hours
                     500  1,000  1,500  2,000
      Acme            0%     0%     0%     0%
      Volta           0%     0%     0%     0%
      all new parts   0%     0%     0%     0%

    Each supplier against the others, at the same ages
             failures  expected  p  verdict
      Acme          4       3.1  -  too few failures to say
      Volta         2       2.9  -  too few failures to say

    When to replace, so that about 10% fail in use
      Acme   at 1,500 hours, leaving out 1 failure within an hour
      Volta  too few failures to say

    Due for replacement
      part  slot        hours  limit
      A4    P4 battery  2,000  1,500

    No device keeps wearing them out.

    """
}

// The advice for a supplier with this many duds, and these many used parts that fail or go on.
fn advice_on(duds: Int, failed: Int, in_use: Int) -> Text {
  var rows = List<Text>()
  for n in 0..duds + failed + in_use {
    (earlier, ran) = if n < duds { (0, "0.99") } else { (500, "100") }
    rows.push("2025-01-01,fit,P{n},battery,A{n},Acme,0,,{earlier}")
    rows.push(
      if n < duds + failed {
        "2025-02-01,remove,P{n},battery,A{n},,{ran},failed"
      } else {
        "2025-02-01,reading,P{n},,,,{ran}"
      }
    )
  }

  text = report(history_of(rows), 10, 3)
  (text.cut_text("fail in use\n  Acme  ").1 else panic("a report has advice")).lines()[0]
}

test advice_on {
  1, 1, 0  => "too few failures to say"
  1, 2, 0  => "too few failures to say, leaving out 1 failure within an hour"
  2, 3, 0  => "at 600 hours, leaving out 2 failures within an hour"
  1, 3, 28 => "no limit yet, since fewer than 10% have failed, leaving out 1 failure within an hour"
  3, 3, 0  => "no schedule would help, since 10% fail within an hour"
}

test "in a device with no pace, a part is due only if 24 hours a day would reach its limit" {
  history = history_of([
    "2025-01-01,fit,P1,battery,A1,Acme,0",
    "2025-01-01,fit,P2,battery,A2,Acme,0",
    "2025-01-01,fit,P3,battery,A3,Acme,0",
    "2025-09-01,remove,P1,battery,A1,,1000,failed",
    "2025-09-01,remove,P2,battery,A2,,1100,failed",
    "2025-09-01,remove,P3,battery,A3,,1200,failed",
    "2025-09-01,fit,P4,battery,A4,Acme,0",
    "2025-09-01,fit,P5,battery,A5,Acme,0,,807.99",
    "2025-09-01,fit,P6,battery,A6,Acme,0,,808",
    "2025-09-01,fit,P7,battery,A7,Acme,0,,unknown",
    "2025-07-01,fit,P8,battery,A8,Acme,0",
  ])

  expect report(history, 10, 3, date_of("2025-09-08")) == """
    11 records up to 2025-09-01, on 8 parts.

    == battery ==

    What became of them
            lives  failed  in use  precaution  working  unexplained  hours unknown
      Acme      8       3       5           0        0            0              1

    Hours of use, with 95% ranges
            10% fail by             half fail by        longest seen
      Acme  1,000 (1,000 to 1,100)  1,100 (1,000 to ?)         1,200

    Still working after this many hours
             200   400   600   800  1,000  1,200
      Acme  100%  100%  100%  100%    67%     0%

    When to replace, so that about 10% fail in use
      Acme  at 1,000 hours

    Due for replacement by 2025-09-08
      part  slot           hours  limit
      A6    P6 battery  over 808  1,000
      A8    P8 battery   unknown  1,000
      A7    P7 battery   unknown  1,000

    No device keeps wearing them out.

    """
}
