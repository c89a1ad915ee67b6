import ./helpers { history_of }
import ./listings
import ./report

// Each life's part, its earlier hours and its total.
fn lives_of(rows: [Str]) -> List<Text> {
  history_of(rows).lives.map(life => {
    "{life.part}: {records.exact(life.earlier.hours)} {life.earlier.basis.name}, "
      + "{records.exact(life.hours())} {life.basis().name}"
  })
}

test "earlier hours go with the part when it moves, and a repair starts from 0" {
  (cell, first_life) = each(
    ("1200.5", "A: 1200.5 read, 1500.5 read"),
    ("2024-12-01", "A: 206.66 estimated, 506.66 estimated"),
    ("unknown", "A: 0 unknown, 300 unknown"),
  )

  expect lives_of([
    "2025-01-01,fit,P1,battery,A,,0,,{cell}",
    "2025-01-31,remove,P1,battery,A,,200,working",
    "2025-01-31,fit,P2,battery,A,,0",
    "2025-03-01,repair,P2,battery,A,,100",
    "2025-04-01,reading,P2,,,,150",
  ]) == [first_life, "A: 0 read, 50 read"]
}

test "without a pace, a label's date gives unknown hours, unless it's the fitting's own" {
  fit = "2025-01-01,fit,P1,battery,A,,40,"
  expect lives_of(["{fit},2024-12-31"]) == ["A: 0 unknown, 0 unknown"]
  expect lives_of(["{fit},{each("", "0", "2025-01-01")}"]) == ["A: 0 read, 0 read"]
}

test "earlier use is set aside after a fitting or a repair, but not after a service" {
  rows = [
    "2025-01-01,repair,,,A,,,working",
    "2025-01-01,repair,,,B",
    "2025-01-02,fit,P1,battery,A,,0,,900",
    "2025-01-02,fit,P2,battery,B,,0,,700",
    "2025-02-01,remove,P1,battery,A,,300,working",
    "2025-02-01,fit,P3,battery,A,,0,,0",
    "2025-02-01,fit,P1,battery,C,,300,,unknown",
  ]

  expect lives_of(rows)
    == ["A: 900 read, 1200 read", "B: 0 read, 0 read", "C: 0 unknown, 0 unknown"]
  expect listings.notes(history_of(rows)) == """
    line 3: B hasn't been in a device yet, so this repair isn't counted as a failure.
    line 5: B is already on record, so this earlier use is set aside.
    line 7: A is already on record, so this earlier use is set aside.
    7 records, 3 notes.

    """
}

test "any value counts or is noted, going by date and then by the file's order" {
  (job, is_service) = each(
    ("fit,P1,battery,A", false),
    ("remove,P2,battery,A", false),
    ("repair,P2,battery,A", false),
    ("repair,,,A", false),
    ("repair,P1,battery,A,,,working", true),
    ("repair,,,A,,,precaution", true),
  )

  day = each(1, 2, 3)
  is_above = each(true, false)
  cell = each("900", "0", "unknown", "2024-12-01", "2025-01-02")
  other = "2025-01-0{day},{job}"
  fit = "2025-01-02,fit,P1,battery,A,,0,"
  var rows: List<Text> = ["{fit},{cell}", other], blank: List<Str> = [fit, other]
  if is_above {
    rows.reverse()
    blank.reverse()
  }

  history = history_of(rows)
  is_set_aside = not is_service and (day == 1 or (day == 2 and is_above))
  is_new = cell is "0" | "2025-01-02"
  expect history.notes.count(note => note.text.contains("already on record")) == Int(is_set_aside)
  expect (history.lives == history_of(blank).lives) == (is_set_aside or is_new)
}

test "the largest earlier use doesn't overflow" {
  rows = [
    "1980-01-01,fit,P1,battery,A,,0,,90000000000000000",
    "1980-01-02,reading,P1,,,,24",
    "9999-12-31,fit,P1,battery,B,,,,1980-01-01",
  ]

  expect lives_of(rows) == [
    "A: 90000000000000000 read, 90000000070301856 estimated",
    "B: 70301856 estimated, 70301856 estimated",
  ]

  expect report.report(history_of(rows), 10, 3).contains("90,000,000,070,301,856")
}
