import ./helpers { date_of, history_of }
import ./records

// What the first part in these rows will have run by this date.
fn forecast_of(rows: [Str], date: Str) -> Text {
  history = history_of(rows)
  use = use_by(history, history.lives[0], date_of(date))
  "{records.exact(use.hours)} {use.basis.name}"
}

const fit = "2026-01-01,fit,P1,battery,A,,0"
const reading = "2026-01-04,reading,P1,,,,20"

test "the days are added at the device's pace, and rounded down once" {
  expect forecast_of([fit, reading], "2026-01-05") == "26.66 estimated"
  expect forecast_of([fit, reading], "2026-01-07") == "40 estimated"
}

test "on the day of the last record, the hours and their mark stay as they are" {
  expect forecast_of([fit, reading], "2026-01-04") == "20 read"
  expect forecast_of([fit], "2026-01-01") == "0 read"
}

test "an idle device gives an estimate, and one with no pace gives none" {
  expect forecast_of([fit, "2026-01-04,reading,P1,,,,0"], "2026-01-05") == "0 estimated"
  expect forecast_of([fit, "2026-01-01,reading,P1,,,,5"], "2026-01-02") == "5 unknown"
}

test "hours that were unknown stay so, and still gain the days" {
  expect forecast_of(["{fit},,unknown", reading], "2026-01-07") == "40 unknown"
}

test "the days up to a last record with no reading count once" {
  expect forecast_of([fit, reading, "2026-01-07,repair,P1"], "2026-01-10") == "60 estimated"
}

test "a part that has moved goes at the pace of the device that it's in" {
  rows: [Str] = [
    fit,
    "2026-01-04,remove,P1,battery,A,,20,working",
    "2026-01-10,fit,P2,battery,A,,500",
    "2026-01-20,reading,P2,,,,510",
  ]

  expect forecast_of(rows, "2026-01-25") == "35 estimated"
}

test "the most earlier hours leave room for every day to the last date" {
  rows: [Str] = [
    "1980-01-01,fit,P1,battery,A,,0,,90000000000000000",
    "1980-01-02,reading,P1,,,,24",
  ]

  expect forecast_of(rows, "9999-12-31") == "90000000070301856 estimated"
}
