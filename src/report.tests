import ./helpers { history_of }

test column_step {
  0      => 1
  8      => 1
  9      => 2
  4_499  => 500
  4_500  => 1000
  18_000 => 5000
}

test percent_text {
  1.0    => "100%"
  0.9999 => ">99%"
  0.5    => "50%"
  0.0001 => "<1%"
  0.0    => "0%"
}

test "a report has no estimates where the records give none" {
  expect report(history_of([]), 10, 3) == "There are no records.\n"
  unmetered = report(history_of(["2026-01-01,remove,P1,battery,A,,failed"]), 10, 3)
  expect unmetered.contains("What became of them") and not unmetered.contains("Hours of use")
  healthy =
    report(history_of(["2026-01-01,fit,P1,battery,A,0", "2026-02-01,reading,P1,,,99"]), 10, 3)
  expect healthy.contains("unknown supplier  not reached  not reached")
}

test "the worst case takes in unexplained removals, and no others" {
  fit = "2026-01-01,fit,P1,battery,A,0"
  unexplained = report(history_of([fit, "2026-02-01,fit,P1,battery,B,99"]), 10, 3)
  expect unexplained.contains("unknown supplier  not reached  not reached")
  expect unexplained.contains("unknown supplier  99 (99 to ?)  99 (99 to ?)")

  // A part that turns up in another device hadn't failed.
  last = each(
    "2026-02-01,remove,P1,battery,A,99,precaution",
    "2026-02-01,remove,P1,battery,A,99,working",
    "2026-01-01,fit,P2,battery,A,0",
  )

  expect not report(history_of([fit, last]), 10, 3).contains("if every unexplained")
}

test "the summary counts a removal that's inferred on the day of a repair" {
  history = history_of([
    "2026-01-01,fit,P1,battery,A,0",
    "2026-02-01,repair,P1,battery,A,99",
    "2026-02-01,fit,P1,battery,B,99",
  ])

  expect report(history, 10, 3).contains("1 note on the records, including 1 inferred removal.")
}
