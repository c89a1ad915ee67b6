import ./helpers { history_of }

test marked_hours {
  1200.99, :read      => "1,200"
  1200.99, :estimated => "about 1,200"
  1200.99, :unknown   => "over 1,200"
  0, :unknown         => "unknown"
}

test "a part that came out without failing is a survivor in the curves" {
  history = history_of([
    "2026-01-01,fit,P1,battery,A,0",
    "2026-01-01,fit,P2,battery,B,0",
    "2026-02-01,remove,P1,battery,A,100,failed",
    "2026-02-01,remove,P2,battery,B,100,{each("", "working", "precaution")}",
  ])

  steps = curves_csv(history).lines()[1..].map(line => line.split(',').list()[2..6].join(" "))
  expect steps == ["100 2 1 0.5000"]
}
