import ./helpers { history_of, used_history_of }

test marked_hours {
  1200.99, :read      => "1,200"
  1200.99, :estimated => "about 1,200"
  1200.99, :unknown   => "over 1,200"
  0, :unknown         => "unknown"
}

test "a part that came out without failing is a survivor in the curves" {
  history = history_of([
    "2026-01-01,fit,P1,battery,A,0",
    "2026-01-01,fit,P2,battery,B,0",
    "2026-02-01,remove,P1,battery,A,100,failed",
    "2026-02-01,remove,P2,battery,B,100,{each("", "working", "precaution")}",
  ])

  steps = curves_csv(history).lines()[1..].map(line => line.split(',').list()[2..6].join(" "))
  expect steps == ["100 2 1 0.5000"]
}

test "earlier hours are marked by how well they're known, and not by the rest of the life" {
  (cell, shown) = each(("700", "700"), ("2025-01-01", "about 0"))
  idle = used_history_of([
    "2026-01-01,fit,P1,battery,A,,50,,{cell}",
    "2026-02-01,reading,P1,,,,50",
    "2026-03-01,remove,P1,battery,A,,,failed",
  ])

  expect part_story(idle, "A") is some(story)
    and story.contains("First life: about ")
    and story.contains("  before the records: {shown} hours\n")
}
