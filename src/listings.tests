import ./helpers { history_of }

test marked_hours {
  1200.99, :read      => "1,200"
  1200.99, :estimated => "about 1,200"
  1200.99, :unknown   => "over 1,200"
  0, :unknown         => "unknown"
}

test "a part that came out without failing is a survivor in the curves" {
  history = history_of([
    "2026-01-01,fit,P1,battery,A,,0",
    "2026-01-01,fit,P2,battery,B,,0",
    "2026-02-01,remove,P1,battery,A,,100,failed",
    "2026-02-01,remove,P2,battery,B,,100,{each("", "working", "precaution")}",
  ])

  steps = curves_csv(history).lines()[1..].map(line => line.split(',').list()[2..6].join(" "))
  expect steps == ["100 2 1 0.5000"]
}

test "earlier hours are marked by how well they're known, and not by the rest of the life" {
  (cell, shown) = each(("700", "700"), ("2025-01-01", "about 0"))
  idle = history_of([
    "2026-01-01,fit,P1,battery,A,,50,,{cell}",
    "2026-02-01,reading,P1,,,,50",
    "2026-03-01,remove,P1,battery,A,,,failed",
  ])

  expect part_story(idle, "A") is some(story)
    and story.contains("First life: about ")
    and story.contains("  before the records: {shown} hours\n")
}

test "a part is at risk from its earlier hours on, and a curve that has reached 0 stays there" {
  history = history_of([
    "2025-01-01,fit,P1,battery,A,Acme,0",
    "2025-01-01,fit,P2,battery,B,Acme,0,,0",
    "2025-01-01,fit,P3,battery,C,Acme,0,,1000",
    "2025-01-01,fit,P4,battery,D,Acme,0,,1000.01",
    "2025-01-01,fit,P5,battery,E,Acme,0,,2500",
    "2025-01-01,fit,P6,battery,F,Acme,0,,2500",
    "2025-06-01,remove,P1,battery,A,,1000,failed",
    "2025-06-01,reading,P2,,,,1500",
    "2025-06-01,remove,P3,battery,C,,500,failed",
    "2025-06-01,remove,P4,battery,D,,999.99,failed",
    "2025-06-01,remove,P5,battery,E,,500,failed",
    "2025-06-01,reading,P6,,,,800",
  ])

  expect curves_csv(history) == """
    kind,supplier,hours,at_risk,failures,working,low,high
    battery,Acme,1000,3,1,0.6667,0.0541,0.9452
    battery,Acme,1500,3,1,0.4444,0.0379,0.8180
    battery,Acme,2000,1,1,0.0000,0.0000,0.8180
    battery,Acme,3000,2,1,0.0000,0.0000,0.8180

    """
}
