import ./helpers { history_of }
import ./records

fn sample_text(sample: [Observation]) -> Text {
  sample
    .map(seen => "{records.exact(seen.hours)}{if seen.has_failed { "" } else { "+" }}")
    .join(" ")
}

// Each curve's sample and then its worst case, with a + after the hours of a survivor.
fn samples_of(rows: [Str]) -> List<Text> {
  kinds_in(history_of(rows)).flat_map(kind => kind.labeled().map(((label, cohort)) => {
    "{kind.name}, {label}: {sample_text(cohort.sample)} / {sample_text(cohort.worst_case)}"
  }))
}

test "each curve has its own lives, and only unexplained removals fail in the worst case" {
  expect samples_of([
    "2026-01-01,fit,P1,motor,M,Volta,0,,,,Motor",
    "2026-01-01,fit,P1,battery,N,,0",
    "2026-01-01,fit,P2,battery,V,Volta,0",
    "2026-01-01,fit,P3,spare,A,acme,0,,,,battery",
    "2026-01-01,fit,P4,battery,B,acme,0",
    "2026-02-01,remove,P1,battery,N,,10,working",
    "2026-02-01,repair,P2,battery,V,,20",
    "2026-02-01,remove,P3,spare,A,,30,precaution",
    "2026-02-01,remove,P4,battery,B,,40",
    "2026-02-01,remove,P5,battery,never fitted,acme,50,failed",
    "2026-03-01,reading,P2,,,,25",
  ])
    == [
      "battery, acme: 30+ 40+ / 30+ 40",
      "battery, Volta: 20 / 20",
      "battery, unknown supplier: 10+ / 10+",
      "battery, all new parts: 10+ 20 30+ 40+ / 10+ 20 30+ 40",
      "battery, repaired parts: 5+ / 5+",
      "Motor, Volta: 10+ / 10+",
    ]
}
