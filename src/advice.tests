import ./helpers { history_of }
import ./trial { sample_of }

// Advises on a supplier with this sample, beside one whose parts fail at 10, 20, 30 and 40 hours.
fn advice_for(failed: [Int], survived: [Int]) -> Advice {
  sample = sample_of(failed, survived)
  other = sample_of([10, 20, 30, 40], [])
  kind = Kind {
    name: "battery",
    by_source: [(:supplier("A"), Cohort { sample }), (:supplier("B"), Cohort { sample: other })],
    all_new: Cohort { sample: sample + other },
  }

  advise(kind, suppliers.compare(kind), 10)[:supplier("A")]
}

test advice_for {
  [50, 60, 70], []                  => :replace_at(50)
  [50, 60, 70], List.filled(17, 99) => :replace_at(60)
  [50, 60, 70], List.filled(28, 99) => :not_reached
  [0, 60, 70], []                   => :fails_at_once
  [15, 25], []                      => :follow_others(10)
  [], List.filled(20, 99)           => :too_few
}

test "parts in use are due from their limit on, or if their hours are unknown" {
  history = history_of([
    "2026-01-01,fit,P1,battery,young,0",
    "2026-01-01,fit,P2,battery,just,0",
    "2026-01-01,fit,P3,battery,worn,0",
    "2026-01-01,fit,P4,battery,out,0",
    "2026-01-01,fit,P5,battery,unread",
    "2026-02-01,reading,P1,,,99.99",
    "2026-02-01,reading,P2,,,100",
    "2026-02-01,reading,P3,,,500",
    "2026-02-01,remove,P4,battery,out,500,working",
    "2026-02-01,repair,P5",
  ])

  limits = Map.of_pairs([(Source.unknown_supplier, Advice.replace_at(100))])
  due = due_parts(history, cohorts.kinds_in(history)[0], limits)
  expect due.map(part => part.life.part) == ["worn", "just", "unread"]
}
