import ./helpers { ShortLife }
import ./trial { sample_of }

// Advises on a supplier with this sample, beside one whose parts fail at 10, 20, 30 and 40 hours.
fn advice_for(failed: [Int], survived: [Int]) -> Advice {
  sample = sample_of(failed, survived)
  other = sample_of([10, 20, 30, 40], [])
  kind = Kind {
    name: "battery",
    by_source: [(:supplier("A"), Cohort { sample }), (:supplier("B"), Cohort { sample: other })],
    all_new: Cohort { sample: sample + other },
  }

  advise(kind, suppliers.compare(kind), 10)[:supplier("A")]
}

test advice_for {
  [50, 60, 70], []                     => Advice { plan: :replace_at(50), left_out: 0 }
  [50, 60, 70], List.filled(17, 99)    => Advice { plan: :replace_at(60), left_out: 0 }
  [50, 60, 70], List.filled(28, 99)    => Advice { plan: :not_reached, left_out: 0 }
  [15, 25], []                         => Advice { plan: :follow_others(10), left_out: 0 }
  [], List.filled(20, 99)              => Advice { plan: :too_few, left_out: 0 }
  [0, 0, 0], []                        => Advice { plan: :fails_at_once, left_out: 0 }
  [1, 60, 70], []                      => Advice { plan: :replace_at(1), left_out: 0 }
  [0, 0, 50, 60, 70], []               => Advice { plan: :replace_at(50), left_out: 2 }
  [0, 50, 60, 70], [0]                 => Advice { plan: :replace_at(50), left_out: 1 }
  [0, 50, 60, 70], List.filled(16, 99) => Advice { plan: :replace_at(50), left_out: 0 }
  [0, 60, 70], []                      => Advice { plan: :follow_others(10), left_out: 1 }
  [0, 60, 70], List.filled(4, 5)       => Advice { plan: :follow_others(10), left_out: 0 }
}

type Duds = Int where 1 <= it <= 2

test "one or two duds never take a limit away" (lives: List<ShortLife>, duds: Duds, risk: Percent) {
  sound = lives.filter(life => life.total() > 0).map(life => life.observation())
  with_duds = sound + sample_of(List.filled(duds, 0), [])
  if own_advice(Cohort { sample: sound }, risk).limit() is not none {
    expect own_advice(Cohort { sample: with_duds }, risk).limit() is not none
  }
}
