import ./cohorts { Cohort, Source }
import ./helpers { ShortLife }
import ./trial { sample_of }

fn compare_samples(samples: [(Source, List<Observation>)]) -> Map<Text, Comparison> {
  by_source = samples.map(((source, sample)) => (source, Cohort { sample }))
  compare(Kind { name: "battery", by_source })
}

fn compare_two(a: [Observation], b: [Observation]) -> Map<Text, Comparison> {
  compare_samples([(:supplier("A"), copy a), (:supplier("B"), copy b)])
}

test "the log-rank test gives the published figures" {
  found = compare_two(trial.treated(), trial.untreated())
  expect found["A"].failures == 9 and found["A"].expected.to_fixed(2) == "19.25"
  expect found["B"].failures == 21 and found["B"].expected.to_fixed(2) == "10.75"
  expect found["A"].p_value.to_fixed(7) == "0.0000417"  // Chi-squared is 16.79.
  expect found["A"].verdict == :lasts_longer and found["B"].verdict == :fails_sooner
}

test "like suppliers show no difference" {
  expect compare_two(trial.treated(), trial.treated())["A"].verdict == :unclear
}

test "a new supplier isn't praised for parts that are too young to have failed" {
  young = sample_of([], List.filled(50, 0))
  expect compare_two(young, trial.untreated())["A"].verdict == :too_few
}

test "one early failure condemns nobody" {
  found = compare_two(sample_of([1], []), trial.treated())
  expect found["A"].p_value < 0.001
  expect found["A"].verdict == :too_few and found["B"].verdict == :too_few
}

test "with more suppliers, it takes more to stand out" {
  weak = sample_of([2, 4, 6, 8, 10, 12], [])
  rest = sample_of([7, 9, 11, 15, 20], [])
  two = compare_two(weak, rest + rest)
  three = compare_samples([(:supplier("A"), weak), (:supplier("B"), rest), (:supplier("C"), rest)])
  expect two["A"].p_value == three["A"].p_value
  expect two["A"].verdict == :fails_sooner and three["A"].verdict == :unclear
}

test "repaired parts and unknown suppliers aren't compared" {
  other = each(Source.repaired, :unknown_supplier)
  expect compare_samples([(:supplier("A"), trial.treated()), (other, trial.untreated())]).is_empty()
}

test "a supplier isn't praised for a youth that nobody watched" {
  old_parts = sample_of([40, 50, 60], [70, 80])
  expect compare_two(old_parts, trial.untreated())["A"].verdict == :lasts_longer

  found = compare_two(old_parts.map(seen => Observation { ..seen, from: 30 }), trial.untreated())
  expect found["A"].expected == 3.0 and found["B"].expected == 21.0
  expect found["A"].verdict == :too_few and found["B"].verdict == :too_few
}

test "each failure is shared among the parts that were watched at its age" (
  own: List<ShortLife>,
  others: List<ShortLife>,
) {
  found = compare_two(own.map(life => life.observation()), others.map(life => life.observation()))
  if own.is_empty() or others.is_empty() {
    expect found.is_empty()
    return
  }

  var expected = 0.0
  for failed in (own + others).filter(life => life.has_failed) {
    age = failed.total()
    expected += F64(own.count(life => life.earlier <= age <= life.total()))
      / F64((own + others).count(life => life.earlier <= age <= life.total()))
  }

  expect (found["A"].expected - expected).abs() < 1e-9
}
