import ./helpers { ShortLife }
import ./trial { sample_of }

test "the curve and its intervals are the published ones" {
  expect curve_of(trial.treated()).estimates.map(at => {
    "{at.step.at_risk} {at.working.to_fixed(3)} {at.low.to_fixed(3)} {at.high.to_fixed(3)}"
  })
    == [
      "21 0.857 0.620 0.952",
      "17 0.807 0.563 0.923",
      "15 0.753 0.503 0.889",
      "12 0.690 0.432 0.849",
      "11 0.627 0.368 0.805",
      "7 0.538 0.268 0.747",
      "6 0.448 0.188 0.680",
    ]

  expect curve_of(trial.treated()).hours_until(50) == Quantile { hours: 23, low: 13, high: none }
}

test "with no survivors to allow for, a quantile is a plain count" {
  curve = curve_of(sample_of(List.filled_by(100, i => i + 1), []))
  percent = each(1..100)
  expect curve.hours_until(percent)?.hours == Hours(percent)
}

test "the curve stops where the records do" {
  curve = curve_of(sample_of([10], [10, 20, 30]))
  expect curve.working_at(9) == 1.0 and curve.working_at(30) == 0.75
  expect curve.working_at(31) is none and curve.hours_until(26) is none
  expect curve_of(sample_of([10], [])).working_at(99) == 0.0
  expect curve_of([]).working_at(1) is none and curve_of([]).hours_until(1) is none
}

type Few = Int where 0 <= it <= 5

test "the curve matches the definition" (failed: List<Few>, survived: List<Few>) {
  curve = curve_of(sample_of(failed.map(n => Int(n)), survived.map(n => Int(n))))
  var expected = 1.0
  for hours in 0..=5 {
    at_risk = failed.count(n => n >= hours) + survived.count(n => n >= hours)
    if at_risk == 0 { break }
    expected *= 1.0 - F64(failed.count(n => n == hours)) / F64(at_risk)
    expect curve.working_at(Hours(hours)) is some(working) and (working - expected).abs() < 1e-12
  }
}

test "with used parts, each step matches the definition" (lives: List<ShortLife>) {
  curve = curve_of(lives.map(life => life.observation()))
  var expected = 1.0
  for age in 0..=10 {
    failures = lives.count(life => life.has_failed and life.total() == age)
    if failures == 0 { continue }
    at_risk = lives.count(life => life.earlier <= age <= life.total())
    expected *= 1.0 - F64(failures) / F64(at_risk)
    expect curve.working_at(Hours(age)) is some(working) and (working - expected).abs() < 1e-12
  }
}

test "the curve starts at the youngest age that was watched" {
  curve = curve_of([Observation { from: 10, hours: 20, has_failed: false }])
  expect curve.working_at(9.99) is none and curve.working_at(10) == 1.0
}

test "an hour is unwatched if some life outlasts it and none covers it" (lives: List<ShortLife>) {
  var expected = 0
  for hour in 0..10 {
    outlasting = lives.filter(life => life.total() > hour)
    if not outlasting.is_empty() and outlasting.all(life => life.earlier > hour) { expected += 1 }
  }

  expect unwatched_hours(lives.map(life => life.observation())) == Hours(expected)
}
