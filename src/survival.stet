// Estimates the share of parts that still work after so many hours, by Kaplan and Meier's method.
import ./records { Hours, MeterHours }

// A life that hasn't failed says only that the part lasted at least this long. Nor does a life say
// anything of the ages before `from`, since the parts that failed by then aren't in the records.
pub data Observation { from: Hours, hours: Hours, has_failed: Bool } where 0 <= from <= hours

// The ages at which a sample's lives came under watch, if that was after 0, and those at which they
// left it.
pub type RiskSet { late_starts: List<Hours>, ends: List<Hours> }
  claim @late_starts.is_sorted() and @ends.is_sorted()

pub fn RiskSet.of(sample: [Observation]) -> RiskSet {
  claim every age: MeterHours {
    result.open_at(age) == sample.count(seen => seen.from <= age <= seen.hours)
  }

  RiskSet {
    late_starts: sample.map(seen => seen.from).filter(start => start > 0).sorted(),
    ends: sample.map(seen => seen.hours).sorted(),
  }
}

pub spec fn RiskSet.open_at(self, age: Hours) -> Int {
  @ends.count(end => end >= age) - @late_starts.count(start => start > age)
}

pub fn RiskSet.at_risk(self, age: Hours) -> Size {
  claim result == @open_at(age)

  ended = @ends.partition_point(end => end < age)
  not_started = @late_starts.size - @late_starts.partition_point(start => start <= age)
  @ends.size - ended - not_started
}

// A number of hours at which some parts failed, of those that were watched at that age.
pub data Step { hours: Hours, at_risk: Size, failures: Size } where 0 < failures <= at_risk

pub fn steps_of(sample: [Observation]) -> List<Step> {
  // Every part counts among those at risk at just the ages at which it was watched.
  claim every step in result {
    step.at_risk == sample.count(seen => seen.from <= step.hours <= seen.hours)
  }

  // Each failure counts at its own hours, and nothing else counts as one.
  claim every step in result {
    step.failures == sample.count(seen => seen.has_failed and seen.hours == step.hours)
  }

  claim result.sum(step => step.failures) == sample.count(seen => seen.has_failed)
  claim every i in 1..result.size { result[i - 1].hours < result[i].hours }

  sorted = sample.sorted_by(seen => seen.hours)
  risk_set = RiskSet.of(sorted)
  var steps = List<Step>(), first = 0
  while first < sorted.size {
    invariant first == 0 or first == sorted.size or sorted[first - 1].hours < sorted[first].hours
    invariant every step in steps {
      first > 0
        and step.hours <= sorted[first - 1].hours
        and step.at_risk == risk_set.open_at(step.hours)
        and step.failures == sorted.count(seen => seen.has_failed and seen.hours == step.hours)
    }

    invariant steps.sum(step => step.failures) == sorted[..first].count(seen => seen.has_failed)

    hours = sorted[first].hours
    end = sorted.partition_point(seen => seen.hours <= hours)
    failures = sorted[first..end].count(seen => seen.has_failed)
    proof counts_of_ties(sorted, first, end, hours)
    if failures > 0 {
      steps.push(Step { hours, at_risk: risk_set.at_risk(hours), failures })
    }

    first = end
  }

  steps
}

// If the lives with these hours lie from `first` to `end`, so do the failures with these hours.
proof fn counts_of_ties(sorted: [Observation], first: Int, end: Int, hours: Hours) {
  require 0 <= first <= end <= sorted.size
  require every i, seen in sorted { (seen.hours < hours) == (i < first) }
  require every i, seen in sorted { (seen.hours <= hours) == (i < end) }

  claim sorted.count(seen => seen.has_failed and seen.hours == hours)
    == sorted[first..end].count(seen => seen.has_failed)
}

// The share still working just after a step, and its 95% confidence interval.
pub data Estimate { step: Step, working: F64, low: F64, high: F64 }

// `youngest` and `longest` are the first and last ages at which a part was watched.
pub data Curve { estimates: List<Estimate>, youngest: Hours, longest: Hours }

const z_95 = 1.959963984540054

pub fn curve_of(sample: [Observation]) -> Curve {
  claim result.estimates.map(estimate => estimate.step) == steps_of(sample)

  var estimates = List<Estimate>(), working = 1.0, greenwood = 0.0
  for step in steps_of(sample) {
    // An older part may join a curve that has reached 0, and can't bring it back.
    if estimates.last() is some(last) and last.working == 0.0 {
      estimates.push(Estimate { ..last, step })
      continue
    }

    survivors = step.at_risk - step.failures
    if survivors == 0 {
      // The formula has no interval here, but the share can't be higher than it could be before.
      estimates.push(Estimate {
        step,
        working: 0.0,
        low: 0.0,
        high: estimates.last()?.high else 1.0,
      })

      continue
    }

    working *= F64(survivors) / F64(step.at_risk)
    greenwood += F64(step.failures) / (F64(step.at_risk) * F64(survivors))

    // Greenwood's variance on the log-log scale, which keeps the interval between 0 and 1.
    spread = (z_95 * greenwood.sqrt() / -working.ln()).exp()
    estimates.push(Estimate {
      step,
      working,
      low: working.pow(spread),
      high: working.pow(1.0 / spread),
    })
  }

  Curve {
    estimates,
    youngest: sample.map(seen => seen.from).min() else 0,
    longest: sample.map(seen => seen.hours).max() else 0,
  }
}

// The hours from 0 to the longest life at which no life was watched.
pub fn unwatched_hours(sample: [Observation]) -> Hours {
  var unwatched: Hours = 0, reached: Hours = 0
  for seen in sample.sorted_by(seen => seen.from) {
    if seen.from > reached { unwatched += seen.from - reached }
    reached = max(reached, seen.hours)
  }

  unwatched
}

// Returns none where the records say nothing: before the youngest age that was watched, and past
// the longest life, unless the curve has reached 0.
pub fn Curve.working_at(self, hours: Hours) -> F64? {
  if hours < @youngest { return none }
  working = @estimates.last_where(estimate => estimate.step.hours <= hours)?.working else 1.0
  if hours <= @longest or working == 0.0 { working } else { none }
}

pub type Percent = Int where 1 <= it <= 99

// The hours by which some share of parts have failed, and the 95% confidence interval of that. The
// interval has no top if the records don't reach it.
pub data Quantile { hours: Hours, low: Hours, high: Hours? }

// A product of fractions that's exactly 0.9 can come out a little above it.
const rounding_error = 1e-10

// Returns none if fewer than that have failed so far.
pub fn Curve.hours_until(self, failed: Percent) -> Quantile? {
  share = F64(100 - failed) / 100.0 + rounding_error
  Quantile {
    hours: (try @estimates.first_where(estimate => estimate.working <= share)).step.hours,
    low: (try @estimates.first_where(estimate => estimate.low <= share)).step.hours,
    high: @estimates.first_where(estimate => estimate.high <= share)?.step.hours,
  }
}
