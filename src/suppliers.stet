// Compares each supplier of a kind of part with the others, by the log-rank test. That sets parts
// against others of the same age, so a supplier gains nothing from being new.
import ./cohorts { Kind }
import ./survival { Observation, Step, RiskSet }

pub table Verdict | label: Str {
  lasts_longer    | "lasts longer"
  fails_sooner    | "fails sooner"
  unclear         | "no clear difference"
  too_few         | "too few failures to say"
}

// `expected` is how many failures the supplier would have had if all suppliers were alike.
pub data Comparison { failures: Size, expected: F64, p_value: F64, verdict: Verdict }

const significance = 0.05

// The test can't be trusted unless each side has had, or should have had, this many failures.
const min_failures = 3.0

fn is_enough(failures: F64, expected: F64) -> Bool { max(failures, expected) >= min_failures }

// `pooled` has the steps of all the suppliers together.
fn log_rank(sample: [Observation], pooled: [Step], test_count: Size) -> Comparison {
  risk_set = RiskSet.of(sample)
  var expected = 0.0, variance = 0.0
  for step in pooled {
    at_risk = F64(step.at_risk)
    failed = F64(step.failures)
    share = F64(risk_set.at_risk(step.hours)) / at_risk
    expected += failed * share
    if step.at_risk > 1 {
      variance += failed * share * (1.0 - share) * (at_risk - failed) / (at_risk - 1.0)
    }
  }

  failures = sample.count(seen => seen.has_failed)
  excess = F64(failures) - expected
  p_value = if variance > 0.0 { (excess.abs() / (2.0 * variance).sqrt()).erfc() } else { 1.0 }
  total = F64(pooled.sum(step => step.failures))
  can_say = variance > 0.0
    and is_enough(F64(failures), expected)
    and is_enough(total - F64(failures), total - expected)

  verdict: Verdict = if not can_say {
    :too_few
  } else if p_value * F64(test_count) >= significance {
    :unclear
  } else if excess > 0.0 {
    :fails_sooner
  } else {
    :lasts_longer
  }

  Comparison { failures, expected, p_value, verdict }
}

// Compares the new parts of the named suppliers. It's empty if there aren't two to compare.
pub fn compare(kind: Kind) -> Map<Text, Comparison> {
  var samples = Map<Text, List<Observation>>()
  for (source, cohort) in kind.by_source {
    if source is :supplier(name) and not cohort.sample.is_empty() { samples[name] = cohort.sample }
  }

  if samples.size < 2 { return Map() }
  pooled = survival.steps_of(samples.values().join([]))

  // Among many suppliers one would stand out by luck, so each has to stand out more (Bonferroni).
  // With two, both tests are the same one.
  test_count = if samples.size == 2 { 1 } else { samples.size }
  Map.of_pairs(samples.map((name, sample) => (name, log_rank(sample, pooled, test_count))))
}
