// Chooses the limit at which each group of parts should be replaced.
import ./cohorts { Cohort, Kind, Source }
import ./records { Hours }
import ./suppliers { Comparison }
import ./survival { Observation, Percent }

// Fewer failures than this are too few to plan by.
const min_failures = 3

pub type Plan =
  | replace_at(Hours)
  | follow_others(Hours)  // It has too few failures, so this is the figure for all new parts.
  | fails_at_once         // That many are dead on fitting, which no schedule can help.
  | not_reached
  | too_few

// `left_out` counts the failures within an hour that the plan was worked out without.
pub data Advice { plan: Plan, left_out: Size = 0 }

pub fn Advice.limit(self) -> Hours? {
  match @plan {
    :replace_at(hours) | :follow_others(hours) => hours
    :fails_at_once | :not_reached | :too_few => none
  }
}

fn plan_for(sample: [Observation], risk: Percent) -> Plan {
  claim if result == :fails_at_once { sample.count(seen => seen.has_failed and seen.hours < 1) > 0 }

  if sample.count(seen => seen.has_failed) < min_failures { return :too_few }
  quantile = survival.curve_of(sample).hours_until(risk) else return :not_reached
  if quantile.hours < 1 { :fails_at_once } else { :replace_at(quantile.hours) }
}

fn is_dud(seen: Observation) -> Bool { seen.has_failed and seen.hours < 1 }

// Where few parts were watched from new, one dud can take the curve all the way to 0.
fn own_advice(cohort: Cohort, risk: Percent) -> Advice {
  plan = plan_for(cohort.sample, risk)
  duds = cohort.sample.count(seen => is_dud(seen))
  if plan != :fails_at_once or duds >= min_failures { return Advice { plan } }
  Advice { plan: plan_for(cohort.sample.filter(seen => not is_dud(seen)), risk), left_out: duds }
}

spec fn failures_within_an_hour(cohort: Cohort) -> Int {
  cohort.sample.count(seen => seen.has_failed and seen.hours < 1)
}

pub fn advise(
  kind: Kind,
  comparisons: Map<Text, Comparison>,
  risk: Percent,
) -> Map<Source, Advice> {
  // One or two duds are never enough to say that no schedule would help.
  claim every source, given in result {
    if given.plan == :fails_at_once {
      any row in kind.by_source { row.0 == source and failures_within_an_hour(row.1) >= 3 }
    }
  }

  general = own_advice(kind.all_new, risk)
  var by_source = Map<Source, Advice>()
  for (source, cohort) in kind.by_source {
    own = own_advice(cohort, risk)

    // A supplier may have few failures because it's better, and then the others' figure is unfair.
    is_better = source is :supplier(name) and comparisons.get(name)?.verdict == :lasts_longer
    by_source[source] = if own.plan == :too_few
        and not is_better
        and general.limit() is some(hours) {
      Advice { plan: :follow_others(hours), left_out: general.left_out }
    } else {
      own
    }
  }

  by_source
}
