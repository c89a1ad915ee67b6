// Sorts the lives into the groups that each get a survival curve.
import unicode
import ./lives { Fate, History, Life }
import ./survival { Curve, Observation }

// Where a part came from. A repaired part's life says nothing about its supplier.
pub type Source = supplier(Text) | unknown_supplier | repaired

pub fn Source.label(self) -> Text {
  match self {
    :supplier(name) => name
    :unknown_supplier => "unknown supplier"
    :repaired => "repaired parts"
  }
}

pub spec fn is_from(history: History, life: Life, source: Source) -> Bool {
  supplier = history.parts.get(life.part)?.supplier
  match source {
    :supplier(name) => not life.is_repaired and supplier == name
    :unknown_supplier => not life.is_repaired and supplier is none
    :repaired => life.is_repaired
  }
}

pub fn source_of(history: History, life: Life) -> Source {
  claim every source: Source { is_from(history, life, source) == (source == result) }

  if life.is_repaired { return :repaired }
  :supplier(history.parts[life.part].supplier else return :unknown_supplier)
}

// A life whose hours are unknown has no place on a curve.
fn observe(life: Life) -> Observation? {
  claim (result is none) == (life.basis() == :unknown)
  claim if result is some(seen) {
    seen.from == life.earlier.hours
      and seen.hours == life.hours()
      and seen.has_failed == (life.last_spell().tracked.end is some(end) and end.reason == :failed)
  }

  if life.basis() == :unknown { return none }
  Observation { from: life.earlier.hours, hours: life.hours(), has_failed: life.fate() == :failed }
}

pub data Cohort {
  fates: List<Fate> = [],  // Of every life, even one that isn't in the sample.
  sample: List<Observation> = [],
  worst_case: List<Observation> = [],  // The sample, if every unexplained removal was a failure.
}

// An observation runs from its life's earlier hours to its total, and is a failure just if the life
// ended in one.
spec fn describes(seen: Observation, life: Life) -> Bool {
  seen.from == life.earlier.hours
    and seen.hours.units
      == life.earlier.hours.units + life.spells.sum(spell => spell.use.hours.units)
    and seen.has_failed == lives.ended_in_failure(life)
}

spec fn is_timed(life: Life) -> Bool {
  life.earlier.basis != :unknown and every spell in life.spells { spell.use.basis != :unknown }
}

// The sample has one observation for each of these lives whose hours are known, and no others.
spec fn Cohort.is_of(self, members: [Life]) -> Bool {
  timed = members.filter(life => is_timed(life))
  @fates.size == members.size
    and (every i, fate in @fates { (fate == :failed) == lives.ended_in_failure(members[i]) })
    and @sample.size == timed.size
    and every i, seen in @sample { describes(seen, timed[i]) }
}

fn Cohort.add(edit self, life: Life) {
  @fates.push(life.fate())
  seen = observe(life) else return
  @sample.push(seen)
  @worst_case.push(Observation { ..seen, has_failed: life.fate() is :failed | :unexplained })
}

pub fn Cohort.curve(self) -> Curve {
  claim result.estimates.map(estimate => estimate.step) == survival.steps_of(@sample)

  survival.curve_of(@sample)
}

pub data Kind {
  name: Text,
  lives: List<Life> = [],
  by_source: List<(Source, Cohort)> = [],  // The suppliers by name, and then the other sources.
  all_new: Cohort = Cohort {},
}

fn rank(source: Source) -> (Int, Text) {
  match source {
    :supplier(name) => (0, unicode.name_key(name))
    :unknown_supplier => (1, "")
    :repaired => (2, "")
  }
}

// Each life is in the one cohort of its source, and also among all new parts unless it's repaired.
spec fn Kind.has_right_cohorts(self, history: History) -> Bool {
  @all_new.is_of(@lives.filter(life => not life.is_repaired))
    and (every row in @by_source {
      row.1.is_of(@lives.filter(life => is_from(history, life, row.0)))
    })
    and (every life in @lives {
      any row in @by_source { is_from(history, life, row.0) }
    })
    and every j, row in @by_source {
      every i in 0..j { @by_source[i].0 != row.0 }
    }
}

fn Kind.of(history: History, name: Str, take members: List<Life>) -> Kind {
  claim result.name == name and result.lives == old members
  claim result.has_right_cohorts(history)

  var all_new = Cohort {}, cohorts = Map<Source, Cohort>()
  for done, life in members {
    invariant all_new.is_of(members[..done].filter(other => not other.is_repaired))
    invariant every source: Source {
      own = members[..done].filter(other => is_from(history, other, source))
      if cohorts.get(source) is some(cohort) { cohort.is_of(own) } else { own.size == 0 }
    }

    invariant every other in members[..done] {
      any source, _ in cohorts { is_from(history, other, source) }
    }

    if not life.is_repaired { all_new.add(life) }
    cohorts.get_or_insert(source_of(history, life), Cohort {}).add(life)
  }

  var by_source = cohorts.map((source, cohort) => (source, cohort))
  by_source.sort_by(((source, _)) => rank(source))
  Kind { name, lives: members, by_source, all_new }
}

// Returns the kinds of part in order of name.
pub fn kinds_in(history: History) -> List<Kind> {
  // Each life is under its part's kind, once.
  claim every life in history.lives {
    any kind in result { history.parts.get(life.part)?.kind == kind.name }
  }

  claim every j, kind in result {
    every i in 0..j { result[i].name != kind.name }
  }

  claim every kind in result {
    kind.lives == history.lives.filter(life => history.parts.get(life.part)?.kind == kind.name)
  }

  claim every kind in result { kind.has_right_cohorts(history) }

  var by_kind = Map<Text, List<Life>>()
  for done, life in history.lives {
    invariant every name: Text {
      (by_kind.get(name) else [])
        == history.lives[..done].filter(other => history.parts.get(other.part)?.kind == name)
    }

    invariant every other in history.lives[..done] {
      history.parts.get(other.part) is some(part) and by_kind.has(part.kind)
    }

    by_kind.get_or_insert(history.kind_of(life), []).push(life)
  }

  var kinds = List<Kind>()
  for name, members in take by_kind { kinds.push(Kind.of(history, name, members)) }
  kinds.sort_by(kind => unicode.name_key(kind.name))
  kinds
}

// Each cohort with its label. The total is left out if it would repeat a row.
pub fn Kind.labeled(self) -> List<(Text, Cohort)> {
  var rows = @by_source.map(((source, cohort)) => (source.label(), cohort))
  new_sources = @by_source.count(((source, _)) => source != :repaired)
  if new_sources > 1 { rows.insert(new_sources, ("all new parts", @all_new)) }
  rows
}
