// Sorts the lives into the groups that each get a survival curve.
import unicode
import ./lives { Fate, History, Life }
import ./survival { Curve, Observation }

// Where a part came from. A repaired part's life says nothing about its supplier.
pub type Source = supplier(Text) | unknown_supplier | repaired

pub fn Source.label(self) -> Text {
  match self {
    :supplier(name) => name
    :unknown_supplier => "unknown supplier"
    :repaired => "repaired parts"
  }
}

pub fn source_of(history: History, life: Life) -> Source {
  if life.is_repaired { return :repaired }
  :supplier(history.parts[life.part].supplier else return :unknown_supplier)
}

// A life whose hours are unknown has no place on a curve.
fn observe(life: Life) -> Observation? {
  claim (result is none) == (life.basis() == :unknown)
  claim if result is some(seen) {
    seen.hours == life.hours()
      and seen.has_failed == (life.last_leg().stay.end is some(end) and end.reason == :failed)
  }

  if life.basis() == :unknown { return none }
  Observation { hours: life.hours(), has_failed: life.fate() == :failed }
}

pub data Cohort {
  fates: List<Fate> = [],  // Of every life, even one that isn't in the sample.
  sample: List<Observation> = [],
  worst_case: List<Observation> = [],  // The sample, if every unexplained removal was a failure.
}

fn Cohort.add(edit self, life: Life) {
  @fates.push(life.fate())
  seen = observe(life) else return
  @sample.push(seen)
  @worst_case.push(Observation { ..seen, has_failed: life.fate() is :failed | :unexplained })
}

pub fn Cohort.curve(self) -> Curve { survival.curve_of(@sample) }

pub data Kind {
  name: Text,
  lives: List<Life> = [],
  by_source: List<(Source, Cohort)> = [],  // The suppliers by name, and then the other sources.
  all_new: Cohort = Cohort {},
}

fn rank(source: Source) -> (Int, Text) {
  match source {
    :supplier(name) => (0, unicode.name_key(name))
    :unknown_supplier => (1, "")
    :repaired => (2, "")
  }
}

// Returns the kinds of part in order of name.
pub fn kinds_in(history: History) -> List<Kind> {
  var kinds = Map<Text, Kind>(), cohorts = Map<(Text, Source), Cohort>()
  for life in history.lives {
    name = history.kind_of(life)
    edit kind = kinds.get_or_insert(name, Kind { name })
    kind.lives.push(life)
    if not life.is_repaired { kind.all_new.add(life) }
    cohorts.get_or_insert((name, source_of(history, life)), Cohort {}).add(life)
  }

  for (name, source), cohort in cohorts { kinds[name].by_source.push((source, cohort)) }
  for _, edit kind in kinds { kind.by_source.sort_by(((source, _)) => rank(source)) }
  kinds.values().sorted_by(kind => unicode.name_key(kind.name))
}

// Each cohort with its label. The total is left out if it would repeat a row.
pub fn Kind.labeled(self) -> List<(Text, Cohort)> {
  var rows = @by_source.map(((source, cohort)) => (source.label(), cohort))
  new_sources = @by_source.count(((source, _)) => source != :repaired)
  if new_sources > 1 { rows.insert(new_sources, ("all new parts", @all_new)) }
  rows
}
