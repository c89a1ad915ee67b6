// The report that the workshop reads: a section for each kind of part.
import printf
import time
import unicode
import ./advice { Advice, Plan }
import ./cohorts { Kind, Source }
import ./due { Due, Unseen, due_lists }
import ./listings { marked_hours, whole_hours }
import ./lives { Fate, History }
import ./records { Hours }
import ./suppliers { Comparison }
import ./survival { Curve, Percent }
import ./wear { Flag, Repeats }

// Lays out a titled table. The columns of numbers are aligned to the right.
fn section(title: Str, rows: [List<Text>], is_number: fn(Size) -> Bool) -> Text {
  alignments = List.filled_by(rows[0].size, column => if is_number(column) {
    unicode.Align.right
  } else {
    :left
  })

  var text = "\n{title}\n"
  for line in unicode.format_table(rows, alignments).lines() { text.add("  {line}\n") }
  text
}

fn summary(history: History, last_date: Str) -> Text {
  var text = "{history.record_count.with_noun("record", "records")} up to {last_date}, "
  text.add("on {history.parts.size.with_noun("part", "parts")}.\n")
  if not history.notes.is_empty() {
    inferred = history.inferred_removals
    text.add("`partlife check` has {history.notes.size.with_noun("note", "notes")} on the records")
    text.add(
      if inferred == 0 {
        ".\n"
      } else {
        ", including {inferred.with_noun("inferred removal", "inferred removals")}.\n"
      }
    )
  }

  text
}

fn fates_section(kind: Kind) -> Text {
  var rows: List<List<Text>> = [
    ["", "lives", "failed", "in use", "precaution", "working", "unexplained", "hours unknown"],
  ]

  for (label, cohort) in kind.labeled() {
    var row: List<Text> = [label, cohort.fates.size.with_commas()]
    for fate in [Fate.failed, :in_use, :precaution, :working, :unexplained] {
      row.push(cohort.fates.count(other => other == fate).with_commas())
    }

    row.push((cohort.fates.size - cohort.sample.size).with_commas())
    rows.push(row)
  }

  section("What became of them", rows, column => column > 0)
}

fn quantile_text(curve: Curve, failed: Percent) -> Text {
  quantile = curve.hours_until(failed) else return "not reached"
  high = quantile.high.map(hours => whole_hours(hours)) else "?"
  "{whole_hours(quantile.hours)} ({whole_hours(quantile.low)} to {high})"
}

fn lifetimes_section(kind: Kind, risk: Percent) -> Text {
  var rows: List<List<Text>> = [["", "{risk}% fail by", "half fail by", "longest seen"]]
  for (label, cohort) in kind.labeled() {
    if cohort.sample.is_empty() { continue }
    curve = cohort.curve()
    rows.push([
      label,
      quantile_text(curve, risk),
      quantile_text(curve, 50),
      whole_hours(curve.longest),
    ])
  }

  section("Hours of use, with 95% ranges", rows, column => column == 3)
}

fn unwatched_section(kind: Kind) -> Text {
  var rows = List<List<Text>>()
  for (label, cohort) in kind.labeled() {
    unwatched = survival.unwatched_hours(cohort.sample)
    if unwatched < 1 { continue }
    longest = cohort.curve().longest
    rows.push([label, "{whole_hours(unwatched)} of the first {whole_hours(longest)} hours"])
  }

  if rows.is_empty() { return "" }
  section("Ages at which no part was watched, so failures there are missed", rows, _ => false)
}

// Nothing else in the report uses these figures. They show how much the missing reasons matter.
fn worst_case_section(kind: Kind, risk: Percent) -> Text {
  var rows: List<List<Text>> = [["", "{risk}% fail by", "half fail by"]]
  for (label, cohort) in kind.labeled() {
    if cohort.worst_case == cohort.sample { continue }
    curve = survival.curve_of(cohort.worst_case)
    rows.push([label, quantile_text(curve, risk), quantile_text(curve, 50)])
  }

  if rows.size == 1 { return "" }
  section("The same, if every unexplained removal was really a failure", rows, _ => false)
}

const max_columns = 8

// The smallest of 1, 2, 5, 10, 20 and so on whose multiples up to `longest` fit across the page.
fn column_spacing(longest: Int) -> Int {
  var power = 1
  loop {
    for spacing in [power, 2 * power, 5 * power] {
      if longest / spacing <= max_columns { return spacing }
    }

    power *= 10
  }
}

// Only a curve on which nothing has failed shows 100%, and only one with nothing left shows 0%.
fn percent_text(share: F64) -> Text {
  if 0.99 < share < 1.0 { return ">99%" }
  if 0.0 < share < 0.01 { return "<1%" }
  "{(share * 100.0).to_fixed(0)}%"
}

fn survival_section(kind: Kind, longest: Int) -> Text {
  spacing = column_spacing(longest)
  ages = List.filled_by(longest / spacing, column => Hours((column + 1) * spacing))
  if ages.is_empty() { return "" }
  var rows: List<List<Text>> = [[""]]
  rows[0].extend(ages.map(age => whole_hours(age)))
  for (label, cohort) in kind.labeled() {
    if cohort.sample.is_empty() { continue }
    curve = cohort.curve()
    var row: List<Text> = [label]
    for age in ages {
      row.push(curve.working_at(age).map(share => percent_text(share)) else "-")
    }

    rows.push(row)
  }

  section("Still working after this many hours", rows, column => column > 0)
}

fn suppliers_section(comparisons: Map<Text, Comparison>) -> Text {
  if comparisons.is_empty() { return "" }
  var rows: List<List<Text>> = [["", "failures", "expected", "p", "verdict"]]
  for name, found in comparisons {
    rows.push([
      name,
      found.failures.with_commas(),
      found.expected.to_fixed(1),
      if found.verdict == :too_few {
        "-"
      } else if found.p_value < 0.001 {
        "<0.001"
      } else {
        found.p_value.to_fixed(3)
      },
      found.verdict.label,
    ])
  }

  section("Each supplier against the others, at the same ages", rows, column => 1 <= column <= 3)
}

fn plan_text(plan: Plan, risk: Percent) -> Text {
  match plan {
    :replace_at(hours) => "at {whole_hours(hours)} hours"
    :follow_others(hours) => "at {whole_hours(hours)} hours, going by all new parts"
    :fails_at_once => "no schedule would help, since {risk}% fail within an hour"
    :not_reached => "no limit yet, since fewer than {risk}% have failed"
    :too_few => "too few failures to say"
  }
}

fn advice_text(given: Advice, risk: Percent) -> Text {
  text = plan_text(given.plan, risk)
  if given.left_out == 0 { return text }
  "{text}, leaving out {given.left_out.with_noun("failure", "failures")} within an hour"
}

fn advice_section(by_source: Map<Source, Advice>, risk: Percent) -> Text {
  rows: List<List<Text>> =
    by_source.map((source, given) => [source.label(), advice_text(given, risk)])
  section("When to replace, so that about {risk}% fail in use", rows, _ => false)
}

fn due_section(due: [Due], until: time.Date?) -> Text {
  if due.is_empty() { return "" }
  var rows: List<List<Text>> = [["part", "slot", "hours", "limit"]]
  for part in due {
    life = part.life
    slot = life.last_spell().tracked.slot
    rows.push([
      life.part,
      "{slot}",
      marked_hours(part.use.hours, part.use.basis),
      whole_hours(part.limit),
    ])
  }

  by_date = until.map(date => " by {date}") else ""
  section("Due for replacement{by_date}", rows, column => column >= 2)
}

fn unseen_section(unseen: [Unseen]) -> Text {
  if unseen.is_empty() { return "" }
  var rows: List<List<Text>> = [["part", "slot", "last record", "hours", "limit"]]
  for part in unseen {
    life = part.life
    rows.push([
      life.part,
      "{life.last_spell().tracked.slot}",
      "{part.last_record}",
      marked_hours(life.hours(), life.basis()),
      whole_hours(part.limit),
    ])
  }

  section("No record for over a year, so these may be due too", rows, column => column >= 3)
}

fn flags_section(flags: [Flag]) -> Text {
  if flags.is_empty() { return "\nNo device keeps wearing them out.\n" }
  var rows: List<List<Text>> = [["device", "failures", "in hours", "usual in those hours"]]
  for flag in flags {
    usual = flag.expected.map(count => count.to_fixed(1)) else "unknown"
    rows.push([flag.device, flag.failures.with_commas(), whole_hours(flag.hours), usual])
  }

  section(
    "Devices that keep wearing them out, and so shorten the lives above",
    rows,
    column => column > 0,
  )
}

// `until` is the date by which parts are due. It can't be before the last record.
pub fn report(history: History, risk: Percent, repeats: Repeats, until: time.Date? = none) -> Text {
  last_date = history.last_date else return "There are no records.\n"
  var text = summary(history, "{last_date}")
  for kind in cohorts.kinds_in(history) {
    text.add("\n== {printf.replace_control_chars(kind.name)} ==\n")
    text.add(fates_section(kind))
    ages = kind.by_source.flat_map(((_, cohort)) => cohort.sample.map(seen => seen.hours))
    if ages.max() is some(longest) {
      text.add(lifetimes_section(kind, risk))
      text.add(unwatched_section(kind))
      text.add(worst_case_section(kind, risk))
      text.add(survival_section(kind, longest.to_int(:down)))
    }

    comparisons = suppliers.compare(kind)
    by_source = advice.advise(kind, comparisons, risk)
    lists = due_lists(history, kind, by_source, until)
    text.add(suppliers_section(comparisons))
    text.add(advice_section(by_source, risk))
    text.add(due_section(lists.due, until))
    text.add(unseen_section(lists.unseen))
    text.add(flags_section(wear.flag_devices(kind.lives, repeats)))
  }

  text
}
