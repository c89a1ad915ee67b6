// The outputs that list what was rebuilt, as opposed to summing it up.
import csv
import printf
import unicode
import ./cohorts
import ./lives { History, MeasuredSpell, Life }
import ./meters { Basis, no_use }
import ./records { Hours }

pub fn notes(history: History) -> Text {
  var text = ""
  for note in history.notes {
    text.add("line {note.line}: {printf.replace_control_chars(note.text)}.\n")
  }

  text.add("{history.record_count.with_noun("record", "records")}, ")
  text.add("{history.notes.size.with_noun("note", "notes")}.\n")
  text
}

pub fn whole_hours(hours: Hours) -> Text { hours.to_int(:down).with_commas() }

pub fn marked_hours(hours: Hours, basis: Basis) -> Text {
  match basis {
    :read => whole_hours(hours)
    :estimated => "about {whole_hours(hours)}"
    :unknown => if hours == 0 { "unknown" } else { "over {whole_hours(hours)}" }
  }
}

fn start_date(spell: MeasuredSpell) -> Text {
  if spell.tracked.start == :unrecorded { "" } else { "{spell.from}" }
}

fn end_date(spell: MeasuredSpell) -> Text { spell.to.map(date => "{date}") else "" }

fn hours_cell(hours: Hours, basis: Basis) -> Text {
  if basis == :unknown { "" } else { records.exact(hours) }
}

pub fn lives_csv(history: History) -> Text {
  var out = csv.Writer.for_people(',', line_ending: :lf)
  out.write_row([
    "part", "kind", "supplier", "condition", "from", "to", "hours", "basis", "fate", "devices",
    "earlier_hours",
  ])

  for life in history.lives {
    var devices = life.spells.map(spell => spell.tracked.slot.device)
    devices.dedup()
    out.write_row([
      life.part,
      history.kind_of(life),
      history.supplier_of(life),
      if life.is_repaired { "repaired" } else { "new" },
      start_date(life.spells[0]),
      end_date(life.last_spell()),
      hours_cell(life.hours(), life.basis()),
      life.basis().name,
      life.fate().name,
      devices.join(" > "),
      hours_cell(life.earlier.hours, life.earlier.basis),
    ])
  }

  out.take_text()
}

pub fn curves_csv(history: History) -> Text {
  var out = csv.Writer.for_people(',', line_ending: :lf)
  out.write_row(["kind", "supplier", "hours", "at_risk", "failures", "working", "low", "high"])
  for kind in cohorts.kinds_in(history) {
    for (label, cohort) in kind.labeled() {
      for at in cohort.curve().estimates {
        out.write_row([
          kind.name,
          label,
          records.exact(at.step.hours),
          "{at.step.at_risk}",
          "{at.step.failures}",
          at.working.to_fixed(4),
          at.low.to_fixed(4),
          at.high.to_fixed(4),
        ])
      }
    }
  }

  out.take_text()
}

fn spell_row(spell: MeasuredSpell) -> List<Text> {
  is_inferred = spell.tracked.end?.is_recorded == false
  [
    "  {spell.tracked.slot}",
    if spell.tracked.start == :unrecorded { "unknown" } else { start_date(spell) },
    if is_inferred { "by {end_date(spell)}" } else { end_date(spell) },
    marked_hours(spell.use.hours, spell.use.basis),
    if is_inferred { "{spell.fate().label} (removal inferred)" } else { spell.fate().label },
  ]
}

// Returns none if no device has held the part.
pub fn part_story(history: History, name: Str) -> Text? {
  key = unicode.name_key(name)
  found = history.lives.filter(life => unicode.name_key(life.part) == key)
  first = try found.first()
  title = "{first.part}: {history.kind_of(first)}, supplier {history.supplier_of(first)}"
  var text = "{printf.replace_control_chars(title)}\n"
  for life in found {
    text.add("\n{if life.is_repaired { "After a repair" } else { "First life" }}: ")
    text.add("{marked_hours(life.hours(), life.basis())} hours, {life.fate().label}\n")
    if life.earlier != no_use {
      earlier = marked_hours(life.earlier.hours, life.earlier.basis)
      text.add("  before the records: {earlier} hours\n")
    }

    var rows: List<List<Text>> = [["  slot", "from", "to", "hours", "outcome"]]
    for spell in life.spells { rows.push(spell_row(spell)) }
    text.add(unicode.format_table(rows, [:left, :left, :left, :right]))
  }

  text
}
