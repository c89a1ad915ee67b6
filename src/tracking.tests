import ./helpers { logbook_of }

fn summary(spell: Spell) -> Text {
  end = spell.end else return "{spell.part} in {spell.slot.device} {spell.from}.."
  how = if end.is_recorded { "" } else { " inferred" }
  "{spell.part} in {spell.slot.device} {spell.from}..{end.tick} {end.reason.name}{how}"
}

fn spells_of(rows: [Str]) -> List<Text> {
  var notes = List<Note>()
  follow_parts(logbook_of(rows).records, edit notes).ledger.spells.map(spell => summary(spell))
}

fn notes_on(rows: [Str]) -> List<Text> {
  var notes = List<Note>()
  _ = follow_parts(logbook_of(rows).records, edit notes)
  notes.map(note => "{note.line}: {note.text}")
}

const fit_a = "2026-01-01,fit,P1,battery,A"

test "a part that moves to a full slot implies two removals" {
  rows = [fit_a, "2026-01-01,fit,P2,battery,B", "2026-02-01,fit,P2,battery,A"]
  expect spells_of(rows)
    == ["A in P1 0..2 unknown inferred", "B in P2 1..2 unknown inferred", "A in P2 2.."]
  expect notes_on(rows) == [
    "4: A must have left P1 battery by 2026-02-01, since it's in P2 battery",
    "4: B must have left P2 battery by 2026-02-01, since A is there",
  ]
}

test "two slots of a device are separate" {
  expect spells_of([fit_a, "2026-02-01,fit,P1,spare,B"]) == ["A in P1 0..", "B in P1 1.."]
}

test "a removal that's written after the next fitting gives its reason" {
  (date, note_count) = each(("2026-02-01", 0), ("2026-09-01", 1))
  rows = [fit_a, "2026-02-01,fit,P1,battery,B", "{date},remove,P1,battery,A,,,failed"]
  expect spells_of(rows) == ["A in P1 0..1 failed", "B in P1 1.."]
  expect notes_on(rows).size == note_count
  expect notes_on(rows).all(note => note.ends_with("this date is set aside"))
}

test "after a move, a removal is late paperwork for a week, and then means a move back" {
  moved = "2026-02-01,fit,P2,battery,A"
  expect spells_of([fit_a, moved, "2026-02-08,remove,P1,battery,A,,,working"])
    == ["A in P1 0..1 working", "A in P2 1.."]
  expect spells_of([fit_a, moved, "2026-02-09,remove,P1,battery,A,,,working"])
    == ["A in P1 0..1 unknown inferred", "A in P2 1..2 unknown inferred", "A in P1 2..2 working"]
}

test "a fitting or a removal that's written up twice counts once" {
  removal = "2026-02-01,remove,P1,battery,A,,,failed"
  expect spells_of([fit_a, fit_a, removal, removal]) == ["A in P1 0..2 failed"]
  expect notes_on([fit_a, fit_a, removal, removal]) == [
    "3: A was already in P1 battery, so it's taken to have stayed there",
    "5: A had already left P1 battery, so the first reason given stands",
  ]
}

test "a second removal is a repeat for a week, and then means an unrecorded spell" {
  removal = "2026-02-01,remove,P1,battery,A,,,working"
  expect spells_of([fit_a, removal, "2026-02-08,remove,P1,battery,A,,,failed"])
    == ["A in P1 0..1 working"]
  expect spells_of([fit_a, removal, "2026-02-09,remove,P1,battery,A,,,failed"])
    == ["A in P1 0..1 working", "A in P1 2..2 failed"]
}

test "removing a part that was never fitted implies its fitting" {
  rows = [fit_a, "2026-02-01,remove,P1,battery,B,,,failed"]
  expect spells_of(rows) == ["A in P1 0..1 unknown inferred", "B in P1 1..1 failed"]
  expect notes_on(rows)[0]
    == "3: B was in P1 battery with no fitting recorded, so its hours there are unknown"
}

test "a repair in place is a failure, and the part stays" {
  repair = "2026-02-01,repair,P1,battery,A"
  expect spells_of([fit_a, repair]) == ["A in P1 0..1 failed", "A in P1 1.."]
  expect spells_of([repair]) == ["A in P1 0..0 failed", "A in P1 0.."]
}

test "a part on the bench has left its device" {
  rows = [fit_a, "2026-02-01,repair,,,A"]
  expect spells_of(rows) == ["A in P1 0..1 failed inferred"]
  expect notes_on(rows) == [
    "3: A must have left P1 battery by 2026-02-01, since it's on the bench",
    "3: A was repaired, so it's taken to have failed in P1 battery",
  ]
}

test "a later repair explains a removal, but never overrules its reason" {
  repair = each("2026-03-01,repair,,,A", "2026-03-01,repair,P1,battery,A")
  expect spells_of([fit_a, "2026-02-01,remove,P1,battery,A", repair]) == ["A in P1 0..1 failed"]
  reason = each("precaution", "working", "failed")
  expect spells_of([fit_a, "2026-02-01,remove,P1,battery,A,,,{reason}", repair])
    == ["A in P1 0..1 {reason}"]
}

test "a reason that's written late overrules a failure that was only inferred" {
  removal = "2026-02-01,remove,P1,battery,A"
  repair = each("2026-02-02,repair,,,A", "2026-02-02,repair,P1,battery,A")
  reason = each("precaution", "working", "failed")
  rows: [Str] = [fit_a, removal, repair, "2026-02-03,remove,P1,battery,A,,,{reason}"]
  expect spells_of(rows) == ["A in P1 0..1 {reason}"]
  expect notes_on(rows).all(note => not note.contains("taken to have failed"))
  expect spells_of([fit_a, removal, repair, "2026-02-03,remove,P1,battery,A"])
    == ["A in P1 0..1 failed"]
}

test "a repair that's written up after a move doesn't move the part back" {
  expect spells_of([fit_a, "2026-02-01,fit,P2,battery,A", "2026-02-02,repair,P1,battery,A"])
    == ["A in P1 0..1 failed inferred", "A in P2 1.."]
}
