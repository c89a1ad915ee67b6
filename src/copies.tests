// A row that's entered twice counts once.
import ./cards { Card, Deck, Job, removals }
import ./helpers { file_of, numbered }
import ./listings
import ./lives { History }
import ./parse
import ./records { Note, Reason }
import ./report

// The shared helpers make every row differ, and this doesn't.
fn history_as_written<Row: Shown>(rows: [Row]) -> History {
  lives.rebuild(parse.logbook(file_of(rows)))
}

test "a day that's entered twice adds no failure and no hours, but a row with a note is its own" {
  history = history_as_written([
    "2026-01-01,fit,P1,battery,A,Acme,0",
    "2026-03-02,remove,P1,battery,A,,600,failed",
    "2026-03-02,repair,,,A",
    "2026-03-02,fit,P1,battery,A,,600",
    "2026-03-02,remove,P1,battery,A,,600,failed",
    "2026-03-02,repair,,,A",
    "2026-03-02,fit,P1,battery,A,,600",
    "2026-12-01,reading,P1,,,,3000",
    "2026-01-01,fit,P2,battery,B,Acme,100",
    "2026-01-01,remove,P2,battery,B,,100,working",
    "2026-01-01,fit,P2,battery,B,Acme,100,,,,,put back after a test",
    "2026-12-01,reading,P2,,,,900",
    "2026-01-01,fit,P3,battery,C,Acme,0",
    "2026-01-03,meter,P3,,,,20",
    "2026-01-03,meter,P3,,,,20",
    "2026-12-01,reading,P3,,,,100",
  ])

  expect listings.lives_csv(history) == """
    part,kind,supplier,condition,from,to,hours,basis,fate,devices,earlier_hours
    A,battery,Acme,new,2026-01-01,2026-03-02,600,read,failed,P1,0
    B,battery,Acme,new,2026-01-01,,800,read,in_use,P2,0
    C,battery,Acme,new,2026-01-01,,120,read,in_use,P3,0
    A,battery,Acme,repaired,2026-03-02,,2400,read,in_use,P1,0

    """
}

test "a copy's only note names the first such row, whatever its case" {
  history = history_as_written([
    "2026-01-01,fit,P1,battery,A,Acme,0",
    "2026-03-02,remove,P1,battery,A,,600,precaution",
    "2026-03-10,repair,,,A",
    "2026-03-10,fit,P2,battery,A,,0",
    "2026-03-10,repair,,,A",
    "2026-03-10,fit,p2,Battery,a,,0",
    "2026-12-01,reading,P2,,,,3000",
    "2026-12-01,reading,P2,,,,3000",
    "2026-03-10,repair,,,A",
  ])

  expect listings.notes(history) == """
    line 4: A left P1 battery for another reason, so this repair isn't counted as a failure.
    line 5: A was repaired without having failed, so its hours start again.
    line 6: This row is a copy of line 4, so it's set aside.
    line 7: This row is a copy of line 5, so it's set aside.
    line 9: This row is a copy of line 8, so it's set aside.
    line 10: This row is a copy of line 4, so it's set aside.
    9 records, 6 notes.

    """
}

// Any row at all, on one of two days.
const deck = Deck {
  jobs: [
    [:fit],
    removals,
    Reason.all.map(reason => Job.repair(reason)),
    [:bench],
    [:unnamed_failure],
    [:reading],
    [:new_meter],
  ],
  dates: :any_of([0, 31]),
  readings: :all_cards(255),
}

// All that's printed, apart from the notes and the report's count of records and notes.
fn results(history: History) -> List<Text> {
  (_, kinds) = report.report(history, 10, 2).cut_text("\n\n")
  [listings.lives_csv(history), listings.curves_csv(history), "{kinds else ""}"]
}

test "copies of any rows add to the count of records, get one note each, and do nothing else" (
  jobs: List<Job>,
  copies: List<(u8, Bool)>,
) {
  if jobs.is_empty() { return }
  var rows = numbered(deck.deal(jobs).map(card => Card { ..card, supplier: "Acme" }))
  original = history_as_written(rows)
  var notes = copy original.notes
  for (choice, is_upper) in copies {
    position = Int(choice) % jobs.size
    rows.push(if is_upper { rows[position].upper_ascii() } else { rows[position] })
    text = "This row is a copy of line {position + 2}, so it's set aside"
    notes.push(Note { line: rows.size + 1, text })
  }

  history = history_as_written(rows)
  expect results(history) == results(original)
  expect history.notes == notes
  expect history.record_count == rows.size
}

test "rows that differ in any one cell are two records, even if that cell is otherwise ignored" {
  first: [Str] = ["2026-01-01", "repair", "P1", "battery", "A", "5", "failed", "1", "1", "1"]
  other: [Str] = ["2026-01-02", "remove", "P2", "spare", "B", "5.0", "", "11", "", "2"]
  changed = each(0..first.size)
  second = List.filled_by(first.size, i => if i == changed { other[i] } else { first[i] })
  header = "date,event,device,slot,part,hours,reason,note,cost,"
  expect parse.logbook("{header}\n{first.join(",")}\n{second.join(",")}").records.size == 2
}

test "cells are matched one by one, and as names are" {
  reading = "2026-01-01,reading,P1,5"
  header = "date,event,device,hours,note,cost"
  expect parse.logbook("{header}\n{reading},1,2\n{reading},12,").copies == 0
  expect parse.logbook("{header}\n{reading},été,\n{reading}, ÉTÉ ,").copies == 1
}

test "a row that's no record has no copies" {
  expect listings.notes(history_as_written([",,,,,,,,,,,checked", ",,,,,,,,,,,checked"]))
    == "0 records, 0 notes.\n"

  bad = "2026-01-01,reading,P1"
  mistakes = [2, 3].map(line => Note { line, text: "hours is missing" })
  expect history_as_written([bad, bad]) fails parse.Unreadable { mistakes }
}
