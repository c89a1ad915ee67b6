// Helpers that several modules' tests share.
import time
import ./lives
import ./parse
import ./records { Hours, Logbook, Note }
import ./spells { Spell }
import ./survival { Observation }
import ./tracking

// The columns of all the rows in the tests. The first eight are in README.md's order.
const header = "date,event,device,slot,part,supplier,hours,reason,earlier_use,new_hours,kind,note"

// A row may leave off its last cells.
fn padded(row: Str) -> Text { row + ",".repeat(header.count(",") - row.count(",")) }

// Makes a file of these rows, so the first is on line 2. A row may be a Str, a Text or a Card.
pub fn file_of<Row: Shown>(rows: [Row]) -> Text {
  var text = "{header}\n"
  for row in rows { text.add("{padded("{row}")}\n") }
  text
}

// Gives each row a note of its own, so that none is a copy of another.
pub fn numbered<Row: Shown>(rows: [Row]) -> List<Text> {
  List.filled_by(rows.size, i => "{padded("{rows[i]}")}job {i}")
}

pub fn logbook_of<Row: Shown>(rows: [Row]) -> Logbook { parse.logbook(file_of(numbered(rows))) }

pub fn history_of<Row: Shown>(rows: [Row]) -> lives.History { lives.rebuild(logbook_of(rows)) }

// These include the spells that are in no life.
pub fn all_spells_of<Row: Shown>(rows: [Row]) -> List<Spell> {
  var notes = List<Note>()
  tracking.follow_parts(logbook_of(rows).records, edit notes).ledger.spells
}

pub fn date_of(text: Str) -> time.Date { time.Date.read(text) else panic("that isn't a date") }

pub type FewHours = Int where 0 <= it <= 5

// A life that's so short that generated ones often tie, touch or leave gaps.
pub data ShortLife { earlier: FewHours, ran: FewHours, has_failed: Bool }

pub fn ShortLife.total(self) -> Int { @earlier + @ran }

pub fn ShortLife.observation(self) -> Observation {
  Observation { from: Hours(@earlier), hours: Hours(@total()), has_failed: @has_failed }
}
