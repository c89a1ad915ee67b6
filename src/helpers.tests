// Helpers that several modules' tests share.
import time
import ./lives
import ./parse
import ./records { Hours, Logbook }
import ./survival { Observation }

pub const header = "date,event,device,slot,part,hours,reason,new_hours,kind,supplier"
const used_header = "date,event,device,slot,part,supplier,hours,reason,earlier_use"

// Makes a file of these rows, so the first is on line 2. A row may leave off its last cells.
// These helpers are generic so that they take both Strs and Texts.
pub fn file_of<Row: Shown>(rows: [Row], columns: Str = header) -> Text {
  var text = "{columns}\n"
  for row in rows {
    text.add("{row}{",".repeat(columns.count(",") - "{row}".count(","))}\n")
  }

  text
}

// The same, but each row has a note of its own, so that none is a copy of another.
pub fn numbered_file_of<Row: Shown>(rows: [Row], columns: Str = header) -> Text {
  numbered = List.filled_by(rows.size, position => "{position},{rows[position]}")
  file_of(numbered, "note,{columns}")
}

// The same, with the columns for parts that were already in use.
pub fn used_file_of<Row: Shown>(rows: [Row]) -> Text { numbered_file_of(rows, used_header) }

pub fn logbook_of<Row: Shown>(rows: [Row]) -> Logbook { parse.logbook(numbered_file_of(rows)) }

pub fn history_of<Row: Shown>(rows: [Row]) -> lives.History { lives.rebuild(logbook_of(rows)) }

pub fn used_history_of<Row: Shown>(rows: [Row]) -> lives.History {
  lives.rebuild(parse.logbook(used_file_of(rows)))
}

pub fn date_of(text: Str) -> time.Date { time.Date.read(text) else panic("that isn't a date") }

pub type FewHours = Int where 0 <= it <= 5

// A life that's so short that generated ones often tie, touch or leave gaps.
pub data ShortLife { earlier: FewHours, ran: FewHours, has_failed: Bool }

pub fn ShortLife.total(self) -> Int { @earlier + @ran }

pub fn ShortLife.observation(self) -> Observation {
  Observation { from: Hours(@earlier), hours: Hours(@total()), has_failed: @has_failed }
}
