// Helpers that several modules' tests share.
import ./lives
import ./parse
import ./records { Logbook }

pub const header = "date,event,device,slot,part,hours,reason,new_hours,kind,supplier"

// Makes a file of these rows, so the first is on line 2. A row may leave off its last cells.
pub fn file_of(rows: [Str]) -> Text {
  var text = "{header}\n"
  for row in rows {
    text.add("{row}{",".repeat(header.count(",") - row.count(","))}\n")
  }

  text
}

pub fn logbook_of(rows: [Str]) -> Logbook { parse.logbook(file_of(rows)) }

pub fn history_of(rows: [Str]) -> lives.History { lives.rebuild(logbook_of(rows)) }
