// The outputs that list what was rebuilt, as opposed to summing it up.
import printf
import ./lives { History }

pub fn notes(history: History) -> Text {
  var text = ""
  for note in history.notes {
    text.add("line {note.line}: {printf.replace_control_chars(note.text)}.\n")
  }

  text.add("{history.record_count.with_noun("record", "records")}, ")
  text.add("{history.notes.size.with_noun("note", "notes")}.\n")
  text
}
