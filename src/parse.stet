// Reads the workshop's CSV file into a Logbook, or says what's wrong with each row that it can't
// read.
import csv
import time
import unicode
import ./records { EarlierUse, Event, Hours, Logbook, MeterHours, Note, Part, Reason, Record, Slot }

pub data Unreadable { mistakes: List<Note> }

data Mistake { text: Text }

type Column =
  | date
  | event
  | device
  | slot
  | part
  | kind
  | supplier
  | hours
  | reason
  | new_hours
  | earlier_use

type Action = fit | remove | repair | reading | meter

// A cell that its row has no use for is refused, since ignoring it could lose a failure.
table takes(action: Action, column: Column) -> Bool {
  _                          | :date or :event or :device or :hours => true
  :fit or :remove or :repair | :slot or :part or :kind or :supplier => true
  :remove or :repair         | :reason                              => true
  :meter                     | :new_hours                           => true
  :fit                       | :earlier_use                         => true
  _                          | _                                    => false
}

// The cells of a row that aren't blank.
data Row { line: Size, cells: Map<Column, Text> }

fn Row.required(self, column: Column) -> Str {
  @cells.get(column) else fail Mistake { text: "{column.name} is missing" }
}

// An earlier year is a slip, which would add years of estimated hours.
const earliest_year = 1980

fn refuse_if_early(date: time.Date) {
  if date.year < earliest_year { fail Mistake { text: "{date} is before {earliest_year}" } }
}

fn Row.date(self) -> time.Date {
  cell = @required(:date)
  date = time.Date.read(cell) else fail Mistake { text: "\"{cell}\" isn't a date like 2026-03-31" }
  refuse_if_early(date)
  date
}

fn Row.action(self) -> Action {
  cell = @required(:event)
  action = Action.from_name(cell.lower_ascii())
    else fail Mistake { text: "\"{cell}\" isn't fit, remove, repair, reading or meter" }

  for column, _ in @cells {
    if not takes(action, column) {
      fail Mistake { text: "{column.name} has to be blank in a {action.name} row" }
    }
  }

  action
}

fn Row.reason(self) -> Reason? {
  cell = try @cells.get(:reason)
  reason = Reason.from_name(cell.lower_ascii())
    else fail Mistake { text: "\"{cell}\" isn't failed, precaution, working or unknown" }

  reason
}

fn meter_hours(cell: Str) -> MeterHours? {
  // In many countries 1.500 is fifteen hundred, so it mustn't pass for one and a half.
  if cell.cut('.') is (_, some(fraction)) and fraction.size > 2 { return none }
  MeterHours.of(try Hours.read(cell))
}

fn Row.hours(self, column: Column) -> MeterHours? {
  cell = try @cells.get(column)
  hours = meter_hours(cell)
    else fail Mistake { text: "\"{cell}\" isn't a meter reading like 1250 or 1250.75" }

  hours
}

// This is nearly all that Hours can hold. The rest is room for what the part goes on to run.
const max_earlier_hours: Hours = 90_000_000_000_000_000

fn Row.earlier_use(self) -> EarlierUse? {
  cell = try @cells.get(:earlier_use)
  if cell.lower_ascii() == "unknown" { return :unknown }
  if meter_hours(cell) is some(hours) and hours <= max_earlier_hours { return :hours(hours) }
  date = time.Date.read(cell)
    else fail Mistake { text: "\"{cell}\" isn't hours, a date or unknown" }

  refuse_if_early(date)
  if date > @date() { fail Mistake { text: "{date} is after the fitting" } }
  :since(date)
}

fn Row.slot(self) -> Slot { Slot { device: @required(:device), name: @required(:slot) } }

fn Row.repair(self) -> Event {
  reason = @reason() else :failed
  if not [Column.slot, :part, :kind, :supplier].any(column => @cells.has(column)) {
    _ = @required(:device)
    return :visit
  }

  part = @required(:part)
  slot: Slot? = if @cells.has(:device) or @cells.has(:slot) { @slot() } else { none }

  if reason == :failed { return :repair(part, slot) }
  if slot is some(place) { :service(part, place) } else { :visit }
}

fn Row.event(self) -> Event {
  match @action() {
    :fit => :fit(@required(:part), @slot(), @earlier_use())
    :remove => :remove(@required(:part), @slot(), @reason() else :unknown)
    :repair => @repair()
    :reading => {
      _ = @required(:hours)
      :visit
    }
    :meter => {
      _ = @required(:device)
      :new_meter(@hours(:new_hours) else 0)
    }
  }
}

fn Row.record(self) -> Record {
  date = @date()
  event = @event()
  hours = @hours(:hours)
  if hours is not none { _ = @required(:device) }
  Record { line: @line, date, event, device: @cells.get(:device), hours }
}

// Of the rows that can be read, only a device's repair can say that it failed and name no part.
fn Row.note_unnamed_failure(self, edit notes: List<Note>) {
  if not @cells.has(:part) and @reason() == :failed {
    text = "No part is named, so this repair of {@required(:device)} isn't counted as a failure"
    notes.push(Note { line: @line, text })
  }
}

// Gives each name the spelling that it first had, so that "ACME" and "Acme" are one supplier.
type KnownNames { first: Map<(Column, Text), Text> = Map() }

fn KnownNames.usual(edit self, column: Column, name: Str) -> Text {
  @first.get_or_insert((column, unicode.name_key(name)), name)
}

fn KnownNames.row(edit self, line: Size, columns: [Column?], cells: [Text]) -> Row {
  var row = Row { line, cells: Map() }
  for position, heading in columns {
    column = heading else continue
    cell = unicode.trim(cells[position])
    if cell.is_empty() { continue }
    row.cells[column] = if column is :device | :slot | :part | :kind | :supplier {
      @usual(column, cell)
    } else {
      cell
    }
  }

  row
}

// A part's kind or supplier, and the line that first gave it.
data Stated { name: Text, line: Size }

// What the rows have said so far about each part's kind and supplier.
type Catalog { stated: Map<(Text, Column), Stated> = Map(), names: Set<Text> = Set() }

fn Catalog.add(edit self, row: Row) {
  part = row.cells.get(:part) else return
  _ = @names.add(part)
  for column in [Column.kind, :supplier] {
    name = row.cells.get(column) else continue
    first = @stated.get_or_insert((part, column), Stated { name, line: row.line })

    // These may be two parts with one serial number, and merging them would invent a move.
    if first.name != name {
      fail Mistake {
        text: "the {column.name} of {part} is {name} here, but {first.name} on line {first.line}",
      }
    }
  }
}

// The name of the first slot to hold each part. A service doesn't put a part in its slot.
fn first_slots(by_date: [Record]) -> Map<Text, Text> {
  var names = Map<Text, Text>()
  for record in by_date {
    if record.event is :fit(part, slot, _) | :remove(part, slot, _) | :repair(part, some(slot)) {
      if not names.has(part) { names[part] = slot.name }
    }
  }

  names
}

fn Catalog.parts(self, by_date: [Record], edit known_names: KnownNames) -> Map<Text, Part> {
  slots = first_slots(by_date)
  var parts = Map<Text, Part>()
  for part in @names {
    kind = @stated.get((part, :kind))?.name else slots.get(part) else "unknown"
    parts[part] = Part {
      kind: known_names.usual(:kind, kind),
      supplier: @stated.get((part, :supplier))?.name,
    }
  }

  parts
}

fn unreadable(line: Size, text: Str) -> Unreadable {
  Unreadable { mistakes: [Note { line, text }] }
}

// The file's first row. `columns` has none for a name that means nothing here.
type Header {
  line: Size,
  names: List<Text>,
  columns: List<Column?>,
  is_used: List<Bool>,  // Whether any row so far has filled in each column.
}

fn Header.new(line: Size, names: [Text]) -> Header {
  columns = names.map(name => Column.from_name(name))
  for needed in [Column.date, :event] {
    if not columns.has(needed) {
      fail unreadable(line, "there's no column named {needed.name}")
    }
  }

  Header { line, names, columns, is_used: List.filled(names.size, false) }
}

fn Header.mark_used(edit self, cells: [Text]) {
  for position, cell in cells {
    if not cell.is_blank() { @is_used[position] = true }
  }
}

// Spreadsheets export empty columns with no name, and those are worth no note.
fn Header.ignored_columns(self) -> List<Note> {
  var remarks = List<Text>()
  for position, name in @names {
    if name.is_empty() {
      if @is_used[position] {
        remarks.push("column {position + 1} has no name, so it's ignored")
      }
    } else if @columns[position] is none and name != "note" {
      remarks.push("the column \"{name}\" is ignored")
    }
  }

  remarks.map(text => Note { line: @line, text })
}

// Two rows have the same key just if all their cells match, ignoring case. That includes the cells
// that are otherwise ignored, such as a note.
fn row_key(cells: [Text]) -> Text {
  var key = ""
  for cell in cells {
    name = unicode.name_key(cell)
    key.add("{name.size}:{name}")
  }

  key
}

// What has been made of the rows so far.
type Draft {
  header: Header,
  known_names: KnownNames = KnownNames {},
  catalog: Catalog = Catalog {},
  first_lines: Map<Text, Size> = Map(),  // By row_key, for the rows that could be read.
  records: List<Record> = [],
  copies: Size = 0,
  notes: List<Note> = [],
  mistakes: List<Note> = [],
}
  claim every record in @records { record.date.year >= 1980 }

fn Draft.add_copy(edit self, line: Size, first_line: Size) {
  @notes.push(Note { line, text: "This row is a copy of line {first_line}, so it's set aside" })
  @copies += 1
}

fn Draft.add_record(edit self, row: Row, take key: Text) {
  @records.push(row.record())
  @catalog.add(row)
  row.note_unnamed_failure(edit @notes)
  @first_lines[key] = row.line
}

// A row is blank, a copy, a record or a mistake.
fn Draft.add_row(edit self, line: Size, cells: [Text]) {
  @header.mark_used(cells)
  row = @known_names.row(line, @header.columns, cells)
  if row.cells.is_empty() { return }
  key = row_key(cells)
  if @first_lines.get(key) is some(first_line) { return @add_copy(line, first_line) }
  @add_record(row, key) catch mistake { @mistakes.push(Note { line, text: mistake.text }) }
}

fn Draft.finish(take self) -> Logbook {
  if not @mistakes.is_empty() { fail Unreadable { mistakes: @mistakes } }
  @records.sort_by_int(record => record.date.day_number())
  parts = @catalog.parts(@records, edit @known_names)
  @notes.append(@header.ignored_columns())
  Logbook { records: @records, copies: @copies, parts, notes: @notes }
}

fn read_rows(text: Str) -> Logbook {
  claim if succeeds { records.are_by_date(result.records) }
  claim if succeeds {
    every record in result.records { record.date.year >= 1980 }
  }

  var reader = csv.named_reader(text, csv.guess_separator(text))
  reader.rename_columns(name => unicode.name_key(name))
  var draft = Draft { header: Header(reader.line, reader.names) }
  loop {
    has_row = reader.next() catch e {
      draft.mistakes.push(Note {
        line: e.line,
        text: "{e.kind.message()}, so reading stopped here",
      })

      false
    }

    if not has_row { return draft.finish() }
    draft.add_row(reader.line, reader.row)
  }
}

pub fn logbook(text: Str) -> Logbook {
  read_rows(text) catch csv.ParseError(e) { fail unreadable(e.line, "{e.kind.message()}") }
}
