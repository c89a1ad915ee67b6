import ./helpers { file_of, logbook_of }

fn mistakes_in(text: Str) -> List<Text> {
  _ = logbook(text) catch e {
    return e.mistakes.map(mistake => "{mistake.line}: {mistake.text}")
  }

  []
}

fn event_of(row: Str) -> Event { logbook_of([row]).records[0].event }

test "each kind of row becomes its event" {
  slot = Slot { device: "P1", name: "battery" }
  expect event_of("2026-01-01,fit,P1,battery,A") == :fit("A", slot, none)
  expect event_of("2026-01-01,Remove,P1,battery,A,,,FAILED") == :remove("A", slot, :failed)
  expect event_of("2026-01-01,remove,P1,battery,A") == :remove("A", slot, :unknown)
  expect event_of("2026-01-01,repair,P1,battery,A") == :repair("A", slot)
  expect event_of("2026-01-01,repair,,,A") == :repair("A", none)
  expect event_of("2026-01-01,repair,P1,,,,12,failed") == :visit
  expect event_of("2026-01-01,reading,P1,,,,12.25") == :visit
  expect event_of("2026-01-01,meter,P1,,,,900") == :new_meter(0)
  expect event_of("2026-01-01,meter,P1,,,,,,,7.5") == :new_meter(7.5)
}

test "servicing a part that didn't break is no repair" {
  reason = each("precaution", "working", "unknown")
  expect event_of("2026-01-01,repair,P1,battery,A,,,{reason}")
    == :service("A", Slot { device: "P1", name: "battery" })
  expect event_of("2026-01-01,repair,,,A,,,{reason}") == :visit
}

test "records are sorted by date, and keep their order within a day" {
  book = logbook_of(["2026-02-01,reading,P1,,,,9", "2026-01-01,meter,P2", "2026-01-01,meter,P1"])
  expect book.records.map(record => record.line) == [3, 4, 2]
}

test "a name keeps its first spelling, and any row may describe a part" {
  book = logbook_of([
    "2026-01-01,fit,P1,Battery,a1",
    "2026-01-02,remove, p1 ,BATTERY,A1,Acme",
    "2026-01-03,fit,P1,left,B,ACME,,,,,Wheel",
  ])

  expect book.records[1].event == :remove("a1", Slot { device: "P1", name: "Battery" }, :unknown)
  expect book.parts["a1"] == Part { kind: "Battery", supplier: "Acme" }
  expect book.parts["B"] == Part { kind: "Wheel", supplier: "Acme" }
}

test "a spreadsheet's export is read, and an unknown column is pointed out" {
  book = logbook(
    "\u{feff}Hours;Event;Date;Device;Note;Suplier\r\n5;reading;2026-01-01;P1;x;y\r\n;;;;;\r\n"
  )
  expect book.records.map(record => record.hours) == [5]
  expect book.notes == [Note { line: 1, text: "the column \"suplier\" is ignored" }]
}

test "every bad row is reported" {
  expect mistakes_in(file_of([
    "2026-02-30,fit,P1,battery,A",
    "2026-01-01,swap,P1",
    "2026-01-01,fit,P1,,A",
    "2026-01-01,fit,P1,battery,A,,,failed",
    "2026-01-01,remove,P1,battery,A,,,broken",
    "2026-01-01,reading,P1",
    "2026-01-01,reading,P1,,,,-1",
    "2026-01-01,reading,P1,,,,1.500",
    "2026-01-01,repair,,,A,,10",
    "2026-01-01,repair,P1,battery",
    "2026-01-01,fit,P1,battery,B,Acme",
    "2026-01-01,fit,P2,battery,B,Volta",
  ]))
    == [
      "2: \"2026-02-30\" isn't a date like 2026-03-31",
      "3: \"swap\" isn't fit, remove, repair, reading or meter",
      "4: slot is missing",
      "5: reason has to be blank in a fit row",
      "6: \"broken\" isn't failed, precaution, working or unknown",
      "7: hours is missing",
      "8: \"-1\" isn't a meter reading like 1250 or 1250.75",
      "9: \"1.500\" isn't a meter reading like 1250 or 1250.75",
      "10: device is missing",
      "11: part is missing",
      "13: the supplier of B is Volta here, but Acme on line 12",
    ]
}

test "a row of any kind is refused for its date just if that's before 1980" (date: time.Date) {
  row = each(
    "fit,P1,battery,A",
    "remove,P1,battery,A",
    "repair,,,A",
    "repair,P1",
    "reading,P1,,,,5",
    "meter,P1",
  )

  is_early = date < time.Date { year: 1980, month: 1, day: 1 }
  expected: List<Text> = if is_early { ["2: {date} is before 1980"] } else { [] }
  expect mistakes_in(file_of(["{date},{row}"])) == expected
}

test "a file that isn't a table of records is refused" {
  expect mistakes_in("") == ["1: there's no column named date"]
  expect mistakes_in("date,device\n") == ["1: there's no column named event"]
  expect mistakes_in("date,event\n\"2026") == ["2: a quote isn't closed, so reading stopped here"]
  expect mistakes_in("date,event,Date\n").size == 1
}

test "a kind that's taken from a slot is the same kind, whatever its case" {
  book = logbook_of(["2026-01-01,fit,P1,battery,A", "2026-01-01,fit,P2,spare,B,,,,,,Battery"])
  expect book.parts["A"].kind == "Battery" and book.parts["B"].kind == "Battery"
}

test "a part's kind is the slot that it was in first, wherever that row is in the file" {
  other = each("2026-06-01,fit,P2,spare,A", "2025-06-01,repair,P2,spare,A,,,working")
  expect logbook_of([other, "2026-01-01,fit,P1,battery,A"]).parts["A"].kind == "battery"
}

test "a column with no name is pointed out, unless it's empty" {
  header = "date,event,device,slot,part,,"
  expect logbook("{header}\n2026-01-01,remove,P1,battery,A, ,failed\n").notes
    == [Note { line: 1, text: "column 7 has no name, so it's ignored" }]
}

test "a cell is read, refused or pointed out, under any heading but note" {
  var headings: List<Text> = ["", " ", "\u{a0}", "cost"]
  for column in Column.all { headings.push(column.name) }
  start = "date,event,device,slot,part,{headings[each(0..headings.size)]}\n"
    + "2026-01-01,remove,P1,battery,A,"

  book = logbook(start + "failed") catch _ { return }
  expect not book.notes.is_empty() or book != logbook(start)
}

test "a note or a mistake in the header has the header's line" {
  expect logbook("\n\ndate,event,cost\n").notes.map(note => note.line) == [3]
  expect mistakes_in("\n\ndate\n") == ["3: there's no column named event"]
}

fn earlier_use_in(cell: Str) -> EarlierUse? {
  book = logbook(file_of(["2025-01-01,fit,P1,battery,A,,0,,{cell}"]))
  :fit(_, _, earlier_use) = book.records[0].event else panic("that row is a fitting")
  earlier_use
}

test earlier_use_in {
  " "          => none
  "0"          => :hours(0)
  "1200.5"     => :hours(1200.5)
  "2024"       => :hours(2024)
  "1980-01-01" => :since(time.Date { year: 1980, month: 1, day: 1 })
  "2025-01-01" => :since(time.Date { year: 2025, month: 1, day: 1 })
  " UnKnown"   => :unknown
}

test "earlier use is hours, a date from 1980 to the fitting, or unknown" {
  (cell, mistake) = each(
    ("old", "\"old\" isn't hours, a date or unknown"),
    ("-1", "\"-1\" isn't hours, a date or unknown"),
    ("1.500", "\"1.500\" isn't hours, a date or unknown"),
    ("92233720368547758.07", "\"92233720368547758.07\" isn't hours, a date or unknown"),
    ("2024-02-30", "\"2024-02-30\" isn't hours, a date or unknown"),
    ("1979-12-31", "1979-12-31 is before 1980"),
    ("2025-01-02", "2025-01-02 is after the fitting"),
    ("2025-03-01", "2025-03-01 is after the fitting"),
  )

  expect mistakes_in(file_of(["2025-01-01,fit,P1,battery,A,,0,,{cell}"])) == ["2: {mistake}"]
}

test "only a fitting may give earlier use" {
  (event, rest) = each(
    ("remove", "P1,battery,A,,100,failed,500"),
    ("repair", "P1,battery,A,,100,,0"),
    ("reading", "P1,,,,100,,unknown"),
    ("meter", "P1,,,,100,,2024-01-01"),
  )

  expect mistakes_in(file_of(["2025-02-01,{event},{rest}"]))
    == ["2: earlier_use has to be blank in a {event} row"]
}
