import ./helpers { logbook_of }

// The use of P1 between two records, by their positions.
fn use_of(rows: [Str], from: Size, to: Size) -> Use {
  book = logbook_of(rows)
  var notes = List<Note>()
  odometers(book, edit notes)["P1"].use_between(
    Point { tick: from, date: book.records[from].date },
    Point { tick: to, date: book.records[to].date },
  )
}

fn whole_use(rows: [Str]) -> Use { use_of(rows, 0, rows.size - 1) }

fn notes_on(rows: [Str]) -> List<Text> {
  var notes = List<Note>()
  _ = odometers(logbook_of(rows), edit notes)
  notes.map(note => "{note.line}: {note.text}")
}

test "hours carry on across two recorded replacements" {
  rows = [
    "2026-01-01,reading,P1,,,,1000",
    "2026-03-01,meter,P1,,,,1500",
    "2026-04-01,meter,P1,,,,200.5,,,9000",
    "2026-05-01,reading,P1,,,,9100",
  ]

  expect whole_use(rows) == Use { hours: 800.5, basis: :read }
  expect notes_on(rows).is_empty()
}

test "a dead meter's last days are estimated at the device's usual pace" {
  expect whole_use([
    "2026-01-01,reading,P1,,,,1000",
    "2026-01-11,reading,P1,,,,1100",
    "2026-01-16,meter,P1",
    "2026-01-26,reading,P1,,,,100",
  ]) == Use { hours: 250, basis: :estimated }
}

const unread_change = "2026-02-01,meter,P1"

test "an unread meter gets a note, even after an unread record that day or with no pace" {
  earlier = each("2026-01-31,reading,P1,,,,5", "2026-01-31,meter,P1", "2026-02-01,repair,P1")
  expect notes_on([earlier, unread_change, "2026-02-01,reading,P1,,,,5"])
    == ["3: P1's old meter wasn't read, so its last days count as unread"]
}

test "an unread meter needs no note as a first record, or if it was read or put in that day" {
  expect notes_on(["2026-03-01,reading,P1,,,,5", unread_change]).is_empty()
  expect notes_on([unread_change, unread_change]).is_empty()
  that_day = "2026-02-01,{each("reading,P1,,,,90", "fit,P1,battery,A,,90", "meter,P1,,,,90")}"
  expect notes_on(["2026-01-01,reading,P1,,,,5", that_day, "2026-02-01,repair,P1", unread_change])
    .is_empty()
}

test "a meter that goes back and stays there is a new one" {
  rows = [
    "2026-01-01,reading,P1,,,,0",
    "2026-06-01,reading,P1,,,,2000",
    "2026-07-01,reading,P1,,,,200",
    "2026-08-01,reading,P1,,,,500",
  ]

  expect whole_use(rows) == Use { hours: 2500, basis: :estimated }
  expect use_of(rows, 2, 3) == Use { hours: 300, basis: :read }
  expect notes_on(rows) == [
    "4: P1's meter went back, from 2000 on line 3 to 200. It's taken to be a new meter, which started at 0",
  ]
}

test "a mistyped reading is ignored, even if it was copied to the next row" {
  typo = each("120", "12000")
  rows = [
    "2026-01-01,reading,P1,,,,1000",
    "2026-02-01,reading,P1,,,,{typo}",
    "2026-02-01,reading,P1,,,,{typo}",
    "2026-03-01,reading,P1,,,,1400",
  ]

  expect whole_use(rows) == Use { hours: 400, basis: :read }
  expect notes_on(rows).count(note => note.ends_with("this one is ignored")) == 2
}

test "hours that the clock had no room for are never counted" {
  rows = [
    "2026-01-01,reading,P1,,,,0", "2026-01-11,reading,P1,,,,100", "2026-01-21,reading,P1,,,,365",
  ]
  expect whole_use(rows) == Use { hours: 200, basis: :estimated }
  expect notes_on(rows) == [
    "4: P1's meter ran faster than the clock, from 100 on line 3 to 365. The hours between the two count as unread",
  ]

  expect whole_use([rows[0], rows[1], "2026-01-21,reading,P1,,,,364"]).hours == 364
}

test "a replacement that's written up twice adds nothing" {
  expect whole_use([
    "2026-01-01,reading,P1,,,,1000",
    "2026-03-01,meter,P1,,,,1500",
    "2026-03-01,meter,P1,,,,1500",
    "2026-04-01,reading,P1,,,,100",
  ]).hours == 600
}

test "days without a reading are estimated, even after the device's last record" {
  rows = [
    "2026-01-01,repair,P1",
    "2026-01-11,reading,P1,,,,1000",
    "2026-01-14,repair,P1",
    "2026-01-21,repair,P1",
    "2026-01-21,reading,P1,,,,1100",
    "2026-01-26,repair,P1",
    "2026-12-01,repair,P2",
  ]

  expect use_of(rows, 0, 1) == Use { hours: 100, basis: :estimated }
  expect use_of(rows, 1, 2) == Use { hours: 30, basis: :estimated }
  expect use_of(rows, 1, 3) == Use { hours: 100, basis: :read }
  expect use_of(rows, 4, 5) == Use { hours: 50, basis: :estimated }
  expect use_of(rows, 4, 6) == Use { hours: 3140, basis: :estimated }
}

test "hours are read only if both ends are, and no guess lies between them" {
  rows = [
    "2026-01-01,reading,P1,,,,1000",
    "2026-01-06,repair,P1",
    "2026-01-11,reading,P1,,,,1100",
    "2026-01-21,repair,P1",
    "2026-01-21,reading,P1,,,,40",
  ]

  expect use_of(rows, 1, 2) == Use { hours: 50, basis: :estimated }
  expect use_of(rows, 2, 3) == Use { hours: 40, basis: :estimated }
  expect use_of(rows, 3, 4) == Use { hours: 0, basis: :read }
}

test "an unrecorded new meter that had no time to reach its reading counts as unread days" {
  rows = [
    "2026-01-01,reading,P1,,,,9000",
    "2026-01-11,reading,P1,,,,9100",
    "2026-01-21,reading,P1,,,,265",
  ]

  expect whole_use(rows) == Use { hours: 200, basis: :estimated }
  expect notes_on(rows) == [
    "4: P1's meter went back, from 9100 on line 3 to 265. The hours between the two count as unread",
  ]

  expect whole_use([rows[0], rows[1], "2026-01-21,reading,P1,,,,264"]).hours == 364
}

test "a record without hours doesn't show that a reading was a slip" {
  rows = ["2026-01-01,reading,P1,,,,1000", "2026-01-01,reading,P1,,,,5", "2026-01-01,repair,P1"]
  expect whole_use(rows).hours == 5
}

// The hours that are estimated for ten unread days after these rows.
fn next_ten_days(rows: [Str]) -> Hours {
  use_of(rows + ["2026-01-31,repair,P1"], rows.size - 1, rows.size).hours
}

test "the usual pace takes in an unrecorded meter, leaves out a slip, and fits in a day" {
  first = "2026-01-01,reading,P1,,,,1000"
  expect next_ten_days([first, "2026-01-11,reading,P1,,,,1100", "2026-01-21,reading,P1,,,,200"])
    == 150
  expect next_ten_days([first, "2026-01-11,reading,P1,,,,11", "2026-01-21,reading,P1,,,,1200"])
    == 100
  expect next_ten_days(["2026-01-20,reading,P1,,,,0", "2026-01-21,reading,P1,,,,48"]) == 240
}

test "one reading gives no pace, so the hours are unknown" {
  expect whole_use(["2026-01-01,reading,P1,,,,1000", "2026-02-01,repair,P1"]).basis == :unknown
}

test "the largest readings and dates don't overflow" {
  expect whole_use([
    "1980-01-01,reading,P1,,,,0",
    "6979-01-01,reading,P1,,,,40000000",
    "9999-12-31,reading,P1,,,,92233720368547758.07",
  ]).basis == :estimated
}

type Small = Int where 0 <= it <= 40
data Visit { days_later: Small, shows: u16?, new_meter: u16? }

fn logbook_of_visits(visits: [Visit]) -> Logbook {
  var date = time.Date { year: 2026, month: 1, day: 1 }, rows = List<Text>()
  for visit in visits {
    date = date.plus_days(visit.days_later) else panic("that's far from the year 9999")
    shows = visit.shows.map(hours => "{hours}") else ""
    rows.push(match visit.new_meter {
      some(start) => "{date},meter,P1,,,,{shows},,,{start}"
      none => "{date},repair,P1,,,,{shows}"
    })
  }

  logbook_of(rows)
}

test "whatever the meters show, hours only add up" (visits: List<Visit>) {
  book = logbook_of_visits(visits)
  var notes = List<Note>()
  for _, odometer in odometers(book, edit notes) {
    first = Point { tick: 0, date: book.records[0].date }
    var so_far: Hours = 0
    for tick, record in book.records {
      hours = odometer.use_between(first, Point { tick, date: record.date }).hours
      expect hours >= so_far
      so_far = hours
    }
  }
}

test "hours between two records of a meter are read, or else have a note" (visits: List<Visit>) {
  book = logbook_of_visits(visits.filter(visit => (visit.shows else visit.new_meter) is not none))
  points = List.filled_by(book.records.size, tick => Point { tick, date: book.records[tick].date })
  var notes = List<Note>()
  for _, odometer in odometers(book, edit notes) {
    var last = points[0]
    for point in points[1..] {
      note = notes.first_where(other => other.line == book.records[point.tick].line)
      expect note is not none or odometer.use_between(last, point).basis == :read
      if note?.text.ends_with("this one is ignored") != true { last = point }
    }
  }
}
