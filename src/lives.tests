import ./helpers { history_of }

fn lives_of(rows: [Str]) -> List<Text> {
  history_of(rows).lives.map(life => {
    name = if life.is_repaired { "repaired {life.part}" } else { life.part }
    "{name} {records.exact(life.hours())} {life.basis().name} {life.fate().name}"
  })
}

fn notes_on(rows: [Str]) -> List<Text> { history_of(rows).notes.map(note => note.text) }

const fit_a = "2026-01-01,fit,P1,battery,A,,1000"

test "a part keeps its hours through a move and a new meter, and gains none on the shelf" {
  expect lives_of([
    fit_a,
    "2026-02-01,remove,P1,battery,A,,1300,precaution",
    "2026-03-01,reading,P1,,,,1700",
    "2026-03-01,reading,P2,,,,7000",
    "2026-04-01,fit,P2,battery,A,,7200",
    "2026-05-01,meter,P2,,,,7450",
    "2026-06-01,remove,P2,battery,A,,120.5,failed",
  ]) == ["A 670.5 read failed"]
}

test "only a failure is a failure" {
  expect lives_of([fit_a, "2026-02-01,reading,P1,,,,1300"]) == ["A 300 read in_use"]
  (reason, fate) = each(("precaution", "precaution"), ("working", "working"), ("", "unexplained"))
  expect lives_of([fit_a, "2026-02-01,remove,P1,battery,A,,1300,{reason}"]) == ["A 300 read {fate}"]
}

test "an inferred removal takes the old device's hours on that day" {
  expect lives_of([
    fit_a,
    "2026-01-01,fit,P2,battery,B,,0",
    "2026-01-11,fit,P2,battery,A,,50",
    "2026-01-21,reading,P1,,,,1400",
    "2026-01-21,reading,P2,,,,80",
  ]) == ["A 230 estimated in_use", "B 50 estimated unexplained"]
}

test "after a device's last record, only a part that leaves it gains hours, and only at a pace" {
  expect lives_of([
    "2025-01-01,fit,P1,battery,A,,1000",
    "2025-01-01,fit,P1,motor,M,,1000",
    "2025-01-31,reading,P1,,,,1200",
    "2025-02-10,fit,P2,battery,A,,500",
    "2025-06-01,remove,P2,battery,A,,900,failed",
    "2025-03-01,fit,P3,battery,B,,70",
    "2025-07-01,repair,,,B",
  ]) == ["A 666.66 estimated failed", "M 200 read in_use", "B 0 unknown failed"]
}

test "hours are unknown without a fitting, or in a device that gives no pace" {
  expect lives_of(["2026-02-01,remove,P1,battery,A,,1300,failed"]) == ["A 0 unknown failed"]
  expect lives_of([fit_a, "2026-02-01,remove,P1,battery,A,,,failed"]) == ["A 0 unknown failed"]
  expect lives_of([fit_a, "2026-06-01,fit,P2,battery,A,,0", "2026-07-01,reading,P2,,,,90"])
    == ["A 90 unknown in_use"]
}

test "a repair ends one life and begins another" {
  expect lives_of([fit_a, "2026-02-01,repair,P1,battery,A,,1300", "2026-03-01,reading,P1,,,,1400"])
    == ["A 300 read failed", "repaired A 100 read in_use"]
  expect lives_of(["2025-12-01,repair,,,A", fit_a]) == ["repaired A 0 read in_use"]
}

test "a failed part that's fitted again was repaired, on record or not" {
  removal = "2026-02-01,remove,P1,battery,A,,1300,failed"
  refit = "2026-03-01,fit,P2,battery,A,,0"
  expected: List<Text> = ["A 300 read failed", "repaired A 0 read in_use"]
  expect lives_of([fit_a, removal, refit]) == expected
  expect notes_on([fit_a, removal, refit]) == ["A had failed, so it must have been repaired"]
  repair = each("2026-02-09,repair,,,A", "2026-02-09,repair,P1,battery,A")
  expect lives_of([fit_a, removal, repair, refit]) == expected
  expect notes_on([fit_a, removal, repair, refit]).is_empty()
}

test "a repair and a removal on one day are one failure, in either order" {
  repair = "2026-02-01,repair,P1,battery,A,,1300"
  removal = "2026-02-01,remove,P1,battery,A,,1300,failed"
  expect lives_of([fit_a, repair, removal]) == ["A 300 read failed"]
  expect lives_of([fit_a, removal, repair]) == ["A 300 read failed"]
  expect lives_of([fit_a, repair, repair]) == ["A 300 read failed", "repaired A 0 read in_use"]
  expect notes_on([fit_a, repair, removal]) == ["A failed twice that day, which counts as once"]
}

test "a part keeps the hours that it ran between a repair and a move that day" {
  repair = "2026-02-01,repair,P1,battery,A,,1300"
  move = "2026-02-01,fit,P2,battery,A,,0"
  reading = "2026-03-01,reading,P2,,,,100"
  expect lives_of([fit_a, repair, "2026-02-01,reading,P1,,,,1310", move, reading])
    == ["A 300 read failed", "repaired A 110 estimated in_use"]

  removal = "2026-02-01,remove,P1,battery,A,,1310,{each("", "working", "precaution")}"
  expect lives_of([fit_a, repair, removal, move, reading])
    == ["A 300 read failed", "repaired A 110 read in_use"]
}

test "a second failure on the day of a repair is the same fault, even if the part ran between" {
  rows = [
    fit_a,
    "2026-02-01,repair,P1,battery,A,,1300",
    "2026-02-01,remove,P1,battery,A,,1310,failed",
  ]
  expect lives_of(rows) == ["A 300 read failed"]
  expect notes_on(rows) == [
    "A failed twice that day, which counts as once",
    "A's hours since that day's repair are set aside: 10",
  ]
}

test "a repair on the bench begins a new life, even if the next fitting wasn't written down" {
  rows = [
    fit_a,
    "2026-02-01,remove,P1,battery,A,,1300,precaution",
    "2026-02-05,repair,,,A",
    "2026-09-01,remove,P2,battery,A,,900,failed",
  ]

  expect lives_of(rows) == ["A 300 read precaution", "repaired A 0 unknown failed"]
  expect lives_of(rows[2..]) == ["repaired A 0 unknown failed"]
}

test "a failed part that turns up in a slot gets the note of its repair" {
  removal = "2026-02-01,remove,P1,battery,A,,1300,failed"
  found = "2026-09-01,remove,P2,battery,A,,900,working"
  note = "A had failed, so it must have been repaired"
  expect notes_on([fit_a, removal, found]).has(note)
  expect not notes_on([fit_a, removal, "2026-02-05,repair,,,A", found]).has(note)
}

test "a repair in place covers the next fitting, unless the part failed again that day" {
  start: [Str] = [fit_a, "2026-02-01,repair,P1,battery,A,,1300"]
  removal = "2026-02-01,remove,P1,battery,A,,1300"
  refit = "2026-03-01,fit,P2,battery,A,,0"
  reason = each("working", "failed")
  rows = start + ["{removal},{reason}", refit]
  expect lives_of(rows) == ["A 300 read failed", "repaired A 0 read in_use"]
  expect notes_on(rows).has("A had failed, so it must have been repaired") == (reason == "failed")
}

type FewHours = Int where 0 <= it <= 3

// A runs for some hours. Then it's taken out for this reason and put back, or else repaired.
data Shift { is_next_day: Bool, ran: FewHours, removal: records.Reason? }

test "every hour that a part ran is in its lives, or else in a note" (shifts: List<Shift>) {
  var date = time.Date { year: 2026, month: 1, day: 1 }, shows = 0
  var rows: List<Text> = ["{date},fit,P1,battery,A,,0"]
  for shift in shifts {
    if shift.is_next_day {
      date = date.plus_days(1) else panic("that's far from the year 9999")
    }

    shows += shift.ran
    if shift.removal is some(reason) {
      rows.push("{date},remove,P1,battery,A,,{shows},{reason.name}")
      rows.push("{date},fit,P1,battery,A,,{shows}")
    } else {
      rows.push("{date},repair,P1,battery,A,,{shows}")
    }
  }

  history = history_of(rows)
  set_aside = history.notes.filter_map(note => note.text.cut_text("set aside: ").1?.to_int())
  expect history.lives.sum(life => life.hours()) == Hours(shows - set_aside.sum())
}
