// What `check` says about the repairs and removals that it infers from, or sets aside.
import ./helpers { history_of }
import ./listings

fn checked(rows: [Str]) -> List<Text> {
  listings.notes(history_of(rows)).lines().map(line => "{line}")
}

const fit_a = "2025-01-01,fit,P1,battery,A,1000"
const remove_a = "2025-06-01,remove,P1,battery,A,2000"
const repair_in_p1 = "2025-06-01,repair,P1,battery,A,2000"
const bench_a = "2025-06-05,repair,,,A"

const taken_as_failed = "A was repaired, so it's taken to have failed in P1 battery."

const not_counted =
  "A left P1 battery for another reason, so this repair isn't counted as a failure."

test "complete records that agree get no notes" {
  expect checked([
    fit_a,
    "2025-03-01,repair,P1,battery,A,1400,precaution",
    "2025-04-01,meter,P1,,,1600,,0",
    "2025-06-01,remove,P1,battery,A,400,failed",
    bench_a,
    "2025-07-01,fit,P1,battery,A",
    "2025-08-01,reading,P1,,,700",
  ]) == ["7 records, 0 notes."]
}

test "a repair that turns a recorded or an inferred removal into a failure gets a note" {
  expect checked([
    fit_a,
    remove_a,
    bench_a,
    "2025-06-05,fit,P1,battery,B,2000",
    "2025-09-01,fit,P1,battery,C,2500",
    "2025-09-03,repair,,,B",
  ])
    == [
      "line 4: {taken_as_failed}",
      "line 6: B must have left P1 battery by 2025-09-01, since C is there.",
      "line 7: B was repaired, so it's taken to have failed in P1 battery.",
      "6 records, 3 notes.",
    ]

  expect checked([fit_a, remove_a, repair_in_p1, bench_a])
    == ["line 4: {taken_as_failed}", "4 records, 1 note."]
}

test "the repair of a part that left for another reason gets a note" {
  expect checked([fit_a, "{remove_a},{each("precaution", "working")}", each(bench_a, repair_in_p1)])
    == ["line 4: {not_counted}", "3 records, 1 note."]
}

test "a repair that's written up after a move names the slot that the part left" {
  move = "2025-06-01,fit,P2,battery,A,0"
  expect checked([fit_a, "{remove_a},working", move, repair_in_p1])
    == ["line 5: {not_counted}", "4 records, 1 note."]
  expect checked([fit_a, remove_a, move, repair_in_p1]) == [
    "line 4: A had failed, so it must have been repaired.",
    "line 5: {taken_as_failed}",
    "4 records, 2 notes.",
  ]
}

test "a repair's note goes by the reason in a removal that's written after it" {
  late = "2025-06-05,remove,P1,battery,A,2000"
  expect checked([fit_a, bench_a, late]) == ["line 3: {taken_as_failed}", "3 records, 1 note."]
  expect checked([fit_a, bench_a, "{late},failed"]) == ["3 records, 0 notes."]
  expect checked([fit_a, bench_a, bench_a, "{late},precaution"])
    == ["line 3: {not_counted}", "line 4: {not_counted}", "4 records, 2 notes."]
}

test "a repair before any device has held the part gets a note" {
  expect checked(["2024-12-20,repair,,,A", fit_a]) == [
    "line 2: A hasn't been in a device yet, so this repair isn't counted as a failure.",
    "2 records, 1 note.",
  ]
}
