// A row that's entered twice counts once.
import ./helpers { file_of }
import ./listings
import ./lives { History }
import ./parse

const columns = "date,event,device,slot,part,supplier,hours,reason,note"

fn history_of(rows: [Str]) -> History { lives.rebuild(parse.logbook(file_of(rows, columns))) }

test "a day that's entered twice adds no failure and no hours, but a row with a note is its own" {
  history = history_of([
    "2026-01-01,fit,P1,battery,A,Acme,0",
    "2026-03-02,remove,P1,battery,A,,600,failed",
    "2026-03-02,repair,,,A",
    "2026-03-02,fit,P1,battery,A,,600",
    "2026-03-02,remove,P1,battery,A,,600,failed",
    "2026-03-02,repair,,,A",
    "2026-03-02,fit,P1,battery,A,,600",
    "2026-12-01,reading,P1,,,,3000",
    "2026-01-01,fit,P2,battery,B,Acme,100",
    "2026-01-01,remove,P2,battery,B,,100,working",
    "2026-01-01,fit,P2,battery,B,Acme,100,,put back after a test",
    "2026-12-01,reading,P2,,,,900",
    "2026-01-01,fit,P3,battery,C,Acme,0",
    "2026-01-03,meter,P3,,,,20",
    "2026-01-03,meter,P3,,,,20",
    "2026-12-01,reading,P3,,,,100",
  ])

  expect listings.lives_csv(history) == """
    part,kind,supplier,condition,from,to,hours,basis,fate,devices,earlier_hours
    A,battery,Acme,new,2026-01-01,2026-03-02,600,read,failed,P1,0
    B,battery,Acme,new,2026-01-01,,800,read,in_use,P2,0
    C,battery,Acme,new,2026-01-01,,120,read,in_use,P3,0
    A,battery,Acme,repaired,2026-03-02,,2400,read,in_use,P1,0

    """
}

test "a copy's only note names the first such row, whatever its case" {
  history = history_of([
    "2026-01-01,fit,P1,battery,A,Acme,0",
    "2026-03-02,remove,P1,battery,A,,600,precaution",
    "2026-03-10,repair,,,A",
    "2026-03-10,fit,P2,battery,A,,0",
    "2026-03-10,repair,,,A",
    "2026-03-10,fit,p2,Battery,a,,0",
    "2026-12-01,reading,P2,,,,3000",
    "2026-12-01,reading,P2,,,,3000",
    "2026-03-10,repair,,,A",
  ])

  expect listings.notes(history) == """
    line 4: A left P1 battery for another reason, so this repair isn't counted as a failure.
    line 5: A was repaired without having failed, so its hours start again.
    line 6: This row is a copy of line 4, so it's set aside.
    line 7: This row is a copy of line 5, so it's set aside.
    line 9: This row is a copy of line 8, so it's set aside.
    line 10: This row is a copy of line 4, so it's set aside.
    9 records, 6 notes.

    """
}
