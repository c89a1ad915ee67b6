// A removal that's written up after its part left gives its reason, and changes nothing else.
import ./helpers { used_history_of }
import ./listings

test "a removal's reading counts on the day that the part left, and not after" {
  history = used_history_of([
    "2026-01-01,fit,P1,battery,A,Acme,0",
    "2026-03-02,fit,P1,battery,B,Acme,600",
    "2026-09-01,remove,P1,battery,A,,600,failed",
    "2026-09-18,reading,P1,,,,2600",
    "2026-01-01,fit,P2,battery,C,Acme,0",
    "2026-03-02,fit,P2,battery,D,Acme",
    "2026-03-02,remove,P2,battery,C,,900,failed",
    "2026-09-18,reading,P2,,,,2600",
    "2026-01-01,fit,P3,battery,E,Acme,0",
    "2026-03-02,fit,P3,battery,F,Acme,600",
    "2026-09-01,remove,P3,battery,E,,600,failed",
  ])

  expect listings.lives_csv(history) == """
    part,kind,supplier,condition,from,to,hours,basis,fate,devices,earlier_hours
    A,battery,Acme,new,2026-01-01,2026-03-02,600,read,failed,P1,0
    C,battery,Acme,new,2026-01-01,2026-03-02,900,read,failed,P2,0
    E,battery,Acme,new,2026-01-01,2026-03-02,600,read,failed,P3,0
    B,battery,Acme,new,2026-03-02,,2000,read,in_use,P1,0
    D,battery,Acme,new,2026-03-02,,1700,read,in_use,P2,0
    F,battery,Acme,new,2026-03-02,,1830,estimated,in_use,P3,0

    """
}

test "a late removal gets a note for its reading, if it gives one" {
  history = used_history_of([
    "2026-01-01,fit,P1,battery,A,Acme,0",
    "2026-01-31,fit,P1,battery,B,Acme,600",
    "2026-02-07,remove,P1,battery,A,,600,failed",
    "2026-03-02,remove,P1,battery,B,,1200,failed",
    "2026-01-01,fit,P2,battery,C,Acme,0",
    "2026-01-31,fit,P2,battery,D,Acme,600",
    "2026-02-07,remove,P2,battery,C,,,failed",
  ])

  expect listings.notes(history) == """
    line 4: A had left before this date, so this reading is set aside.
    7 records, 1 note.

    """
}
