// A removal that's written up after its part left gives its reason, and changes nothing else.
import time
import ./cards { Card, Deck, Job, removals }
import ./helpers { all_spells_of, history_of }
import ./listings
import ./records { Note }
import ./spells as spells { Spell }

test "a removal's reading counts on the day that the part left, and not after" {
  history = history_of([
    "2026-01-01,fit,P1,battery,A,Acme,0",
    "2026-03-02,fit,P1,battery,B,Acme,600",
    "2026-09-01,remove,P1,battery,A,,600,failed",
    "2026-09-18,reading,P1,,,,2600",
    "2026-01-01,fit,P2,battery,C,Acme,0",
    "2026-03-02,fit,P2,battery,D,Acme",
    "2026-03-02,remove,P2,battery,C,,900,failed",
    "2026-09-18,reading,P2,,,,2600",
    "2026-01-01,fit,P3,battery,E,Acme,0",
    "2026-03-02,fit,P3,battery,F,Acme,600",
    "2026-09-01,remove,P3,battery,E,,600,failed",
  ])

  expect listings.lives_csv(history) == """
    part,kind,supplier,condition,from,to,hours,basis,fate,devices,earlier_hours
    A,battery,Acme,new,2026-01-01,2026-03-02,600,read,failed,P1,0
    C,battery,Acme,new,2026-01-01,2026-03-02,900,read,failed,P2,0
    E,battery,Acme,new,2026-01-01,2026-03-02,600,read,failed,P3,0
    B,battery,Acme,new,2026-03-02,,2000,read,in_use,P1,0
    D,battery,Acme,new,2026-03-02,,1700,read,in_use,P2,0
    F,battery,Acme,new,2026-03-02,,1830,estimated,in_use,P3,0

    """
}

test "a late removal gets a note for its reading, if it gives one" {
  history = history_of([
    "2026-01-01,fit,P1,battery,A,Acme,0",
    "2026-01-31,fit,P1,battery,B,Acme,600",
    "2026-02-07,remove,P1,battery,A,,600,failed",
    "2026-03-02,remove,P1,battery,B,,1200,failed",
    "2026-01-01,fit,P2,battery,C,Acme,0",
    "2026-01-31,fit,P2,battery,D,Acme,600",
    "2026-02-07,remove,P2,battery,C,,,failed",
  ])

  expect listings.notes(history) == """
    line 4: A had left before this date, so this reading is set aside.
    7 records, 1 note.

    """
}

test "a late removal that's written again within a week fails once, and leaves the next part in" {
  history = history_of([
    "2026-01-01,fit,P1,battery,A,Acme,0",
    "2026-03-01,fit,P1,battery,B,Acme,600",
    "2026-03-06,remove,P1,battery,A,,,failed",
    "2026-03-09,remove,P1,battery,A,,,failed",
    "2026-12-01,reading,P1,,,,3000",
    "2026-01-01,fit,P2,battery,C,Acme,0",
    "2026-03-01,fit,P2,battery,D,Acme,600",
    "2026-06-01,remove,P2,battery,C,,,precaution",
    "2026-06-08,remove,P2,battery,C,,600,failed",
    "2026-12-01,reading,P2,,,,3000",
  ])

  expect listings.lives_csv(history) == """
    part,kind,supplier,condition,from,to,hours,basis,fate,devices,earlier_hours
    A,battery,Acme,new,2026-01-01,2026-03-01,600,read,failed,P1,0
    C,battery,Acme,new,2026-01-01,2026-03-01,600,read,precaution,P2,0
    B,battery,Acme,new,2026-03-01,,2400,read,in_use,P1,0
    D,battery,Acme,new,2026-03-01,,2400,read,in_use,P2,0

    """
}

const late_removal: [Str] = [
  "2026-01-01,fit,P1,battery,A,,0",
  "2026-03-01,fit,P1,battery,B,,600",
  "2026-06-01,remove,P1,battery,A,,,failed",
]

test "a late removal's repeat gets the usual notes, and doesn't begin another week" {
  rows = late_removal + ["2026-06-08,remove,P1,battery,A,,600,working"]
  expect listings.notes(history_of(rows)) == """
    line 4: A was out of P1 battery by 2026-03-01, going by line 3, so this date is set aside.
    line 5: A had already left P1 battery, so the first reason given stands.
    line 5: A was out of P1 battery by 2026-03-01, going by line 3, so this date is set aside.
    line 5: A had left before this date, so this reading is set aside.
    4 records, 4 notes.

    """

  history = history_of(rows + ["2026-06-09,remove,P1,battery,A,,,working"])
  expect history.lives.map(life => life.fate()) == [:failed, :unexplained, :working]
}

test "a late removal gives a repair no more time to be about that spell" {
  history = history_of([
    "2026-01-01,fit,P1,battery,A,,0",
    "2026-03-01,fit,P2,battery,A,,0",
    "2026-03-06,remove,P1,battery,A,,,working",
    "2026-03-09,repair,P1,battery,A",
  ])

  expect history.lives[0].spells.map(spell => spell.tracked.slot.device) == ["P1", "P2", "P1"]
}

// Any row about one of two parts, up to 9 days after the last row.
const deck = Deck {
  jobs: [[:fit], removals, [:repair(none)], [:bench]],
  dates: :apart_by(List.filled_by(10, days => days)),
  readings: :half_of_cards(255),
}

// The spell that a removal is about, and the day on which it ended.
fn spell_of(cards: [Card], removal: Size, spells: [Spell]) -> (Size, time.Date) {
  index = spells.find_last_where(spell => cards[removal].names(spell) and spell.from <= removal)
    else panic("a removal is about a spell")

  end = spells[index].end else panic("a removal ends its spell")
  (index, cards[end.tick].date)
}

test "a reading on a removal is as if blank, with a last note, just if its part had left before" (
  jobs: List<Job>,
) {
  cards = deck.deal(jobs)
  spells = all_spells_of(cards)
  var blanked = copy cards, set_aside = List<Note>()
  for tick, card in cards {
    if card.job is :remove(_)
        and card.hours is not none
        and spell_of(cards, tick, spells).1 < card.date {
      blanked[tick].hours = none
      text = "{card.part} had left before this date, so this reading is set aside"
      set_aside.push(Note { line: tick + 2, text })
    }
  }

  history = history_of(cards)
  expected = history_of(blanked)
  expect history.lives == expected.lives
  expect history.notes == (expected.notes + set_aside).sorted_by(note => note.line)
}

test "after a spell's first removal, another is a repeat for 7 days, and then means a move back" (
  jobs: List<Job>,
) {
  cards = deck.deal(jobs)
  spells = all_spells_of(cards)
  var first_removals = Map<Size, time.Date>()
  for tick, card in cards {
    if card.job is not :remove(_) { continue }
    (index, _) = spell_of(cards, tick, spells)
    if spells.find_last_where(spell => card.names(spell) and spell.from < tick) is some(last)
        and first_removals.get(last) is some(first) {
      expect (index == last) == (time.days_between(first, card.date) <= 7)
    }

    _ = first_removals.get_or_insert(index, card.date)
  }
}
