// Lemmas for the claims in lives.stet.
part of lives

// A leg that's added to its part's last life comes last among that part's legs.
proof fn last_life_grows(before: [Life], after: [Life], index: Int, leg: Leg, part: Str) {
  require 0 <= index < before.size, after.size == before.size
  require every i, life in before { i == index or after[i] == life }
  require after[index].part == before[index].part, after[index].legs == before[index].legs + [leg]
  require every i in index + 1..before.size { before[i].part != before[index].part }

  claim legs_of(after, part)
    == legs_of(before, part) + if part == before[index].part { [leg] } else { [] }

  last = before.size - 1
  prove before == before[..last] + [before[last]]
  prove after == after[..last] + [after[last]]
  if index < last {
    last_life_grows(before[..last], after[..last], index, leg, part)
  } else {
    prove after[..last] == before[..last]
  }
}

proof fn own_spells_are_kept(
  legs: [Leg],
  all_spells: [Spell],
  log: [Record],
  odometers: Map<Text, Odometer>,
  part: Str,
) {
  require legs.map(leg => leg.spell)
    == all_spells.filter(spell => not is_set_aside(spell, log, odometers))

  claim legs.filter(leg => leg.spell.part == part).map(leg => leg.spell)
    == all_spells.filter(spell => spell.part == part and not is_set_aside(spell, log, odometers))
}
