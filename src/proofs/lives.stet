// Lemmas for the claims in lives.stet.
part of lives

// A spell that's added to its part's last life comes last among that part's spells.
proof fn last_life_grows(
  before: [Life],
  after: [Life],
  index: Int,
  spell: MeasuredSpell,
  part: Str,
) {
  require 0 <= index < before.size, after.size == before.size
  require every i, life in before { i == index or after[i] == life }
  require after[index].part == before[index].part,
    after[index].spells == before[index].spells + [spell]
  require every i in index + 1..before.size { before[i].part != before[index].part }

  claim spells_of(after, part)
    == spells_of(before, part) + if part == before[index].part { [spell] } else { [] }

  last = before.size - 1
  prove before == before[..last] + [before[last]]
  prove after == after[..last] + [after[last]]
  if index < last {
    last_life_grows(before[..last], after[..last], index, spell, part)
  } else {
    prove after[..last] == before[..last]
  }
}

proof fn own_spells_are_kept(
  spells: [MeasuredSpell],
  all_spells: [Spell],
  log: [Record],
  odometers: Map<Text, Odometer>,
  part: Str,
) {
  require spells.map(spell => spell.tracked)
    == all_spells.filter(spell => not is_set_aside(spell, log, odometers))

  claim spells.filter(spell => spell.tracked.part == part).map(spell => spell.tracked)
    == all_spells.filter(spell => spell.part == part and not is_set_aside(spell, log, odometers))
}
