import ./helpers { one_island_of_each_kind }

test "the next island counts in a different way" (island: Island, level: Level) {
  expect island.next(level).grammar() != island.grammar()
}

test "after the last island, the numbers start over with the grammar that's due" {
  for (level, number) in [(Level.gentle, 36), (Level.tangled, 264), (Level.fiendish, 26)] {
    last = Island { level, number: last_number }
    expect last.next(level).number == number and last.next(level).grammar() != last.grammar()
  }
}

test "a hundred voyages at one level meet a hundred grammars, even past the last island" {
  number = each(777, last_number - 98, last_number - 50, last_number)
  for level in Level.all {
    var island = Island { level, number }, met = List<Grammar>()
    for _ in 0..100 {
      expect catalog.level_of(island.grammar()) == level and not met.has(island.grammar())
      met.push(island.grammar())
      island = island.next(level)
    }
  }
}

test "every grammar in the catalog has an island" {
  found = one_island_of_each_kind().map(island => island.grammar())
  expect found.size == 884 and catalog.grammars.all(grammar => found.has(grammar))
}

test "only a bead parts the places" (island: Island) {
  expect island.language().knot(:bead) == :bead
}

test "each of the other knots means one on some island" {
  var names = Set<Text>()
  for number in 1..=60 {
    names.add(Island { level: :gentle, number }.language().knot(:one).name)
  }

  expect names.size == 7
}

test "a name has a capital and three syllables" (island: Island) {
  expect island.name().size == 6 and island.name()[0] is 'A'..='Z'
}
