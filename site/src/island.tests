test "the next island counts in a different way" (island: Island, level: Level) {
  expect island.next(level).grammar() != island.grammar()
}

test "so does the first island, which comes after the last" {
  for level in Level.all {
    last = Island { level, number: last_number }
    expect last.next(level).number == 1 and last.next(level).grammar() != last.grammar()
  }
}

test "a hundred voyages at one level meet a hundred grammars" {
  for level in Level.all {
    var island = Island { level, number: 777 }, met = List<Grammar>()
    for _ in 0..100 {
      expect catalog.level_of(island.grammar()) == level and not met.has(island.grammar())
      met.push(island.grammar())
      island = island.next(level)
    }
  }
}

test "only a bead parts the places" (island: Island) {
  expect island.language().knot(:bead) == :bead
}

test "each of the other knots means one on some island" {
  var names = Set<Text>()
  for number in 1..=60 {
    names.add(Island { level: :gentle, number }.language().knot(:one).name)
  }

  expect names.size == 7
}

test "a name has a capital and three syllables" (island: Island) {
  expect island.name().size == 6 and island.name()[0] is 'A'..='Z'
}
