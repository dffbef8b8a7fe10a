import ./catalog
import ./island { Island }
import ./lesson { lesson_for }

test "a player who offers a trial's numbers is set other ones" (island: Island) {
  lesson = lesson_for(island.grammar())
  var asked = List<Quantity>()
  while asked.size <= most_offerings {
    numbers = set_trial(island.grammar(), asked, lesson, island.number).numbers()
    expect numbers.all(number => not asked.has(number))
    asked.extend(numbers)
  }
}

test "a trial has four different numbers, and uses each of its grammar's twists" {
  set_time_limit(2m)
  for seed, grammar in catalog.grammars {
    asked: List<Quantity> = [1, 2, 3, 4, 5, 10, 12, 24, 50, 100]
    numbers = set_trial(grammar, asked, lesson_for(grammar), seed).numbers()
    expect Set.of(numbers).size == 4
    expect grammar.first_base == grammar.second_base or is_shown_by(grammar, numbers, :third_place)
    expect is_shown_by(grammar, numbers, :debt) == (grammar.reach > 0)
    expect is_shown_by(grammar, numbers, :dozen) == (grammar.dozens != :ordinary)
    expect is_shown_by(grammar, numbers, :bundle) == (grammar.places is :beads_and_bundles(_))
  }
}

test "avoiding the player's piles comes before using every twist" {
  grammar = Island { level: :gentle, number: 120 }.grammar()
  dozens = List.filled_by(10, i => Quantity(24 + 12 * i))
  numbers = set_trial(grammar, dozens, lesson_for(grammar), 120).numbers()
  expect numbers == [32, 29, 88, 149]
  expect grammar.dozens == :counted and not is_shown_by(grammar, numbers, :dozen)
}

test "the last plain trial is left when a harvest or a total spoils each of the others" {
  last = Trial { barley: 22, millet: 44, rice: 66, total: 132 }
  expect plain_trial(List.filled_by(21, i => Quantity(23 + i))) == last
  expect plain_trial(List.filled_by(21, i => Quantity(69 + 3 * i))) == last
}
