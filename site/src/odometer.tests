// A second way to spell, for tests to compare with. It counts up a grain at a time, as an odometer
// does, and shares no code with the game.
import ./grammar { Grammar, Quantity, Sign }

// What a keeper has to tie. The digits begin with the smallest place, and the last isn't zero.
pub data Reckoning { has_dozen: Bool, debts: Int, digits: List<Int> }

pub fn reckon(grammar: Grammar, quantity: Int) -> Reckoning {
  (has_dozen, count) = match grammar.dozens {
    :set_aside if quantity > 11 => (true, quantity - 12)
    :counted if quantity / 12 * 12 == quantity => (true, quantity / 12)
    else => (false, quantity)
  }

  var digits = List<Int>(), debts = 0
  for _ in 0..count { add_a_grain(grammar, edit digits) }
  if digits.first() is some(ones) and ones > 0 and ones + grammar.reach >= grammar.first_base {
    while digits[0] != 0 {
      add_a_grain(grammar, edit digits)
      debts += 1
    }
  }

  Reckoning { has_dozen, debts, digits }
}

fn add_a_grain(grammar: Grammar, edit digits: List<Int>) {
  for place in 0..digits.size {
    digits[place] += 1
    if place == 3 and grammar.places == :own_signs { return }  // There's no knot for a fifth place.
    if digits[place] < [grammar.first_base, grammar.second_base][place % 2] { return }
    digits[place] = 0
  }

  digits.push(1)
}

pub fn spell_slowly(grammar: Grammar, quantity: Int) -> List<Sign> {
  reckoning = reckon(grammar, quantity)
  var signs = List<Sign>()
  if reckoning.has_dozen { signs.push(:dozen) }
  signs.grow_by(reckoning.debts, :debt)
  for place, digit in reckoning.digits {
    if place > 0 and grammar.places != :own_signs { signs.push(:bead) }
    match grammar.places {
      :own_signs => signs.grow_by(digit, [Sign.one, Sign.second, Sign.third, Sign.fourth][place])
      :beads => signs.grow_by(digit, :one)
      :beads_and_bundles(size) => {
        signs.grow_by(digit % size, :one)
        signs.grow_by(digit / size, :bundle)
      }
    }
  }

  if grammar.is_largest_first { signs.reversed() } else { signs }
}

// What someone sees who can't read: a number for each kind of knot, in the order that they turn up.
// Anyone can tell a bead, so that's always 0.
pub fn pattern(grammar: Grammar, piles: [Quantity]) -> List<List<Int>> {
  var met: List<Sign> = [:bead], cords = List<List<Int>>()
  for pile in piles {
    signs = spell_slowly(grammar, pile)
    for sign in signs {
      if not met.has(sign) { met.push(sign) }
    }

    cords.push(signs.map(sign => met.find(sign) else panic("it has just been met")))
  }

  cords
}
