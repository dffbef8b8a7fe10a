// A grammar is a way of counting. It spells a quantity as a row of signs, and knows nothing of
// which knot stands for each sign.

pub const largest = 150
pub const dozen = 12
pub const smallest_base = 2
pub const largest_base = 20
pub const longest_reach = 3

pub type Quantity = Int where 1 <= it <= largest, "Give a whole number from 1 to 150."
pub type Base = Int where smallest_base <= it <= largest_base
pub type Reach = Int where 0 <= it <= longest_reach

pub fn quantities() -> List<Quantity> {
  claim result.size == largest and every quantity: Quantity { result[quantity - 1] == quantity }

  List.filled_by(largest, i => Quantity(i + 1))
}

// The first four are a single unit of each place.
pub type Sign = one | second | third | fourth | bundle | debt | dozen | bead

// Either each place has a sign of its own, or all use the same signs with a bead between places.
// A bundle is one sign for several units of whichever place it's in.
pub type Places = own_signs | beads | beads_and_bundles(size: Base)

// The dozen's sign may stand for the first twelve of any pile, or turn a count into whole dozens.
pub type Dozens = ordinary | set_aside | counted

pub data Grammar {
  // The two bases take turns from place to place. In a plain system they're equal.
  first_base: Base,
  second_base: Base,
  places: Places = :own_signs,
  // A number that falls short of a round one by this much, or less, is spelled by subtraction.
  reach: Reach = 0,
  dozens: Dozens = :ordinary,
  is_largest_first: Bool = false,
}

pub fn Grammar.base(self, place: Int) -> Base {
  if place % 2 == 0 { @first_base } else { @second_base }
}

// What a sign adds to the count, before any bead or dozen multiplies it.
pub fn Grammar.worth(self, sign: Sign) -> Int {
  match sign {
    :one => 1
    :second => @first_base
    :third => @first_base * @second_base
    :fourth => @first_base * @second_base * @first_base
    :bundle => if @places is :beads_and_bundles(size) { size } else { 0 }
    :debt => -1
    :dozen => dozen
    :bead => 0
  }
}

// What any row of signs adds up to. This is the reader's side of the bargain, so it knows nothing
// of how `spell` chooses its signs, and doesn't take their values from `worth`.
pub spec fn Grammar.meaning(self, signs: [Sign]) -> Int {
  @sum_up(if @is_largest_first { signs.reversed() } else { signs }, 0)
}

spec fn Grammar.sum_up(self, signs: [Sign], place: Int) -> Int {
  sign = signs.first() else return 0
  base = if place % 2 == 0 { @first_base } else { @second_base }
  if sign == :bead { return base * @sum_up(signs[1..], place + 1) }
  rest = @sum_up(signs[1..], place)
  match sign {
    :dozen => if @dozens == :counted { 12 * rest } else { 12 + rest }
    :debt => rest - 1
    :bundle => if @places is :beads_and_bundles(size) { size + rest } else { rest }
    :second => @first_base + rest
    :third => @second_base * @first_base + rest
    :fourth => @first_base * @second_base * @first_base + rest
    else => 1 + rest
  }
}

// Whether a sign belongs to this way of counting at all.
pub spec fn Grammar.has_sign(self, sign: Sign) -> Bool {
  match sign {
    :one => true
    :second | :third | :fourth => @places == :own_signs
    :bead => @places != :own_signs
    :bundle => @places is :beads_and_bundles(_)
    :debt => @reach > 0
    :dozen => @dozens != :ordinary
  }
}

// Subtraction rounds a number up before it's spelled, so that may be a little over `largest`.
const largest_rounded = largest + longest_reach

// A row has at most a sign for each grain of its rounded number, and a few debts, so this is ample.
// The proofs need some bound, to show that spelling never overflows.
const room_for_signs = 2 * largest

// The signs for a quantity, from the top of the cord down.
pub fn Grammar.spell(self, quantity: Quantity) -> List<Sign> {
  claim @meaning(result) == quantity
  claim every sign in result { @has_sign(sign) }

  signs = @spell_with_dozens(quantity)
  if @is_largest_first { signs.reversed() } else { signs }
}

// This and the functions below it put the smallest place first.
fn Grammar.spell_with_dozens(self, quantity: Quantity) -> List<Sign> {
  claim @sum_up(result, 0) == quantity
  claim every sign in result { @has_sign(sign) }

  match @dozens {
    :set_aside if quantity >= dozen => [Sign.dozen] + @spell_with_debts(quantity - dozen)
    :counted if quantity % dozen == 0 => [Sign.dozen] + @spell_with_debts(quantity / dozen)
    else => @spell_with_debts(quantity)
  }
}

fn Grammar.spell_with_debts(self, number: Size) -> List<Sign> {
  proved require number <= largest
  claim @sum_up(result, 0) == number
  claim every sign in result { @has_sign(sign) }

  debts = @debts(number)
  rounded = number + debts
  places = if @places == :own_signs { @in_own_signs(rounded) } else { @between_beads(rounded, 0) }
  @put_before(places, :debt, debts, 0)
}

fn Grammar.debts(self, number: Size) -> Int {
  shortfall = (-number).floor_mod(@first_base)
  if shortfall <= @reach { shortfall } else { 0 }
}

fn Grammar.in_own_signs(self, number: Size) -> List<Sign> {
  proved require number <= largest_rounded
  claim result.size <= number
  claim @sum_up(result, 0) == number
  claim result.size == @count_own_signs(number)
  claim every sign in result { sign is :one | :second | :third | :fourth }

  var signs = List<Sign>(), left = number
  for sign in [Sign.fourth, Sign.third, Sign.second] {
    signs = @put_before(signs, sign, left / @worth(sign), 0)
    left = left % @worth(sign)
  }

  @put_before(signs, :one, left, 0)
}

// Each place leaves a smaller number for the next, so one bound serves for both.
fn Grammar.between_beads(self, number: Size, place: Size) -> List<Sign> {
  proved require number + place <= largest_rounded
  claim result.size <= number
  claim @sum_up(result, place) == number
  claim result.size == @count_between_beads(number, place)
  claim every sign in result {
    sign == :bead or (sign is :one | :bundle and @has_sign(sign))
  }

  decreases number

  base = @base(place)
  var signs = List<Sign>(), digit = number % base
  if number >= base {
    signs = [Sign.bead] + @between_beads(number / base, place + 1)
  }

  if @places is :beads_and_bundles(size) {
    signs = @put_before(signs, :bundle, digit / size, place)
    digit = digit % size
  }

  @put_before(signs, :one, digit, place)
}

fn Grammar.put_before(
  self,
  take rest: List<Sign>,
  sign: Sign,
  count: Size,
  place: Int,
) -> List<Sign> {
  require sign != :bead and sign != :dozen
  proved require count + rest.size <= room_for_signs
  claim @sum_up(result, place) == count * @worth(sign) + @sum_up(rest, place)
  claim result.size == count + rest.size
  claim every found in result { rest.has(found) or (found == sign and count > 0) }

  if count == 0 { rest } else { [sign] + @put_before(rest, sign, count - 1, place) }
}

// How long the quantity's cord is, which is far quicker to find than its signs. Only the search in
// rivals.stet needs this, to sift over 50,000 ways of counting after each offering. It stays here
// because each helper below mirrors a private step of the spelling, and is proved to agree with it.
pub fn Grammar.count_signs(self, quantity: Quantity) -> Int {
  claim result == @spell(quantity).size

  match @dozens {
    :set_aside if quantity >= dozen => 1 + @count_with_debts(quantity - dozen)
    :counted if quantity % dozen == 0 => 1 + @count_with_debts(quantity / dozen)
    else => @count_with_debts(quantity)
  }
}

fn Grammar.count_with_debts(self, number: Size) -> Int {
  proved require number <= largest

  debts = @debts(number)
  rounded = number + debts
  debts
    + if @places == :own_signs {
      @count_own_signs(rounded)
    } else {
      @count_between_beads(rounded, 0)
    }
}

fn Grammar.count_own_signs(self, number: Size) -> Int {
  var count = 0, left = number
  for sign in [Sign.fourth, Sign.third, Sign.second] {
    count += left / @worth(sign)
    left = left % @worth(sign)
  }

  count + left
}

fn Grammar.count_between_beads(self, number: Size, place: Size) -> Int {
  proved require number + place <= largest_rounded
  claim 0 <= result <= number
  decreases number

  base = @base(place)
  digit = number % base
  here = if @places is :beads_and_bundles(size) { digit / size + digit % size } else { digit }
  if number < base { here } else { here + 1 + @count_between_beads(number / base, place + 1) }
}
