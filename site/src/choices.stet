// The ways of counting that a player may choose for their theory. They're the same on every island,
// and go well beyond the catalog, so they rule nothing out.
import ./grammar { Base, Dozens, Grammar, Places, Reach, Sign }

pub type Top = largest | smallest

pub table Layout | places: Places {
  own_knots      | :own_signs
  beads          | :beads
  bundles_of_2   | :beads_and_bundles(2)
  bundles_of_3   | :beads_and_bundles(3)
  bundles_of_4   | :beads_and_bundles(4)
  bundles_of_5   | :beads_and_bundles(5)
}

pub data Choices {
  first_base: Base = 10,
  // None is "the same", which follows the first base when that changes.
  second_base: Base? = none,
  top: Top = :largest,
  layout: Layout = :own_knots,
  reach: Reach = 0,
  dozens: Dozens = :ordinary,
}

// Those that pass a test, of all that a player may choose. There are over 50,000, which would be
// slow to list first.
pub fn ways_where(is_wanted: fn(Grammar) -> Bool) -> List<Choices> {
  claim every way: Choices {
    if is_wanted(way.grammar()) { result.has(way) }
  }

  pairs = pairs_of_bases()
  all_but_bases().flat_map(way => ways_with(way, pairs, is_wanted))
}

fn ways_with(
  rest: Choices,
  pairs: [(Base, Base?)],
  is_wanted: fn(Grammar) -> Bool,
) -> List<Choices> {
  claim every pair in pairs {
    spec way = Choices { ..rest, first_base: pair.0, second_base: pair.1 }
    if is_wanted(way.grammar()) { result.has(way) }
  }

  var found = List<Choices>()
  for (first_base, second_base) in pairs {
    way = Choices { ..rest, first_base, second_base }
    if is_wanted(way.grammar()) { found.push(way) }
  }

  found
}

fn all_but_bases() -> List<Choices> {
  claim every way: Choices {
    result.has(Choices { ..way, first_base: 10, second_base: none })
  }

  reaches: List<Reach> = [0, 1, 2, 3]
  shapes = Top.all.flat_map(top => Layout.all.map(layout => (top, layout)))
  twists = reaches.flat_map(reach => Dozens.all.map(dozens => (reach, dozens)))
  prove every way: Choices { shapes.has((way.top, way.layout)) }
  prove every way: Choices { twists.has((way.reach, way.dozens)) }
  shapes.flat_map(((top, layout)) => twists.map(((reach, dozens)) => Choices {
    top,
    layout,
    reach,
    dozens,
  }))
}

fn pairs_of_bases() -> List<(Base, Base?)> {
  claim every way: Choices { result.has((way.first_base, way.second_base)) }

  bases = List.filled_by(19, i => Base(i + 2))
  second_bases: List<Base?> = [none] + bases.map(base => some(base))
  prove every base: Base { bases[base - 2] == base }
  prove every base: Base? { second_bases.has(base) }
  bases.flat_map(first => second_bases.map(second => (first, second)))
}

// Choices are made one at a time, so that a tab never undoes one that another tab has just made.
pub type Choice =
  | first_base(Base)
  | second_base(Base?)
  | top(Top)
  | layout(Layout)
  | reach(Reach)
  | dozens(Dozens)

pub fn Choices.make(edit self, choice: Choice) {
  match choice {
    :first_base(base) => @first_base = base
    :second_base(base) => @second_base = base
    :top(top) => @top = top
    :layout(layout) => @layout = layout
    :reach(reach) => @reach = reach
    :dozens(dozens) => @dozens = dozens
  }
}

pub fn Choices.grammar(self) -> Grammar {
  Grammar {
    first_base: @first_base,
    second_base: @second_base else @first_base,
    places: @layout.places,
    reach: @reach,
    dozens: @dozens,
    is_largest_first: @top == :largest,
  }
}

// Whether a knot may be given this meaning. A bead is always a bead, so that's never given.
pub fn Choices.uses(self, meaning: Sign) -> Bool {
  claim result == (meaning != :bead and @grammar().has_sign(meaning))

  match meaning {
    :one => true
    :second | :third | :fourth => @layout == :own_knots
    :bundle => @layout is not :own_knots | :beads
    :debt => @reach > 0
    :dozen => @dozens != :ordinary
    :bead => false
  }
}
