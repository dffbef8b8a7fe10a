// The ways of counting that a player may choose for their theory. They're the same on every island,
// and go well beyond the catalog, so they rule nothing out.
import ./grammar { Base, Dozens, Grammar, Places, Reach, Sign }

pub type Top = largest | smallest

pub table Layout | places: Places {
  own_knots      | :own_signs
  beads          | :beads
  bundles_of_2   | :beads_and_bundles(2)
  bundles_of_3   | :beads_and_bundles(3)
  bundles_of_4   | :beads_and_bundles(4)
  bundles_of_5   | :beads_and_bundles(5)
}

pub data Choices {
  first_base: Base = 10,
  // None is "the same", which follows the first base when that changes.
  second_base: Base? = none,
  top: Top = :largest,
  layout: Layout = :own_knots,
  reach: Reach = 0,
  dozens: Dozens = :ordinary,
}

// Choices are made one at a time, so that a tab never undoes one that another tab has just made.
pub type Choice =
  | first_base(Base)
  | second_base(Base?)
  | top(Top)
  | layout(Layout)
  | reach(Reach)
  | dozens(Dozens)

pub fn Choices.make(edit self, choice: Choice) {
  match choice {
    :first_base(base) => @first_base = base
    :second_base(base) => @second_base = base
    :top(top) => @top = top
    :layout(layout) => @layout = layout
    :reach(reach) => @reach = reach
    :dozens(dozens) => @dozens = dozens
  }
}

pub fn Choices.grammar(self) -> Grammar {
  Grammar {
    first_base: @first_base,
    second_base: @second_base else @first_base,
    places: @layout.places,
    reach: @reach,
    dozens: @dozens,
    is_largest_first: @top == :largest,
  }
}

// Whether a knot may be given this meaning. A bead is always a bead, so that's never given.
pub fn Choices.uses(self, meaning: Sign) -> Bool {
  claim result == (meaning != :bead and @grammar().has_sign(meaning))

  match meaning {
    :one => true
    :second | :third | :fourth => @layout == :own_knots
    :bundle => @layout is not :own_knots | :beads
    :debt => @reach > 0
    :dozen => @dozens != :ordinary
    :bead => false
  }
}
