import test_tabs { BrowserTab, css, wait }
import ./helpers { enter_storehouse, knots_listed, land_on, lose, rukahi, vamoni }

fn channels(color: Str) -> List<Int> {
  [1, 3, 5].map(at => color[at..at + 2].parse_digits(16) else panic("a dye is written in hex"))
}

test "no two dyes are shades of one color" {
  for a in Knot.all {
    for b in Knot.all.filter(other => other != a) {
      gaps = [0, 1, 2].map(i => (channels(dye(a))[i] - channels(dye(b))[i]).abs())
      expect gaps.sum() >= 100
    }
  }
}

// Between them, these two islands lay out every knot.
fn basket_with(knot: Knot) -> BrowserTab {
  tab = land_on(if knot is :clover | :bead { rukahi } else { vamoni })
  enter_storehouse(tab)
  tab
}

test "each knot is drawn with its own strands and dye" with test_tabs {
  knot = Knot.all[each(0..Knot.all.size)]
  tab = basket_with(knot)
  art = "[aria-label='Tie the {knot.name}'] [data-knot]"
  expect tab.count(css("{art} .strand")) == strands(knot).size
  for strand in strands(knot) {
    expect tab.attribute(css("{art} .strand[d='{strand}']"), "stroke") == "{dye(knot)}"
  }

  expect tab.count(css("{art} .bead[fill='{dye(knot)}']")) == if knot == :bead { 1 } else { 0 }
}

test "the notebook and the explanation show each knot beside its own name" with test_tabs {
  tab = basket_with(each(Knot.tassel, Knot.bead))
  names = tab.texts(css(".notebook label small"))
  expect names.size >= 5 and knots_listed(tab, ".notebook") == names
  lose(tab)
  expect knots_listed(tab, ".secrets") == tab.texts(css(".secrets li b"))
  expect knots_listed(tab, ".secrets").sorted() == names.sorted()
}

// Two paths may be written differently and still draw the same thing, so this measures them.
test "in black and white, no two knots have parts of the same sizes" with test_tabs {
  set_time_limit(2m)
  var outlines = Map<Knot, List<(F64, F64)>>()
  for island in [vamoni, rukahi] {
    tab = land_on(island)
    enter_storehouse(tab)
    wait(1s)  // By now the knots have tightened.
    for knot in island.language().knots_in_use() {
      parts = tab.bounding_boxes(css("[aria-label='Tie the {knot.name}'] [data-knot] > *"))
      _ = outlines.get_or_insert(knot, parts.map(part => (part.width.round(), part.height.round())))
    }

    tab.close()
  }

  expect outlines.size == Knot.all.size
  for knot, outline in outlines {
    expect outlines.all((other, sizes) => other == knot or not outline.all(size => sizes.has(size)))
  }
}
