import ./knot_art { KnotArt, Twine, UnknownKnot }
import ./language { Knot }
import ./runs { describe }

const first_depth = 26
const knot_spacing = 27
const gap_between_runs = 7
const tail = 46
const room_for_label = 32

// How far down the cord each knot sits.
pub fn depths<T: Equal>(cord: [T]) -> List<Int> {
  // The knots hang in order, and none hides another.
  claim result.size == cord.size
  claim every i in 1..result.size { result[i] - result[i - 1] >= knot_spacing }

  var found = List<Int>(), depth = first_depth
  for i, knot in cord {
    if i > 0 and cord[i - 1] != knot { depth += gap_between_runs }
    found.push(depth)
    depth += knot_spacing
  }

  found
}

expect depths([Knot.bow, Knot.bow, Knot.seed]) == [26, 53, 87]

// The width that a label is squeezed into, if it might otherwise reach the next cord. A drawing
// can't measure its text, so this errs on the wide side.
fn squeezed_width(label: Str) -> Int? {
  var width = 0
  for character in label.chars {
    width += match character {
      'A'..='Z' | 'm' | 'w' | '@' | '%' | '&' => 15
      ' '..='~' | '−' | '×' => 8
      else => 20
    }
  }

  if width > room_for_label { room_for_label } else { none }
}

expect ["1000", "five", "×12", "−1"].all(label => squeezed_width(label) is none)
expect ["40000", "WWW", "mmmm"].all(label => squeezed_width(label) == room_for_label)

// A hanging cord, with a label for each knot. If it's still being tied, only its first `knots_tied`
// knots show.
pub view CordArt(cord: [Knot], labels: [Text], knots_tied: Int? = none) {
  <SketchArt cord={cord.map(knot => some(knot))} labels={labels} knots_tied={knots_tied}/>
}

// The same for a cord that may lack some of its knots, which are drawn as question marks.
pub view SketchArt(cord: [Knot?], labels: [Text], knots_tied: Int? = none) {
  positions = depths(cord)
  end = (positions.last() else first_depth) + tail

  <svg class="cord" viewBox="-40 0 80 {end + 20}" role="img" aria-label={describe(cord)}>
    <path class="fray" d="M0 {end}l-6 13M0 {end}l-2 16M0 {end}l2 15M0 {end}l6 12"/>
    <Twine path="M0 -4V{end}"/>
    for i, knot in cord[..knots_tied else cord.size] key i {
      <g transform="translate(0 {positions[i]})">
        if knot is some(known) { <KnotArt knot={known}/> } else { <UnknownKnot/> }
        if not labels[i].is_blank() {
          <text x="21" y="5" textLength={squeezed_width(labels[i])} lengthAdjust="spacingAndGlyphs">
            {labels[i]}
          </text>
        }
      </g>
    }
  </svg>
}
