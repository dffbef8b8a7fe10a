// The keeper on the beach at sunset, with the player's pile in front of her.
import ./cord_art { depths }
import ./grammar { largest }
import ./keeper_art { Hands, Keeper }
import ./knot_art { KnotArt, Twine }
import ./language { Knot }

pub view Scene(grains: Int, cord: [Knot], knots_tied: Int) {
  is_tying = knots_tied < cord.size

  <svg
    class="scene"
    viewBox="0 0 400 340"
    role="img"
    aria-label="The keeper sits by a pile of {grains.with_noun("grain", "grains")}"
  >
    <Sunset/>
    <Palm/>
    <path d="M22 288H378L396 330H4Z" fill="#7c3327"/>
    <path d="M28 293H372L387 325H13Z" class="hem"/>
    <Pile grains={grains}/>
    <g transform="translate(296 318)"><Keeper is_tying={is_tying}/></g>
    <g transform="translate(206 236)">
      <CordInHand cord={cord} knots_tied={knots_tied}/>
    </g>
    <g transform="translate(296 318)"><Hands is_tying={is_tying}/></g>
  </svg>
}

view Sunset() {
  <linearGradient id="sky" x2="0" y2="1">
    <stop offset="0" stop-color="#2c2250"/>
    <stop offset="0.6" stop-color="#7d3f66"/>
    <stop offset="1" stop-color="#e9895a"/>
  </linearGradient>
  <rect width="400" height="190" fill="url(#sky)"/>
  <path class="stars" d="M30 28h0M74 60h0M112 22h0M150 70h0M18 84h0M262 74h0"/>
  <circle cx="92" cy="178" r="58" fill="#ffcf8a" opacity="0.14"/>
  <circle cx="92" cy="178" r="35" fill="#ffd98f"/>
  <path class="birds" d="M44 110q6 -6 11 0q5 -6 11 0M126 96q4 -4 8 0q4 -4 8 0"/>
  <path d="M222 190L300 146l28 -30h20l26 30L400 160v30Z" fill="#43294f"/>
  <rect y="188" width="400" height="80" fill="#2d3a5e"/>
  <path class="glints" d="M58 194h68M70 203h46M52 212h30m12 0h36M78 222h30"/>
  <path d="M0 250Q110 232 220 244T400 236V340H0Z" fill="#4d3434"/>
  <path class="surf" d="M0 249Q110 231 220 243T400 235"/>
}

view Palm() {
  <path d="M404 270Q398 110 366 22l10 -4Q412 110 420 270Z" fill="#1d1424"/>
  for angle in [-62, -32, -6, 20, 52, 150, 215] {
    <path
      transform="translate(370 20) rotate({angle})"
      d="M0 0Q-56 -30 -112 16l24 -9l-2 9l20 -13l0 10l18 -13l2 10l16 -12l4 9Z"
      fill="#1d1424"
    />
  }
}

// Where each grain lies, in the order that they're poured, so that the heap grows from its middle.
const heap: List<(Int, Int)> = stack_grains()

fn stack_grains() -> List<(Int, Int)> {
  var spots = List<(Int, Int)>()
  for row in 0..20 {
    for column in -10..=10 { spots.push((10 * column + 5 * (row % 2), 6 * row)) }
  }

  spots.sort_by(((x, height)) => x.abs() + height)
  spots.truncate(largest)
  spots
}

view Pile(grains: Int) {
  for i, spot in heap[..grains] key i {
    <g transform="translate({106 + spot.0} {314 - spot.1}) rotate({i * 47 % 90 - 45})">
      <ellipse class="grain shade-{i % 3}" rx="6" ry="3.4"/>
    </g>
  }
}

// The cord is drawn up through her hands, so that each new knot appears just above them.
view CordInHand(cord: [Knot], knots_tied: Int) {
  positions = depths(cord)
  scale = min(1.0, 215.0 / F64(positions.last() else 1))
  lift = 22 + (positions.get(knots_tied - 1) else 0)

  <Twine path="M0 -240V40Q0 72 18 76c22 4 20 10 2 10s-24 -8 -6 -12"/>
  <g transform="scale({scale})">
    <g class="in-hand" style.translate="0 {-lift}px">
      for i, knot in cord key i {
        if i < knots_tied {
          <g transform="translate(0 {positions[i]})"><KnotArt knot={knot}/></g>
        }
      }
    </g>
  </g>
}
