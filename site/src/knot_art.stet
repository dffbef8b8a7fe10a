// Each knot has its own outline as well as its own dye, so nobody has to rely on color.
import ./language { Knot }

table dye(knot: Knot) -> Literal {
  :seed    => "#ee6a4f"
  :clover  => "#f5bf42"
  :barrel  => "#74a7f2"
  :ring    => "#f7efdc"
  :bow     => "#e18bd0"
  :diamond => "#4fd0bd"
  :tassel  => "#a3cf5b"
  :bead    => "#a9672f"
}

// Later strands pass over earlier ones.
fn strands(knot: Knot) -> List<Text> {
  match knot {
    :seed => ["M-6.5 0Q-6 -6 0 -6.5", "M0 6.5Q6 6 6.5 0", "M-4.5 4.5L4.5 -4.5"]
    :clover => ["M0 2C-17 -14 17 -14 0 2", "M0 2C22 -5 6 24 0 2", "M0 2C-22 -5 -6 24 0 2"]
    :barrel => ["M-5 -6L5 -9", "M-7 -1L7 -4", "M-7 4L7 1", "M-5 9L5 6"]
    :ring => ["M0 -9A9.5 9.5 0 0 0 0 10A9.5 9.5 0 0 0 0 -9Z", "M0 -11V-7"]
    :bow => ["M0 0C-21 -22 -21 22 0 0", "M0 0C21 -22 21 22 0 0", "M0 -4V4"]
    :diamond => ["M0 -11L12 0L0 11L-12 0Z", "M-6 -5L6 5", "M-6 5L6 -5"]
    :tassel => ["M-2 -7L-13 7", "M2 -7L13 7", "M-1 -7L-5 10", "M1 -7L5 10", "M-4 -8H4"]
    :bead => []
  }
}

// No two knots share a dye or a strand, and only the bead, which has its own shape, has no strands.
pub proof fn never_look_alike(a: Knot, b: Knot) {
  require a != b
  claim dye(a) != dye(b)
  claim every strand in strands(a) { not strands(b).has(strand) }
  claim strands(a).is_empty() == (a == :bead)
}

// A knot, centered on the origin of the drawing that it's in.
pub view KnotArt(knot: Knot) {
  <g data-knot={knot.name}>
    if knot == :bead {
      <rect class="bead" x="-15" y="-5" width="30" height="10" rx="5" fill={dye(knot)}/>
      <path class="shine" d="M-9 -2H5"/>
    }
    for strand in strands(knot) {
      <path class="edge" d={strand}/>
      <path class="strand" d={strand} stroke={dye(knot)}/>
      <path class="twist" d={strand}/>
    }
  </g>
}

pub view UnknownKnot() {
  <g data-knot="?">
    <circle class="unknown" r="11"/>
    <text y="5.5">"?"</text>
  </g>
}

// A length of undyed cord.
pub view Twine(path: Str) {
  <path class="edge" d={path}/>
  <path class="strand" d={path} stroke="#b9a07a"/>
  <path class="twist" d={path}/>
}

pub view KnotIcon(knot: Knot) {
  <svg class="knot-icon" viewBox="-20 -15 40 30" aria-hidden="true">
    <Twine path="M0 -20V20"/>
    <KnotArt knot={knot}/>
  </svg>
}
