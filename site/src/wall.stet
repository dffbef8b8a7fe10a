// The wall where the keeper hangs her cords.
import ./catalog
import ./cord_art { CordArt }
import ./lesson { most_offerings }
import ./session
import ./tying

pub view Wall() {
  var is_sorted = false

  asked = session.visit.asked

  <section class="wall" aria-label="Your cords">
    <header>
      <h2>"Your cords"</h2>
      <label><input type="checkbox" role="switch" checked={edit @is_sorted}/>"Hang by size"</label>
    </header>
    <ol class="pegs">
      for pile in if @is_sorted { asked.sorted() } else { asked } {
        knots_tied: Int? = if tying.pile_in_hand == pile { tying.knots_tied } else { none }
        cord = session.language.tie(pile)
        <li>
          <b class="tag">{pile}</b>
          <CordArt
            cord={cord}
            labels={cord.map(knot => session.notes.guess(knot))}
            knots_tied={knots_tied}
          />
        </li>
      }
      for _ in asked.size..most_offerings { <li class="free" aria-hidden="true"></li> }
    </ol>
    if asked.is_empty() {
      <p class="bare">"Ten pegs, for ten cords. Choose piles that will give her system away."</p>
    }
    <footer><Doubt/></footer>
  </section>
}

view Doubt() {
  left = session.suspects_left
  known = catalog.grammars.size

  // Each halving of the suspects fills the same length of the bar.
  share = 1.0 - F64(left).ln() / F64(known).ln()

  <div class="doubt">
    <div class="bar"><div style.width="{(100.0 * share).round()}%"></div></div>
    <p>
      if left == 1 {
        "Only one way of counting fits these cords. Can you see it?"
      } else {
        "{left} of the islands’ {known} ways of counting fit these cords."
      }
    </p>
  </div>
}
