// The cord that the player's theory ties for a number.
import ./catalog { most_knots }
import ./cord_art { CordArt, SketchArt }
import ./grammar { Quantity }
import ./secrets { gloss }
import ./session
import ./theory { Theory }

pub view TheoryCord(theory: Theory, quantity: Quantity) {
  sketch = theory.tie(quantity)

  // Once the game is over, chalk tells the truth, and the theory's might not.
  labels: List<Text> = if session.stage.is_over() {
    sketch.map(_ => "")
  } else {
    gloss(theory.choices.grammar(), quantity)
  }

  if sketch.size > most_knots {
    <p>"Your theory needs {sketch.size} knots for this."</p>
  } else {
    <SketchArt cord={sketch} labels={labels}/>
  }
}

// This shows the keeper's own cord, so until the game is over it's only for a pile on the wall.
pub view SideBySide(theory: Theory, quantity: Quantity) {
  <div class="pair">
    <figure class="hers">
      <figcaption class="tag">"Hers"</figcaption>
      <CordArt cord={session.language.tie(quantity)} labels={session.labels(quantity)}/>
    </figure>
    <figure class="yours">
      <figcaption class="tag">"Yours"</figcaption>
      <TheoryCord theory={theory} quantity={quantity}/>
    </figure>
  </div>
}
