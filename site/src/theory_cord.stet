// The cord that the player's theory ties for a number.
import ./catalog { most_knots }
import ./cord_art { SketchArt }
import ./grammar { Quantity }
import ./secrets { gloss }
import ./theory { Theory }

pub view TheoryCord(theory: Theory, quantity: Quantity) {
  sketch = theory.tie(quantity)

  if sketch.size > most_knots {
    <p>"Your theory needs {sketch.size} knots for this."</p>
  } else {
    <SketchArt cord={sketch} labels={gloss(theory.choices.grammar(), quantity)}/>
  }
}
