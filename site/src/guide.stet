// How to play, with a worked example of each thing that a keeper might do.
import widgets/dialog
import ./cord_art { CordArt }
import ./grammar { Grammar, Quantity, largest }
import ./language { Language }
import ./lesson { most_offerings }
import ./secrets { gloss }

const fives = Grammar { first_base: 5, second_base: 5, is_largest_first: true }
const tens = Grammar { ..fives, first_base: 10, second_base: 10 }

pub view Guide(on.close) {
  <dialog.Dialog class="guide" aria-labelledby="guide" on.close={on.close()}>
    <h2 id="guide" tabindex="-1" autofocus>"The keepers’ craft"</h2>
    <ol>
      <li>
        "Offer up to {most_offerings} piles of 1 to {largest} grains, and study the cords. "
        "Once a visit, “Take back” undoes your last offering."
      </li>
      <li>"In the storehouse, read three old harvests and tie their total. You get two tries."</li>
    </ol>
    <p>
      "Each number has exactly one cord. Every island gives the knots its own meanings, and the "
      "largest place may be at the top or at the bottom."
    </p>
    <h3>"A keeper shows places in one of two ways"</h3>
    <div class="examples"><WaysToShowPlaces/></div>
    <h3>"She adds at least one of these twists"</h3>
    <div class="examples"><Twists/></div>
    <h3>"Try a theory against the wall"</h3>
    <Theories/>
    <footer><button class="primary" on.click={on.close()}>"Back to the cords"</button></footer>
  </dialog.Dialog>
}

view WaysToShowPlaces() {
  <Example title="A knot for each place" grammar={fives} quantity={31}>
    "In base 5, there’s a knot for 1, another for 5 and another for 25."
  </Example>
  <Example title="Beads between places" grammar={Grammar { ..fives, places: :beads }} quantity={26}>
    "One knot serves for every place. Here the place of the fives is empty."
  </Example>
}

view Twists() {
  <Example title="Two bases" grammar={Grammar { ..fives, second_base: 3 }} quantity={21}>
    "They take turns. Here five ones make a 5, but three fives make a 15."
  </Example>
  <Example title="Subtraction" grammar={Grammar { ..fives, reach: 1 }} quantity={9}>
    "Just short of a round number, she ties that number and takes some away."
  </Example>
  <Example
    title="Bundles"
    grammar={Grammar { ..tens, places: :beads_and_bundles(5) }}
    quantity={56}
  >
    "Between beads, one knot may stand for several of its place."
  </Example>
  <Example title="A knot for a dozen" grammar={Grammar { ..fives, dozens: :counted }} quantity={24}>
    "Some count whole dozens with it. Others set aside the first twelve of any pile."
  </Example>
}

view Theories() {
  <p>
    "Press “Start a theory” in your notebook, choose how you think she counts, and give her knots "
    "their meanings. The wall is then chalked by your theory, and each cord gets a mark."
  </p>
  <ul>
    <li>"It " <b>"fits"</b> " if your theory ties its pile exactly so."</li>
    <li>
      "It " <b>"might fit"</b> " if giving unused meanings to knots that have none would do it."
    </li>
    <li>"Otherwise it " <b>"doesn’t fit"</b> "."</li>
  </ul>
  <p>
    "Press a cord to see yours beside it, or use “Try a number” to tie any other for free. A “?” is "
    "a meaning that has no knot yet. A theory can fit every cord on the wall and still be wrong."
  </p>
  <p>
    "In the storehouse you can still change it, but it won’t read or tie the test for you. At the "
    "end, it’s tried on all {largest} numbers. “Rub it out” removes it."
  </p>
}

view Example(title: Str, grammar: Grammar, quantity: Quantity, children: view()) {
  <figure>
    <div>
      <b class="tag">{quantity}</b>
      <CordArt cord={Language(grammar).tie(quantity)} labels={gloss(grammar, quantity)}/>
    </div>
    <figcaption><b>{title}</b> children()</figcaption>
  </figure>
}
