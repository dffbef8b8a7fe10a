// The part of the notebook where the player states a theory.
import browser
import widgets/menus
import ./choices { Choices, Layout, Top }
import ./grammar { Dozens, Quantity, Sign, largest, largest_base, longest_reach, smallest_base }
import ./journal { Revision }
import ./language { Knot }
import ./marks { in_the_notebook }
import ./session
import ./theory { Theory }
import ./theory_cord { TheoryCord }

pub view TheoryForm() {
  if session.theory is some(theory) {
    <section class="theory" aria-labelledby="theory">
      <div class="statement">
        <header>
          <h3 id="theory" tabindex="-1">"Your theory"</h3>
          <button class="command" on.click={begin_or_end(:rub_out)}>"Rub it out"</button>
        </header>
        <p class="tally" role="status">{in_the_notebook(session.marks)}</p>
        <Ways choices={theory.choices}/>
      </div>
      if session.stage == :offering { <TryANumber theory={theory}/> }
    </section>
  } else {
    <button class="command" id="start-theory" on.click={begin_or_end(:start)}>
      "Start a theory"
    </button>
  }
}

// The button that was pressed goes away, so the focus moves to whatever takes its place.
fn begin_or_end(revision: Revision) {
  session.revise_theory(revision)
  Window.focus(if session.theory is none { "start-theory" } else { "theory" })
}

view Ways(choices: Choices) {
  <div class="ways">
    <label>
      "First base"
      <select value={choices.first_base} on.change={session.choose(:first_base(value))}>
        <Bases/>
      </select>
    </label>
    <label>
      "Second base"
      <select value={choices.second_base} on.change={session.choose(:second_base(value))}>
        <option value="">"the same"</option>
        <Bases/>
      </select>
    </label>
    <label class="long">
      "At the top"
      <select value={choices.top} on.change={session.choose(:top(value))}>
        for top in Top.all { <option value={top.name}>"the {top.name} place"</option> }
      </select>
    </label>
    <label class="long">
      "Places"
      <select value={choices.layout} on.change={session.choose(:layout(value))}>
        for layout in Layout.all {
          <option value={layout.name}>{name_layout(layout)}</option>
        }
      </select>
    </label>
    <label>
      "Subtraction"
      <select value={choices.reach} on.change={session.choose(:reach(value))}>
        <option value="0">"none"</option>
        for reach in 1..=longest_reach { <option value={reach}>"up to {reach}"</option> }
      </select>
    </label>
    <label>
      "Dozens"
      <select value={choices.dozens} on.change={session.choose(:dozens(value))}>
        for dozens in Dozens.all {
          <option value={dozens.name}>{name_dozens(dozens)}</option>
        }
      </select>
    </label>
  </div>
}

view Bases() {
  for base in smallest_base..=largest_base { <option value={base}>{base}</option> }
}

view TryANumber(theory: Theory) {
  var tried: Quantity? = none

  <div class="try">
    <label>
      "Try a number"
      <input type="number" min="1" max={largest} aria-describedby="try-range" value={edit @tried}/>
    </label>
    <small id="try-range">"Any whole number from 1 to {largest}, for free."</small>
    <div class="tried" role="status">
      if @tried is some(quantity) {
        <b class="tag">{quantity}</b>
        <TheoryCord theory={theory} quantity={quantity}/>
      }
    </div>
  </div>
}

// The browser's own select picks each option that an arrow key passes, which here would take those
// meanings from the other knots.
pub view Meaning(theory: Theory, knot: Knot) {
  present = theory.meaning(knot)
  in_use = Sign.all.filter(sign => theory.choices.uses(sign))
  offered: List<Sign?> = [none] + in_use.map(sign => some(sign))

  <menus.Select class="meaning" aria-label="The {knot.name} in your theory" popup_label="Meanings">
    view label() { {name_meaning(present)} }
    for meaning in offered key name_meaning(meaning) {
      <menus.Option
        selected={meaning == present}
        on.click={session.revise_theory(:give(knot, meaning))}
      >
        {name_meaning(meaning)}
      </menus.Option>
    }
  </menus.Select>
}

fn name_layout(layout: Layout) -> Text {
  match layout.places {
    :own_signs => "a knot for each"
    :beads => "beads"
    :beads_and_bundles(size) => "beads with bundles of {size}"
  }
}

table name_dozens(dozens: Dozens) -> Str {
  :ordinary  => "none"
  :set_aside => "set aside"
  :counted   => "counted"
}

fn name_meaning(given: Sign?) -> Text {
  meaning = given else return "no meaning"
  match meaning {
    :second | :third | :fourth => "{meaning.name} place"
    :debt => "minus one"
    else => meaning.name
  }
}
