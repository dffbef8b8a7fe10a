// The wall where the keeper hangs her cords.
import icons { Icon }
import widgets/dialog
import ./catalog
import ./cord_art { CordArt }
import ./grammar { Quantity }
import ./lesson { most_offerings }
import ./marks { Mark }
import ./session
import ./theory { Theory }
import ./theory_cord { SideBySide }
import ./tying

pub view Wall() {
  var is_sorted = false

  asked = session.visit.asked

  <section class="wall" aria-label="Your cords">
    <header>
      <h2>"Your cords"</h2>
      <label><input type="checkbox" role="switch" checked={edit @is_sorted}/>"Hang by size"</label>
    </header>
    <ol class="pegs">
      for pile in if @is_sorted { asked.sorted() } else { asked } {
        <li>
          if session.theory is some(theory) and session.mark_of(pile) is some(mark) {
            <MarkedCord pile={pile} theory={theory} mark={mark}/>
          } else {
            <b class="tag">{pile}</b>
            <HerCord pile={pile}/>
          }
        </li>
      }
      for _ in asked.size..most_offerings { <li class="free" aria-hidden="true"></li> }
    </ol>
    if asked.is_empty() {
      <p class="bare">
        if session.stage == :offering {
          "Offer the keeper up to ten piles, and work out how she counts from the cords that she "
          "ties. Then prove it in the storehouse."
        } else {
          "You offered her no grain."
        }
      </p>
    }
    <footer>
      <Doubt/>
      if session.stage == :offering {
        <button class.primary={session.advice.is_time_to_go()} on.click={await go_to_storehouse()}>
          "Go to the storehouse"
        </button>
      }
    </footer>
  </section>
}

view HerCord(pile: Quantity) {
  knots_tied: Int? = if tying.pile_in_hand == pile { tying.knots_tied } else { none }

  <CordArt cord={session.language.tie(pile)} labels={session.labels(pile)} knots_tied={knots_tied}/>
}

// The comparison belongs to its cord, so it goes if another tab takes the cord or the theory away.
view MarkedCord(pile: Quantity, theory: Theory, mark: Mark) {
  var is_comparing = false

  icon = match mark {
    :fits => icons.check
    :might_fit => icons.ellipsis
    :does_not_fit => icons.x
  }

  <button class="plain marked" aria-haspopup="dialog" on.click={@is_comparing = true}>
    <b class="tag">{pile}</b>
    <span class="fit" data-mark={mark.name}><Icon name={icon}/>{mark.words}</span>
    <HerCord pile={pile}/>
  </button>
  if @is_comparing {
    <dialog.Dialog class="comparison" aria-labelledby="comparison" on.close={@is_comparing = false}>
      <h2 id="comparison" tabindex="-1" autofocus>"Her cord for {pile} {mark.words}"</h2>
      <SideBySide theory={theory} quantity={pile}/>
      <footer><button on.click={@is_comparing = false}>"Back to the cords"</button></footer>
    </dialog.Dialog>
  }
}

fn go_to_storehouse() {
  shown = session.visit
  if session.advice.before_going() is some(sentences) {
    is_ready = await dialog.confirm(
      "Go to the storehouse?",
      detail: (sentences + marks.before_going(session.marks)).join(" "),
      accept: "I’m ready",
      decline: "Not yet",
    )

    if not is_ready { return }
  }

  session.enter_storehouse(shown)
}

view Doubt() {
  left = session.advice.ways_left
  known = catalog.grammars.size

  // Each halving of the suspects fills the same length of the bar.
  share = 1.0 - F64(left).ln() / F64(known).ln()

  <div class="doubt">
    <div class="bar"><div style.width="{(100.0 * share).round()}%"></div></div>
    <p>{session.advice.on_the_wall(session.stage).join(" ")}</p>
  </div>
}
