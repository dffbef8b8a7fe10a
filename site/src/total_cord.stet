// The cord that the player ties, and the knots that they tie it with.
import icons { Icon }
import extra/sortable
import ./draft { TiedKnot }
import ./knot_art { KnotIcon }
import ./session

pub view KnotBasket() {
  <div class="basket" role="group" aria-label="Knots for the total">
    for knot in session.knots_in_use {
      guess = session.notes.guess(knot)
      <button
        type="button"
        aria-label="Tie the {knot.name}"
        disabled={session.draft.is_full()}
        on.click={session.tie(knot)}
      >
        <KnotIcon knot={knot}/>
        <small>
          if guess.is_blank() { {knot.name} } else { {guess} }
        </small>
      </button>
    }
  </div>
}

pub view TotalCord(board: sortable.board<TiedKnot, Int>) {
  <b class="tag">"Total"</b>
  <div class="total" tabindex="-1">
    <sortable.Column board={board} index={0} label="Your total">
      view row(tied) {
        place = 1 + (session.draft.knots.find(tied) else 0)
        <KnotIcon knot={tied.knot}/>
        <button
          type="button"
          class="plain untie"
          aria-label="Untie knot {place}, the {tied.knot.name}"
          on.click={session.untie(tied.id)}
        >
          <Icon name={icons.x}/>
        </button>
      }
    </sortable.Column>
  </div>
  if session.draft.knots.is_empty() {
    <p>"Pick knots from above to tie them here. Drag one to move it."</p>
  } else {
    <button type="button" class="ghost small" on.click={session.untie_all()}>"Untie all"</button>
  }
}
