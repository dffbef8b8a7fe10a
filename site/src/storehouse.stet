// The trial: three old harvests to read, and their missing total to tie.
import browser
import extra/sortable
import widgets/toasts
import ./cord_art { CordArt }
import ./game { Answer }
import ./grammar { largest }
import ./presses { ignore_if_held, is_repeated }
import ./session
import ./total_cord { KnotBasket, TotalCord }
import ./trial { Crop }
import ./verdict { find_fault }

const task_set = "This record is older than I am, and mice have eaten its total. "
  + "Read me the three harvests, and tie their sum as I would."

pub view Storehouse() {
  live board = sortable.board(
    [session.draft.knots],
    tied => tied.id,
    tied => tied.knot.name,
    on.move: session.move_knot(value),
  )
  live earlier = session.visit.attempts.last()

  // The draft only hears of a move at the drop, so until then it isn't what the player sees.
  live obstacle: Text? = if @board.holding is not none {
    "Put the knot down first, by pressing its handle again."
  } else {
    obstacle_in(session.draft.answer(), @earlier)
  }

  // This isn't a form, since a stray Enter in a reading would use up a try.
  <section class="wall storehouse" aria-labelledby="storehouse">
    <header><h2 id="storehouse" tabindex="-1" autofocus>"The storehouse"</h2></header>
    <p class="speech">{task_set}</p>
    <KnotBasket/>
    <ol class="pegs old-record">
      for crop in Crop.all { <li><Harvest crop={crop}/></li> }
      <li><TotalCord board={@board}/></li>
    </ol>
    <footer>
      <div role="status">
        if @earlier is some(answer) {
          <p class="speech fault">
            "{find_fault(session.language, session.trial, answer)} Try once more."
          </p>
        }
      </div>
      <small>
        {
          @obstacle
            else if @earlier is none { "You have two tries." } else { "This is your last try." }
        }
      </small>
      <button
        class="primary"
        disabled={@obstacle is not none}
        on.click={show_the_keeper(event)}
        on.keydown.enter={ignore_if_held(event)}
      >
        "Show the keeper"
      </button>
    </footer>
  </section>
}

fn obstacle_in(answer: Answer?, earlier: Answer?) -> Text? {
  if answer is none {
    return "Read each harvest as a number from 1 to {largest}, and tie the total."
  }

  if answer == earlier { "Change something before you show her again." } else { none }
}

fn show_the_keeper(click: PointerEvent) {
  // A double click, like a held Enter, may have begun when another answer was on the screen.
  if is_repeated(click) { return }
  if not session.hand_in() {
    toasts.show("Another tab has changed this game, so she marked nothing.", kind: :warning)
  }
}

view Harvest(crop: Crop) {
  harvest = session.trial.harvest(crop)
  typed = session.draft.typed(crop)

  <label class="tag">
    {crop.title}
    <input
      inputmode="numeric"
      autocomplete="off"
      placeholder="?"
      aria-invalid={not typed.is_empty() and session.draft.reading(crop) is none}
      value={typed}
      on.input={session.read_as(crop, value)}
    />
  </label>
  <CordArt cord={session.language.tie(harvest)} labels={session.labels(harvest)}/>
}
