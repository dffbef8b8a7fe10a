// Where the player measures out a pile and hands it over.
import browser
import ./grammar { Quantity, largest }
import ./lesson { hint, most_offerings }
import ./presses { ignore_if_held, is_repeated }
import ./scene { Scene }
import ./session
import ./tying

pub view Offering() {
  var pile: Quantity? = 7
  var last_words = greeting(session.visit.asked.size)
  var game_spoken_of = session.visit

  // If another tab has taken a pile back or started the island afresh, her words no longer hold.
  live is_still_so = session.visit.asked.starts_with(@game_spoken_of.asked)
    and session.visit.taken_back == @game_spoken_of.taken_back
  live speech = if @is_still_so { @last_words } else { greeting(session.visit.asked.size) }

  live cord_in_hand = tying.pile_in_hand.map(held => session.language.tie(held)) else []
  live piles_left = most_offerings - session.visit.asked.size

  fn say(words: Str) {
    @last_words = words
    @game_spoken_of = session.visit
  }

  fn offer() {
    offered = @pile else return
    outcome = session.offer(offered)
    if outcome != :too_late { tying.tie(offered) }
    say(match outcome {
      :accepted if @piles_left == 0 =>
        "That is {offered}, and my last peg. The storehouse is waiting."
      :accepted => remark(offered, session.visit.asked.size)
      :repeated => "I have tied {offered} already, and would tie it no other way. Keep your grain."
      :too_late => "My pegs are full. The storehouse is waiting."
    })
  }

  fn ask_for_hint() {
    if hint(session.language.grammar, session.visit.asked) is some(suggested) {
      @pile = suggested
      say("If I were you, I would wonder about {suggested}.")
    } else {
      say("I have no secrets left. It is all there on the wall.")
    }
  }

  <section class="panel" aria-label="The keeper">
    <Scene grains={@pile else 0} cord={@cord_in_hand} knots_tied={tying.knots_tied}/>
    <p class="speech" role="status">{@speech}</p>
    <form on.submit={offer()}>
      <div class="measure">
        <label for="pile">"Grains in the pile"</label>
        <small>"1 to {largest}"</small>
        <input
          type="range"
          aria-label="Pour grain"
          min="1"
          max={largest}
          value={@pile else 1}
          on.input={@pile = value}
        />
        // An Enter that's held on "Take back" repeats here, and mustn't offer that pile again.
        <input
          id="pile"
          type="number"
          min="1"
          max={largest}
          required
          value={edit @pile}
          on.keydown.enter={ignore_if_held(event)}
        />
      </div>
      <div class="choices">
        <button class="primary" disabled={@piles_left == 0}>"Offer the pile"</button>
        <button type="button" disabled={@piles_left == 0} on.click={ask_for_hint()}>"Hint"</button>
      </div>
      <div class="allowance">
        <TakeBack on.taken={say("Take your {value} back, then. I will untie no other.")}/>
        <p class="left">"{@piles_left.with_noun("offering", "offerings")} left"</p>
      </div>
    </form>
  </section>
}

view TakeBack(on.taken: Quantity) {
  fn press(pile: Quantity, click: PointerEvent) {
    // A double click may have begun on "Offer the pile", or when this named another pile.
    if is_repeated(click) { return }
    shown = session.visit.island
    if session.take_back(pile) { on.taken(pile) }

    // The storehouse takes the focus itself, and on a phone the field would bring up the keyboard.
    is_gone = session.visit.island != shown or session.visit.pile_to_take_back() is none
    if is_gone and session.stage == :offering and not click.touch { Window.focus("pile") }
  }

  // If another tab removes the button while it has the focus, this gets it and passes it on. A
  // pointer doesn't focus either of them.
  <div tabindex="-1" on.focus={Window.focus("pile")} on.mousedown={event.prevent_default()}>
    if session.visit.pile_to_take_back() is some(pile) {
      <button type="button" on.click={press(pile, event)}>"Take back {pile}"</button>
    }
  </div>
}

fn greeting(cords_tied: Int) -> Text {
  if cords_tied == 0 {
    "Bring me grain, stranger. I will tie what you bring, but I will not explain it."
  } else if cords_tied < most_offerings {
    "There you are again. Your cords are where you left them."
  } else {
    "There you are again. My pegs are full, and the storehouse is waiting."
  }
}

table remark(pile: Quantity, turn: Int) -> Text {
  _ | 1      => "That is {pile}, as any child here could tell you."
  _ | 2 or 6 => "So: {pile}. Hang it with the rest, and compare."
  _ | 3 or 7 => "My grandmother tied {pile} just so."
  _ | 4 or 8 => "There is one right way to tie {pile}, and this is it."
  _ | _      => "Ah, {pile}. My fingers know that one by themselves."
}
