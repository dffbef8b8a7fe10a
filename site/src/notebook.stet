// The player's guesses at what each knot means, which also show beside the knots on every cord.
import ./knot_art { KnotIcon }
import ./language { Knot }
import ./session
import ./theory_form { Meaning, TheoryForm }

pub view Notebook() {
  seen = session.knots_shown

  <section class="paper notebook" aria-label="Your notebook">
    <div>
      <h2>"Your notebook"</h2>
      <p>
        "Your guesses are chalked beside the knots."
        if session.theory is not none { " On the wall, a meaning takes the place of a guess." }
      </p>
      <ul class.with-meanings={session.theory is not none}>
        for knot in seen {
          <li>
            <Guess knot={knot}/>
            if session.theory is some(theory) and knot != :bead {
              <Meaning theory={theory} knot={knot}/>
            }
          </li>
        }
        for _ in seen.size..session.knots_in_use.size {
          <li class="unseen"><b aria-hidden="true">"?"</b><small>"not yet seen"</small></li>
        }
      </ul>
    </div>
    <textarea
      aria-label="Jottings"
      placeholder="Sums and hunches…"
      value={session.notes.jottings}
      on.input={session.jot(value)}
    ></textarea>
    <TheoryForm/>
  </section>
}

view Guess(knot: Knot) {
  <label>
    <KnotIcon knot={knot}/>
    <small>{knot.name}</small>
    <input
      aria-label="Meaning of the {knot.name}"
      maxlength="4"
      autocomplete="off"
      placeholder="?"
      value={session.notes.guess(knot)}
      on.input={session.guess(knot, value)}
    />
  </label>
}
