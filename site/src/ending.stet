// The end of a game: the old record with its answers, and the island's secrets.
import ./cord_art { CordArt }
import ./game { Answer }
import ./grammar { Quantity }
import ./keeper_art { Portrait }
import ./knot_art { KnotIcon }
import ./lesson { lesson_for }
import ./marks { at_the_end }
import ./rivals { misses }
import ./secrets { explain_knots, explain_places }
import ./session
import ./theory { Theory }
import ./theory_cord { SideBySide }
import ./trial { Crop }
import ./verdict { find_fault }

pub view Outcome(on.sail) {
  answer = session.visit.attempts.last() else return
  has_won = session.stage == :won
  piles = session.visit.asked.size.with_noun("offering", "offerings")
  tries = session.visit.attempts.size.with_noun("try", "tries")

  <section class="wall outcome" class.won={has_won} aria-labelledby="outcome">
    <div class="farewell">
      <Portrait/>
      <div>
        <h2 id="outcome" tabindex="-1" autofocus>
          if has_won { "The record is whole again" } else { "The cords kept their secret" }
        </h2>
        <p class="speech">
          if has_won {
            "You came with a handful of grain, and now you count like one of us."
          } else {
            "{find_fault(session.language, session.trial, answer)} Sit, and I will show you."
          }
        </p>
      </div>
    </div>
    <MendedRecord answer={answer}/>
    <footer>
      <span>"You used {piles} and {tries}."</span>
      <button class="primary" on.click={on.sail()}>"Sail on"</button>
    </footer>
  </section>
}

view MendedRecord(answer: Answer) {
  trial = session.trial

  <ol class="pegs old-record">
    for crop in Crop.all {
      <Entry
        title={crop.title}
        quantity={trial.harvest(crop)}
        given={answer.readings.get(Int(crop))}
      />
    }
    <Entry title="Total" quantity={trial.total} given={session.language.read(answer.total)}/>
  </ol>
}

view Entry(title: Str, quantity: Quantity, given: Quantity?) {
  <li>
    <div class="tag" class.missed={given != quantity}>
      <div>{title}</div>
      <b>{quantity}</b>
      <div class="mark">
        match given {
          some(number) if number == quantity => "✓ right"
          some(number) => "not {number}"
          none => "mistied"
        }
      </div>
    </div>
    <CordArt cord={session.language.tie(quantity)} labels={session.labels(quantity)}/>
  </li>
}

pub view Secrets() {
  grammar = session.language.grammar

  <section class="paper secrets" aria-labelledby="secrets">
    <h2 id="secrets">"How they count on {session.visit.island.name()}"</h2>
    <p>{explain_places(grammar)}</p>
    <ul>
      for secret in explain_knots(session.language) {
        <li>
          <KnotIcon knot={secret.knot}/>
          <span>"The " <b>{secret.knot.name}</b> " {secret.meaning}"</span>
        </li>
      }
    </ul>
    piles = lesson_for(grammar).sorted().map(pile => "{pile}")
    <p>"These piles are enough to give it all away: " <b>{piles.join(", ")}</b> "."</p>
    if session.theory is some(theory) { <Reckoning theory={theory}/> }
  </section>
}

view Reckoning(theory: Theory) {
  missed = misses(theory, session.language)

  <div class="reckoning">
    <p>{at_the_end(missed)}</p>
    if missed.first() is some(first) { <SideBySide theory={theory} quantity={first}/> }
  </div>
}
