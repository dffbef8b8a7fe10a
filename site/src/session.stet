// The state of the page, and every way in which it changes.
import storage
import ./evidence
import ./game { Game, Offer }
import ./grammar { Quantity }
import ./island { Island, last_number }
import ./journal { Journal, storage_key }
import ./language { Knot }

var first_island = Island { level: :gentle, number: 1 + Random.below(last_number) }

live saved = storage.slot(storage_key, Journal { game: Game(@first_island) })

pub live visit = @saved.value.game
pub live notes = @saved.value.notes
pub live stage = @visit.stage()
pub live language = @visit.island.language()
pub live knots_in_use = @language.knots_in_use()
pub live suspects_left = evidence.suspects(@language, @visit.asked).size

pub fn offer(pile: Quantity) -> Offer { @saved.change(it => it.game.offer(pile)) }

pub fn guess(knot: Knot, meaning: Str) {
  @saved.change(it => it.notes.guesses[knot.name] = meaning)
}

pub fn jot(jottings: Str) { @saved.change(it => it.notes.jottings = jottings) }
