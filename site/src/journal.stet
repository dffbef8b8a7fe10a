// All that the browser keeps between visits.
import json { Json }
import ./choices { Choice }
import ./draft { Draft }
import ./game { Game, Offer }
import ./grammar { Quantity, Sign }
import ./island { Island }
import ./language { Knot }
import ./theory { Theory }

pub const storage_key = "harvest-cords"

pub type Journal {
  pub readonly game: Game,
  pub notes: Notes = Notes {},
  pub readonly theory: Theory? = none,
  pub draft: Draft = Draft {},
  pub readonly deciphered: List<Island> = [],
}
  // Only leaving the island starts a game afresh.
  claim every method { @game.island != old @game.island or @game.follows(old @game) }
  claim every method except [sail_to] { @game.island == old @game.island }
  claim every method except [enter_storehouse] {
    old @game.stage() != :offering or @game.stage() == :offering
  }
  claim every method except [hand_in] { @deciphered == old @deciphered }
  // A theory stays behind on its island, and nothing else changes it unless the player does.
  claim every method { @game.island == old @game.island or @theory is none }
  claim every method except [revise_theory, sail_to] { @theory == old @theory }

pub Journal is Json

pub fn Journal.new(island: Island) -> Journal { Journal { game: Game(island) } }

pub fn Journal.offer(edit self, pile: Quantity) -> Offer { @game.offer(pile) }

// `shown` is the game that the player had in front of them when they chose to go.
pub fn Journal.enter_storehouse(edit self, shown: Game) {
  claim if old @game.follows(shown) { @game.stage() != :offering }

  // Nobody is tested on another island, or without a cord that they were counting on.
  claim identical(self, old self)
    or (@game.island == shown.island and every pile in shown.asked { @game.asked.has(pile) })

  // Another tab may have sailed on since, and may even have come back to start afresh.
  if @game.island == shown.island and @game.asked.starts_with(shown.asked) {
    @game.enter_storehouse()
  }
}

pub fn Journal.hand_in(edit self) {
  // What's marked is what the player wrote down.
  claim if old @draft.answer() is some(answer) and old @game.stage() == :storehouse {
    @game.attempts.has(answer)
  }

  claim every answer in @game.attempts {
    old @game.attempts.has(answer) or old @draft.answer() == answer
  }

  // An island counts as deciphered just when it's won, and only once.
  claim if @game.stage() == :won and not old @deciphered.has(@game.island) {
    @deciphered == old @deciphered + [@game.island]
  } else {
    @deciphered == old @deciphered
  }

  if @draft.answer() is some(answer) { @game.hand_in(answer) }
  if @game.stage() == :won and not @deciphered.has(@game.island) { @deciphered.push(@game.island) }
}

pub type Revision = start | choose(Choice) | give(Knot, meaning: Sign?) | rub_out

// `shown` is the island that the player had in front of them. Another tab may have left it since,
// or have ended the game, started it afresh, or started or rubbed out the theory.
pub fn Journal.revise_theory(edit self, shown: Island, revision: Revision) {
  claim self == Journal { ..old self, theory: @theory }
  claim if shown != @game.island or @game.stage() is :won | :lost { @theory == old @theory }

  // A theory is only lost by rubbing it out.
  claim if old @theory is not none and revision != :rub_out { @theory is not none }
  claim if old @theory is not none and revision == :start { @theory == old @theory }

  // A knot that isn't in the notebook gets no meaning.
  claim if revision is :give(knot, _) and not @game.knots_shown().has(knot) {
    @theory == old @theory
  }

  if shown != @game.island or @game.stage() is :won | :lost { return }
  match revision {
    :start => if @theory is none { @theory = Theory() }
    :choose(choice) => if edit @theory is some(theory) { theory.choose(choice) }
    :give(knot, meaning) => if @game.knots_shown().has(knot) and edit @theory is some(theory) {
      theory.give(knot, meaning)
    }
    :rub_out => @theory = none
  }
}

// Whether the player would lose something by leaving.
pub fn Journal.is_midway(self) -> Bool {
  untouched = Journal { game: Game(@game.island), deciphered: @deciphered }
  self != untouched and @game.stage() is :offering | :storehouse
}

// `giving_up` is the island whose unfinished game the player has agreed to lose, if there is one.
// Returns false if they have to be asked first.
pub fn Journal.sail_to(edit self, island: Island, giving_up: Island?) -> Bool {
  claim result == (@game.island == island)
  claim if giving_up == old @game.island or not old @is_midway() { result }

  // Nothing of an unfinished game is lost, unless it's the one that the player gave up.
  claim if giving_up != old @game.island and old @game.stage() is :offering | :storehouse {
    @game.stage() == old @game.stage()
      and @game.asked == old @game.asked
      and @game.attempts == old @game.attempts
      and self == Journal { ..old self, game: @game }
  }

  // Another tab may have got there first, and begun to play.
  if island == @game.island { return true }
  if @is_midway() and giving_up != @game.island { return false }
  self = Journal { game: Game(island), deciphered: @deciphered }
  true
}

// The guesses are kept under the names of their knots.
pub data Notes { guesses: Map<Text, Text> = Map(), jottings: Text = "" }

pub fn Notes.guess(self, knot: Knot) -> Text { @guesses.get(knot.name) else "" }
