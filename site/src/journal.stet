// All that the browser keeps between visits.
import json { Json }
import ./choices { Choice }
import ./draft { Draft }
import ./game { Game, Offer }
import ./grammar { Quantity, Sign }
import ./island { Island }
import ./language { Knot }
import ./theory { Theory }

pub const storage_key = "harvest-cords"

pub type Journal {
  pub readonly game: Game,
  pub notes: Notes = Notes {},
  pub readonly theory: Theory? = none,
  pub draft: Draft = Draft {},
  pub readonly deciphered: List<Island> = [],
}
  // Only leaving the island starts a game afresh.
  claim every method except [take_back] {
    @game.island != old @game.island or @game.follows(old @game)
  }
  // Nothing else spends a visit's one chance to take a pile back, and only a new visit renews it.
  claim every method except [take_back] {
    @game.taken_back == if @game.island == old @game.island { old @game.taken_back } else { none }
  }
  claim every method except [sail_to] { @game.island == old @game.island }
  claim every method except [enter_storehouse] {
    old @game.stage() != :offering or @game.stage() == :offering
  }
  claim every method except [hand_in] { @deciphered == old @deciphered }
  // A theory stays behind on its island, and nothing else changes it unless the player does.
  claim every method { @game.island == old @game.island or @theory is none }
  claim every method except [revise_theory, take_back, sail_to] { @theory == old @theory }

pub Journal is Json

pub fn Journal.new(island: Island) -> Journal { Journal { game: Game(island) } }

pub fn Journal.offer(edit self, pile: Quantity) -> Offer { @game.offer(pile) }

// `shown` and `pile` are the island and the last pile that the player had in front of them. Another
// tab may have moved on since, and then this returns false.
pub fn Journal.take_back(edit self, shown: Island, pile: Quantity) -> Bool {
  spec is_open = old @game.stage() == :offering and old @game.taken_back is none
  claim result == (is_open and old @game.island == shown and old @game.asked.last() == pile)
  claim if not result { identical(self, old self) }
  claim if result {
    old @game.asked == @game.asked + [pile] and @game.taken_back == pile
  }

  // It costs the player no try, no guess and no theory.
  claim @game.attempts == old @game.attempts and @game.stage() == old @game.stage()
  claim self == Journal { ..old self, game: @game, theory: @theory }
  claim (@theory is none) == (old @theory is none)

  // A meaning is lost just when no cord that's left has its knot.
  claim if result and old @theory is some(before) and @theory is some(after) {
    after.choices == before.choices and every knot: Knot {
      spec is_on_the_wall = any other in @game.asked {
        @game.island.language().tie(other).has(knot)
      }

      after.meaning(knot) == if is_on_the_wall { before.meaning(knot) } else { none }
    }
  }

  if shown != @game.island or not @game.take_back(pile) { return false }
  if edit @theory is some(theory) { theory.keep_only(@game.knots_shown()) }
  true
}

// `shown` is the game that the player had in front of them when they chose to go.
pub fn Journal.enter_storehouse(edit self, shown: Game) {
  claim if old @game.follows(shown) { @game.stage() != :offering }

  // Nobody is tested on another island, or without a cord that they were counting on.
  claim identical(self, old self)
    or (@game.island == shown.island and every pile in shown.asked { @game.asked.has(pile) })

  // Another tab may have taken a pile back since, or sailed on, or even come back to start afresh.
  if @game.island == shown.island and @game.asked.starts_with(shown.asked) {
    @game.enter_storehouse()
  }
}

// `shown` is what the player had in front of them. Another tab may have changed the game or the
// answer since, and then this returns false.
pub fn Journal.hand_in(edit self, shown: Journal) -> Bool {
  claim result == (old @game == shown.game and old @draft.answer() == shown.draft.answer())
  claim if not result { identical(self, old self) }

  // What's marked is what the player wrote down.
  claim if result and old @draft.answer() is some(answer) and old @game.stage() == :storehouse {
    @game.attempts.has(answer)
  }

  // A try is only spent on the answer that they wrote down and saw, in the game that they saw.
  claim @game.attempts == old @game.attempts
    or (old @game == shown.game
      and shown.draft.answer() is some(seen)
      and old @draft.answer() == seen
      and @game.attempts == shown.game.attempts + [seen])

  // An island counts as deciphered just when it's won, and only once.
  claim if result and @game.stage() == :won and not old @deciphered.has(@game.island) {
    @deciphered == old @deciphered + [@game.island]
  } else {
    @deciphered == old @deciphered
  }

  if @game != shown.game or @draft.answer() != shown.draft.answer() { return false }
  if @draft.answer() is some(answer) { @game.hand_in(answer) }
  if @game.stage() == :won and not @deciphered.has(@game.island) { @deciphered.push(@game.island) }
  true
}

pub type Revision = start | choose(Choice) | give(Knot, meaning: Sign?) | rub_out

// `shown` is the island that the player had in front of them. Another tab may have left it since,
// or have ended the game, started it afresh, or started or rubbed out the theory.
pub fn Journal.revise_theory(edit self, shown: Island, revision: Revision) {
  claim self == Journal { ..old self, theory: @theory }
  claim if shown != @game.island or @game.stage().is_over() { @theory == old @theory }

  // A theory is only lost by rubbing it out.
  claim if old @theory is not none and revision != :rub_out { @theory is not none }
  claim if old @theory is not none and revision == :start { @theory == old @theory }

  // A knot that isn't in the notebook gets no meaning.
  claim if revision is :give(knot, _) and not @game.knots_shown().has(knot) {
    @theory == old @theory
  }

  if shown != @game.island or @game.stage().is_over() { return }
  match revision {
    :start => if @theory is none { @theory = Theory() }
    :choose(choice) => if edit @theory is some(theory) { theory.choose(choice) }
    :give(knot, meaning) => if @game.knots_shown().has(knot) and edit @theory is some(theory) {
      theory.give(knot, meaning)
    }
    :rub_out => @theory = none
  }
}

// Whether the player would lose something by leaving.
pub fn Journal.is_midway(self) -> Bool {
  untouched = Journal { game: Game(@game.island), deciphered: @deciphered }
  self != untouched and not @game.stage().is_over()
}

// `giving_up` is the island whose unfinished game the player has agreed to lose, if there is one.
// Returns false if they have to be asked first.
pub fn Journal.sail_to(edit self, island: Island, giving_up: Island?) -> Bool {
  claim result == (@game.island == island)
  claim if giving_up == old @game.island or not old @is_midway() { result }

  // Nothing of an unfinished game is lost, unless it's the one that the player gave up.
  claim if giving_up != old @game.island and not old @game.stage().is_over() {
    @game.stage() == old @game.stage()
      and @game.asked == old @game.asked
      and @game.taken_back == old @game.taken_back
      and @game.attempts == old @game.attempts
      and self == Journal { ..old self, game: @game }
  }

  // Another tab may have got there first, and begun to play.
  if island == @game.island { return true }
  if @is_midway() and giving_up != @game.island { return false }
  self = Journal { game: Game(island), deciphered: @deciphered }
  true
}

// The guesses are kept under the names of their knots.
pub data Notes { guesses: Map<Text, Text> = Map(), jottings: Text = "" }

pub fn Notes.guess(self, knot: Knot) -> Text { @guesses.get(knot.name) else "" }
