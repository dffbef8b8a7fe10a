// All that the browser keeps between visits.
import json { Json }
import ./draft { Draft }
import ./game { Game }
import ./island { Island }
import ./language { Knot }

pub const storage_key = "harvest-cords"

pub data Journal {
  game: Game,
  notes: Notes = Notes {},
  draft: Draft = Draft {},
  deciphered: List<Island> = [],
}

pub Journal is Json

pub fn Journal.hand_in(edit self) {
  if @draft.answer() is some(answer) { @game.hand_in(answer) }
  if @game.stage() == :won and not @deciphered.has(@game.island) { @deciphered.push(@game.island) }
}

pub fn Journal.sail_to(edit self, island: Island) {
  self = Journal { game: Game(island), deciphered: @deciphered }
}

// The guesses are kept under the names of their knots.
pub data Notes { guesses: Map<Text, Text> = Map(), jottings: Text = "" }

pub fn Notes.guess(self, knot: Knot) -> Text { @guesses.get(knot.name) else "" }
