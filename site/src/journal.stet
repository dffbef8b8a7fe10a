// All that the browser keeps between visits.
import json { Json }
import ./draft { Draft }
import ./game { Game }
import ./language { Knot }

pub const storage_key = "harvest-cords"

pub data Journal { game: Game, notes: Notes = Notes {}, draft: Draft = Draft {} }
pub Journal is Json

pub fn Journal.hand_in(edit self) {
  if @draft.answer() is some(answer) { @game.hand_in(answer) }
}

// The guesses are kept under the names of their knots.
pub data Notes { guesses: Map<Text, Text> = Map(), jottings: Text = "" }

pub fn Notes.guess(self, knot: Knot) -> Text { @guesses.get(knot.name) else "" }
