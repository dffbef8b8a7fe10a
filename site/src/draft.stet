// An answer to the trial that the player is still working on.
import json { Json }
import ./catalog { most_knots }
import ./game { Answer }
import ./grammar { Quantity }
import ./language { Cord, Knot }
import ./trial { Crop }

// The id lets a knot be followed as it's moved up and down the cord.
pub data TiedKnot { id: Int, knot: Knot }

// The readings are kept as they were typed, under the names of their crops.
pub data Draft { readings: Map<Text, Text> = Map(), knots: List<TiedKnot> = [] }
pub Draft is Json

pub fn Draft.typed(self, crop: Crop) -> Text { @readings.get(crop.name) else "" }

pub fn Draft.reading(self, crop: Crop) -> Quantity? {
  Quantity.of(try @typed(crop).trim().to_int())
}

pub fn Draft.cord(self) -> Cord { @knots.map(tied => tied.knot) }

pub fn Draft.is_full(self) -> Bool { @knots.size >= most_knots }

pub fn Draft.tie(edit self, knot: Knot) {
  claim @cord() == if old @knots.size < most_knots { old @cord() + [knot] } else { old @cord() }

  // Untying the new knot won't take another with it.
  claim every tied in @knots[old @knots.size..] { not old @knots.any(other => other.id == tied.id) }

  if @is_full() { return }
  id = 1 + (@knots.map(tied => tied.id).max() else 0)
  @knots.push(TiedKnot { id, knot })
}

pub fn Draft.untie(edit self, id: Int) { @knots.retain(tied => tied.id != id) }

// Returns none until each harvest has a reading and the total has a knot.
pub fn Draft.answer(self) -> Answer? {
  claim (result is none) == (@knots.is_empty() or any crop: Crop { @reading(crop) is none })
  claim if result is some(answer) {
    answer.readings.get(0) == @reading(:barley)
      and answer.readings.get(1) == @reading(:millet)
      and answer.readings.get(2) == @reading(:rice)
      and answer.total == @knots.map(tied => tied.knot)
  }

  readings = Crop.all.filter_map(crop => @reading(crop))
  if readings.size < Crop.all.size or @knots.is_empty() { return none }
  Answer { readings, total: @cord() }
}
