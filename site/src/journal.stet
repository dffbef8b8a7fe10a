// All that the browser keeps between visits.
import json { Json }
import ./game { Game }

pub const storage_key = "harvest-cords"

pub data Journal { game: Game }
pub Journal is Json
