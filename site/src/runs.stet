// Knots of one kind that follow each other are drawn, and spoken of, as a group.
import ./language { Knot }

// A knot of none is one that a theory needs and doesn't have.
pub data Run { knot: Knot?, count: Int }

pub fn runs_of(cord: [Knot?]) -> List<Run> {
  var runs = List<Run>()
  for i, knot in cord {
    if i > 0 and cord[i - 1] == knot {
      runs[runs.size - 1].count += 1
    } else {
      runs.push(Run { knot, count: 1 })
    }
  }

  runs
}

pub fn describe(cord: [Knot?]) -> Text {
  phrases = runs_of(cord).map(run => {
    noun = run.knot?.name else "unknown knot"
    run.count.with_noun(noun, "{noun}s")
  })

  phrases.join(", ")
}

expect describe([:bow, :bow, :bead, :bow]) == "2 bows, 1 bead, 1 bow"
expect describe([:bow, none, none]) == "1 bow, 2 unknown knots"

// Someone who uses a screen reader has only these words to go by.
test "a cord can be tied again from its description" (cord: List<Knot>) {
  var tied = List<Knot>()
  for words in describe(cord.map(knot => some(knot))).split_text(", ") {
    (count, some(noun)) = words.cut(' ') else continue
    knot = Knot.from_name(noun.strip_suffix("s") else noun) else panic("it names a knot")
    tied.grow_by(count.to_int() else panic("it begins with a count"), knot)
  }

  expect tied == cord
}
