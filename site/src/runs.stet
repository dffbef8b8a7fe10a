// Knots of one kind that follow each other are drawn, and spoken of, as a group.
import ./language { Knot }

pub data Run { knot: Knot, count: Int }

pub fn runs_of(cord: [Knot]) -> List<Run> {
  var runs = List<Run>()
  for i, knot in cord {
    if i > 0 and cord[i - 1] == knot {
      runs[runs.size - 1].count += 1
    } else {
      runs.push(Run { knot, count: 1 })
    }
  }

  runs
}

pub fn describe(cord: [Knot]) -> Text {
  runs_of(cord).map(run => run.count.with_noun(run.knot.name, "{run.knot.name}s")).join(", ")
}

expect describe([:bow, :bow, :bead, :bow]) == "2 bows, 1 bead, 1 bow"

// Someone who uses a screen reader has only these words to go by.
test "a cord can be tied again from its description" (cord: List<Knot>) {
  var tied = List<Knot>()
  for words in describe(cord).split_text(", ") {
    (count, some(noun)) = words.cut(' ') else continue
    knot = Knot.from_name(noun.strip_suffix("s") else noun) else panic("it names a knot")
    tied.grow_by(count.to_int() else panic("it begins with a count"), knot)
  }

  expect tied == cord
}
