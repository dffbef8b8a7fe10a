// What the keeper says about the mistakes in an answer.
import ./game { Answer }
import ./language { Knot, Language }
import ./trial { Crop, Trial }

pub fn find_fault(language: Language, trial: Trial, answer: Answer) -> Text {
  "{about_readings(trial, answer)} {about_total(language, trial, answer.total)}"
}

// All that a try may teach the player: which answers were right, whether the total is a cord at
// all, and whether it has the right knots.
spec fn marks(language: Language, trial: Trial, answer: Answer) -> List<Bool> {
  [
    answer.reads_rightly(trial, :barley),
    answer.reads_rightly(trial, :millet),
    answer.reads_rightly(trial, :rice),
    language.read(answer.total) == trial.total,
    language.read(answer.total) is not none,
    has_right_knots(language, trial, answer.total),
  ]
}

// Two tries with the same marks get the same words, on any two islands. So she can't let slip an
// answer, or what any cord or knot is worth.
pub proof fn tells_only_the_marks(
  language: Language,
  trial: Trial,
  answer: Answer,
  other_language: Language,
  other_trial: Trial,
  other_answer: Answer,
) {
  require marks(language, trial, answer) == marks(other_language, other_trial, other_answer)
  claim find_fault(language, trial, answer) == find_fault(other_language, other_trial, other_answer)
}

fn about_readings(trial: Trial, answer: Answer) -> Text {
  match Crop.all.filter(crop => not answer.reads_rightly(trial, crop)) {
    [] => "You read all three harvests rightly."
    [crop] => "You misread the {crop.name}."
    [crop, other] => "You misread the {crop.name} and the {other.name}."
    else => "You misread all three harvests."
  }
}

fn about_total(language: Language, trial: Trial, cord: [Knot]) -> Text {
  if language.read(cord) is some(total) {
    return if total == trial.total {
      "Your total is right."
    } else {
      "Your total is well tied, but it is not their sum."
    }
  }

  if has_right_knots(language, trial, cord) {
    "Your total has the right knots in the wrong order."
  } else {
    "Your total is not a cord that I would ever tie."
  }
}

fn has_right_knots(language: Language, trial: Trial, cord: [Knot]) -> Bool {
  cord.sorted_by(knot => Int(knot)) == language.tie(trial.total).sorted_by(knot => Int(knot))
}
