// What the keeper says about the mistakes in an answer.
import ./game { Answer }
import ./language { Knot, Language }
import ./trial { Crop, Trial }

pub fn find_fault(language: Language, trial: Trial, answer: Answer) -> Text {
  "{about_readings(trial, answer)} {about_total(language, trial, answer.total)}"
}

// Her words depend on which answers were right, and on whether the total has the right knots. They
// say nothing else about what the answers are.
pub proof fn tells_only_the_marks(language: Language, trial: Trial, other: Trial, answer: Answer) {
  require every crop: Crop {
    answer.reads_rightly(trial, crop) == answer.reads_rightly(other, crop)
  }

  require (language.read(answer.total) == trial.total)
    == (language.read(answer.total) == other.total)
  require has_right_knots(language, trial, answer.total)
    == has_right_knots(language, other, answer.total)
  claim find_fault(language, trial, answer) == find_fault(language, other, answer)
}

fn about_readings(trial: Trial, answer: Answer) -> Text {
  match Crop.all.filter(crop => not answer.reads_rightly(trial, crop)) {
    [] => "You read all three harvests rightly."
    [crop] => "You misread the {crop.name}."
    [crop, other] => "You misread the {crop.name} and the {other.name}."
    else => "You misread all three harvests."
  }
}

fn about_total(language: Language, trial: Trial, cord: [Knot]) -> Text {
  if language.read(cord) is some(total) {
    return if total == trial.total {
      "Your total is right."
    } else {
      "Your total says {total}, which is not their sum."
    }
  }

  if has_right_knots(language, trial, cord) {
    "Your total has the right knots in the wrong order."
  } else {
    "Your total is not a cord that I would ever tie."
  }
}

fn has_right_knots(language: Language, trial: Trial, cord: [Knot]) -> Bool {
  cord.sorted_by(knot => Int(knot)) == language.tie(trial.total).sorted_by(knot => Int(knot))
}
