// What the keeper says about the mistakes in an answer.
import ./game { Answer }
import ./language { Knot, Language }
import ./trial { Crop, Trial }

pub fn find_fault(language: Language, trial: Trial, answer: Answer) -> Text {
  "{about_readings(trial, answer)} {about_total(language, trial, answer.total)}"
}

fn about_readings(trial: Trial, answer: Answer) -> Text {
  match Crop.all.filter(crop => not answer.reads_rightly(trial, crop)) {
    [] => "You read all three harvests rightly."
    [crop] => "You misread the {crop.name}."
    [crop, other] => "You misread the {crop.name} and the {other.name}."
    else => "You misread all three harvests."
  }
}

fn about_total(language: Language, trial: Trial, cord: [Knot]) -> Text {
  if language.read(cord) is some(total) {
    return if total == trial.total {
      "Your total is right."
    } else {
      "Your total says {total}, which is not their sum."
    }
  }

  right_knots = language.tie(trial.total).sorted_by(knot => Int(knot))
  if cord.sorted_by(knot => Int(knot)) == right_knots {
    "Your total has the right knots in the wrong order."
  } else {
    "Your total is not a cord that I would ever tie."
  }
}
