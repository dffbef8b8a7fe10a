// The final test: three harvests to read from an old cord, and their total to tie.
import random { Rng }
import ./grammar { Grammar, Quantity, largest }
import ./lesson { basic_features, is_shown_by, most_offerings, shows }

pub table Crop | title: Str {
  barley       | "Barley"
  millet       | "Millet"
  rice         | "Rice"
}

pub type Trial {
  pub readonly barley: Quantity,
  pub readonly millet: Quantity,
  pub readonly rice: Quantity,
  pub readonly total: Quantity,
}
  claim @total == @barley + @millet + @rice

  // No answer can be copied from another.
  claim @barley != @millet and @millet != @rice and @rice != @barley
  claim @total != @barley and @total != @millet and @total != @rice

pub fn Trial.harvest(self, crop: Crop) -> Quantity {
  match crop {
    :barley => @barley
    :millet => @millet
    :rice => @rice
  }
}

pub fn Trial.numbers(self) -> List<Quantity> {
  // The claims about a trial's numbers would say too little if this left one out.
  claim result.has(@total) and every crop: Crop { result.has(@harvest(crop)) }

  [@barley, @millet, @rice, @total]
}

// A full wall, and a pile that was taken back.
const most_asked = most_offerings + 1

// It avoids the piles of the lesson too, so that they give away none of its answers.
pub fn set_trial(grammar: Grammar, asked: [Quantity], lesson: [Quantity], seed: Int) -> Trial {
  require asked.size <= most_asked and lesson.size <= most_offerings
  claim every number in result.numbers() { not asked.has(number) and not lesson.has(number) }

  taken = asked + lesson
  var best = plain_trial(taken), best_interest = -1, rng = random.new(seed)
  for _ in 0..400 {
    invariant best.avoids(taken)

    drawn = draw_trial(edit rng) else continue
    if drawn.avoids(taken) and drawn.interest(grammar) > best_interest {
      best = drawn
      best_interest = drawn.interest(grammar)
    }
  }

  best
}

fn Trial.avoids(self, taken: [Quantity]) -> Bool { @numbers().all(number => not taken.has(number)) }

// A good trial has all of the grammar's twists. After that, it uses many features, and leaves
// several of them for the player to tie.
fn Trial.interest(self, grammar: Grammar) -> Int {
  used = basic_features.filter(feature => is_shown_by(grammar, @numbers(), feature))
  twists = used.count(feature => feature is :bundle | :debt | :dozen)
  100 * twists + 10 * used.size + used.count(feature => shows(grammar, @total, feature))
}

fn draw_trial(edit rng: Rng) -> Trial? {
  (barley, millet, rice) = (rng.between(10, 90), rng.between(10, 90), rng.between(10, 90))
  total = barley + millet + rice
  if total > largest or barley == millet or millet == rice or rice == barley { return none }
  Trial { barley, millet, rice, total }
}

// There's one more plain trial than there can be numbers to avoid, and no two of them share a
// number. So however unlucky the draws are, one of these is left.
const plain_trials = most_asked + most_offerings + 1

fn plain_trial(taken: [Quantity]) -> Trial {
  require taken.size < plain_trials
  claim result.avoids(taken)

  n = 1 + first_missing(taken.map(plain_trial_that_has))
  Trial {
    barley: n,
    millet: n + plain_trials,
    rice: n + 2 * plain_trials,
    total: 3 * (n + plain_trials),
  }
}

fn plain_trial_that_has(number: Quantity) -> Int {
  if number <= 3 * plain_trials {
    (number - 1) % plain_trials
  } else {
    number / 3 - plain_trials - 1
  }
}

fn first_missing(numbers: [Int]) -> Int {
  claim 0 <= result <= numbers.size and not numbers.has(result)

  var candidate = 0
  while numbers.has(candidate) {
    invariant 0 <= candidate <= numbers.count(number => number < candidate)

    candidate += 1
  }

  candidate
}
