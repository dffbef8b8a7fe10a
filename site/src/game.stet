// One visit to an island: the offerings, and then the trial.
import json { Json }
import ./fairness { is_familiar, leaves_no_surprise }
import ./grammar { Quantity }
import ./island { Island }
import ./language { Cord, Knot, Language, has_exactly_one_cord }
import ./lesson { lesson_for, most_offerings, outline_for }
import ./trial { Crop, Trial, set_trial }

pub const most_attempts = 2

pub type Stage = offering | storehouse | won | lost
pub type Offer = accepted | repeated | too_late

pub fn Stage.is_over(self) -> Bool {
  // Code and claims both go by this, so it says for itself which stages are still in play.
  claim result == (self is not :offering | :storehouse)

  self is :won | :lost
}

// The readings are in the order of `Crop.all`.
pub data Answer { readings: List<Quantity>, total: Cord }
pub Answer is Json

pub type Game {
  pub readonly island: Island,
  // The piles whose cords are on the wall, in the order that she accepted them.
  pub readonly asked: List<Quantity> = [],
  pub readonly taken_back: Quantity? = none,
  pub readonly attempts: List<Answer> = [],
  has_seen_trial: Bool = false,
  // This is set on entering the storehouse, except by older pages. See `lesson_to_avoid`.
  avoids_whole_lesson: Bool = false,
}
  claim @asked.size <= most_offerings
  // allow(slow-guard): The claim above keeps the list short.
  claim every i, a in @asked {
    every j, b in @asked { i == j or a != b }
  }
  claim @attempts.size <= most_attempts
  claim every method except [take_back] { @follows(old self) and @taken_back == old @taken_back }

pub Game is Json

pub fn Game.new(island: Island) -> Game {
  claim result.island == island and result.asked.is_empty() and result.attempts.is_empty()
  claim result.stage() == :offering and result.taken_back is none

  Game { island }
}

// Whether a game could have come from an earlier one without taking anything back.
pub spec fn Game.follows(self, earlier: Game) -> Bool {
  is_nothing_given_back =
    @asked.starts_with(earlier.asked) and @attempts.starts_with(earlier.attempts)
  is_trial_fixed = if earlier.has_seen_trial {
    @has_seen_trial and @asked == earlier.asked and @trial() == earlier.trial()
  }

  is_ending_final = if earlier.stage().is_over() { identical(self, earlier) }
  @island == earlier.island and is_nothing_given_back and is_trial_fixed and is_ending_final
}

pub fn Game.stage(self) -> Stage {
  spec is_solved = any answer in @attempts { answer.solves(@island.language(), @trial()) }
  claim (result == :offering) == not @has_seen_trial
  claim (result == :won) == (@has_seen_trial and is_solved)
  claim (result == :lost) == (@has_seen_trial and not is_solved and @attempts.size == 2)

  // This covers all that a stage is worked out from: the cords, the lesson and the trial.
  claim never panics except ["deep recursion"]
  claim terminates

  if not @has_seen_trial { return :offering }
  if @attempts.any(answer => answer.is_right(@island.language(), @trial())) { return :won }
  if @attempts.size == most_attempts { :lost } else { :storehouse }
}

// The knots in the player's notebook. In the storehouse, the keeper lays out every knot that she
// uses.
pub fn Game.knots_shown(self) -> List<Knot> {
  claim every knot: Knot {
    result.has(knot) == any pile: Quantity {
      (@has_seen_trial or @asked.has(pile)) and @island.language().tie(pile).has(knot)
    }
  }

  language = @island.language()
  if @has_seen_trial { return language.knots_in_use() }
  Knot.all.filter(knot => @asked.any(pile => language.tie(pile).has(knot)))
}

pub fn Game.offer(edit self, pile: Quantity) -> Offer {
  spec is_open = not old @has_seen_trial and old @asked.size < most_offerings
  claim (result == :accepted) == (is_open and not old @asked.has(pile))
  claim if result == :accepted { @asked == old @asked + [pile] } else { identical(self, old self) }

  if @asked.has(pile) { return :repeated }
  if @has_seen_trial or @asked.size == most_offerings { return :too_late }
  @asked.push(pile)
  :accepted
}

pub fn Game.pile_to_take_back(self) -> Quantity? {
  if @has_seen_trial or @taken_back is not none { none } else { @asked.last() }
}

// `pile` is the one that the player was told they'd get back. Returns false if they can't have it.
pub fn Game.take_back(edit self, pile: Quantity) -> Bool {
  spec is_open = old @stage() == :offering and old @taken_back is none
  claim result == (is_open and old @asked.last() == pile)
  claim if result {
    old @asked == @asked + [pile]
      and identical(self, Game { ..old self, asked: @asked, taken_back: pile })
  } else {
    identical(self, old self)
  }

  if @pile_to_take_back() != pile { return false }
  @taken_back = @asked.pop()
  true
}

pub fn Game.enter_storehouse(edit self) {
  claim if old @has_seen_trial {
    identical(self, old self)
  } else {
    identical(self, Game { ..old self, has_seen_trial: true, avoids_whole_lesson: true })
  }

  if @has_seen_trial { return }
  @has_seen_trial = true
  @avoids_whole_lesson = true
}

// It avoids the piles on the wall, one that was taken back, and those of the lesson.
pub fn Game.trial(self) -> Trial {
  spec grammar = @island.language().grammar
  claim every number in result.numbers() {
    not @asked.has(number) and @taken_back != number and not @lesson_to_avoid().has(number)
  }

  // Other piles would have shown all that the player needs, in the grammar that she ties with.
  claim if lesson_for(grammar) returns lesson {
    every number in result.numbers() { is_familiar(grammar, lesson, number) }
  }

  // Untying a cord doesn't make the player forget it.
  var ever_asked = @asked
  if @taken_back is some(pile) { ever_asked.push(pile) }
  trial = set_trial(@island.grammar(), ever_asked, @lesson_to_avoid(), @island.number)
  prove every number in trial.numbers() {
    if lesson_for(grammar) returns lesson { is_familiar(grammar, lesson, number) }
  } by {
    if lesson_for(grammar) returns _ { leaves_no_surprise(grammar, number) }
  }

  trial
}

// A trial that has been seen never changes. Older pages knew only the lesson's outline, so a game
// that one of them took to the storehouse goes on avoiding just that.
fn Game.lesson_to_avoid(self) -> List<Quantity> {
  claim result
    == if @has_seen_trial and not @avoids_whole_lesson {
      outline_for(@island.language().grammar)
    } else {
      lesson_for(@island.language().grammar)
    }

  grammar = @island.grammar()
  is_older_trial = @has_seen_trial and not @avoids_whole_lesson
  if is_older_trial { outline_for(grammar) } else { lesson_for(grammar) }
}

// Handing in the same answer again, as by a double click, doesn't use up an attempt.
pub fn Game.hand_in(edit self, answer: Answer) {
  claim identical(self, Game { ..old self, attempts: @attempts })
  spec is_taken = old @stage() == :storehouse and not old @attempts.has(answer)
  claim @attempts == if is_taken { old @attempts + [answer] } else { old @attempts }

  // A right answer is never turned away, and a wrong one never wins.
  claim if old @stage() == :storehouse and @stage() returns stage {
    (stage == :won) == answer.solves(@island.language(), old @trial())
  }

  if @stage() == :storehouse and not @attempts.has(answer) { @attempts.push(answer) }
}

pub fn Answer.reads_rightly(self, trial: Trial, crop: Crop) -> Bool {
  @readings.get(Int(crop)) == trial.harvest(crop)
}

pub spec fn Answer.solves(self, language: Language, trial: Trial) -> Bool {
  @readings.get(0) == trial.barley
    and @readings.get(1) == trial.millet
    and @readings.get(2) == trial.rice
    and @total == language.tie(trial.total)
}

fn Answer.is_right(self, language: Language, trial: Trial) -> Bool {
  claim result == @solves(language, trial)

  proof has_exactly_one_cord(language, trial.total, @total)
  Crop.all.all(crop => @reads_rightly(trial, crop)) and language.read(@total) == trial.total
}
