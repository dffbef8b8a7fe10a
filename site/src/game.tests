import ./language { Knot }

const somewhere = Island { level: :tangled, number: 7 }

fn in_storehouse(island: Island) -> Game {
  var game = Game(island)
  game.enter_storehouse()
  game
}

fn right_answer(game: Game) -> Answer {
  trial = game.trial()
  Answer {
    readings: [trial.barley, trial.millet, trial.rice],
    total: game.island.language().tie(trial.total),
  }
}

test "ten different piles are accepted, and a repeat costs nothing" {
  var game = Game(somewhere)
  for pile in 1..=10 {
    expect game.offer(pile) == :accepted
    expect game.offer(pile) == :repeated
  }

  expect game.offer(11) == :too_late
  expect game.asked == [1, 2, 3, 4, 5, 6, 7, 8, 9, 10]
}

test "nothing can be offered once the trial has been seen" {
  var game = in_storehouse(somewhere)
  expect game.offer(5) == :too_late
}

test "an answer isn't taken before the trial" {
  var game = Game(somewhere)
  game.hand_in(right_answer(game))
  expect game.stage() == :offering and game.attempts.is_empty()
}

test "the right answer wins, and that's final" (island: Island) {
  var game = in_storehouse(island)
  game.hand_in(right_answer(game))
  game.hand_in(Answer { readings: [1, 2, 3], total: [] })
  expect game.stage() == :won and game.attempts.size == 1
}

test "one slip leaves a second chance, which a repeat doesn't use" {
  var game = in_storehouse(somewhere)
  var misread = right_answer(game)
  misread.readings[each(0..3)] += 1
  game.hand_in(misread)
  game.hand_in(misread)
  expect game.stage() == :storehouse

  is_mended = each(true, false)
  var second = right_answer(game)
  if not is_mended { second.total.push(:seed) }
  game.hand_in(second)
  expect game.stage() == if is_mended { :won } else { :lost }
}

test "after two slips, the right answer comes too late" {
  var game = in_storehouse(somewhere)
  for knot in [Knot.seed, Knot.bow] { game.hand_in(Answer { ..right_answer(game), total: [knot] }) }
  game.hand_in(right_answer(game))
  expect game.stage() == :lost and game.attempts.size == 2
}

test "a saved game that breaks the rules isn't read" {
  var game = Game(somewhere)
  _ = game.offer(33)
  _ = game.offer(44)
  saved = json.encode(game)
  expect json.try_decode<Game>(saved) == game
  expect json.try_decode<Game>(saved.replace("44", each("33", "151"))) is none
}
