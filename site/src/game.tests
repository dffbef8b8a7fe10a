import ./helpers { namoni, nirimo, rukahi }
import ./language { Knot }

const somewhere = Island { level: :tangled, number: 7 }

fn in_storehouse(island: Island) -> Game {
  var game = Game(island)
  game.enter_storehouse()
  game
}

fn right_answer(game: Game) -> Answer {
  trial = game.trial()
  Answer {
    readings: [trial.barley, trial.millet, trial.rice],
    total: game.island.language().tie(trial.total),
  }
}

test "ten different piles are accepted, and a repeat costs nothing" {
  var game = Game(somewhere)
  for pile in 1..=10 {
    expect game.offer(pile) == :accepted
    expect game.offer(pile) == :repeated
  }

  expect game.offer(11) == :too_late
  expect game.asked == [1, 2, 3, 4, 5, 6, 7, 8, 9, 10]
}

test "nothing can be offered once the trial has been seen" {
  var game = in_storehouse(somewhere)
  expect game.offer(5) == :too_late
}

fn after_offering(piles: [Quantity]) -> Game {
  var game = Game(somewhere)
  for pile in piles { _ = game.offer(pile) }
  game
}

test "only the last pile that she accepted can be taken back, and only once" {
  expect Game(somewhere).pile_to_take_back() is none
  var game = after_offering([9, 38, 9])
  expect game.pile_to_take_back() == 38
  expect not game.take_back(9) and game.take_back(38) and game.asked == [9]
  expect game.pile_to_take_back() is none and not game.take_back(9)
  expect game.offer(38) == :accepted and not game.take_back(38) and game.asked == [9, 38]
}

test "taking back the tenth pile makes room for just one more" {
  var game = after_offering([1, 2, 3, 4, 5, 6, 7, 8, 9, 10])
  expect game.take_back(10) and game.offer(11) == :accepted and game.offer(10) == :too_late
  expect game.asked == [1, 2, 3, 4, 5, 6, 7, 8, 9, 11]
  expect json.try_decode<Game>(json.encode(game)) == game
}

test "nothing can be taken back once the trial has been seen" {
  var game = after_offering([5])
  game.enter_storehouse()
  expect game.pile_to_take_back() is none and not game.take_back(5) and game.asked == [5]
}

test "the trial avoids a pile that was taken back, even beside ten others" (island: Island) {
  set_time_limit(2m)
  var game = Game(island)
  for pile in 1..=9 { _ = game.offer(pile) }
  glimpsed = game.trial().numbers()[each(0..4)]
  _ = game.offer(glimpsed)
  expect game.take_back(glimpsed) and not game.trial().numbers().has(glimpsed)
  last = game.trial().total
  expect game.offer(last) == :accepted
  expect not game.trial().numbers().has(glimpsed) and not game.trial().numbers().has(last)
}

test "an answer isn't taken before the trial" {
  var game = Game(somewhere)
  game.hand_in(right_answer(game))
  expect game.stage() == :offering and game.attempts.is_empty()
}

test "the right answer wins, and that's final" (island: Island) {
  var game = in_storehouse(island)
  game.hand_in(right_answer(game))
  game.hand_in(Answer { readings: [1, 2, 3], total: [] })
  expect game.stage() == :won and game.attempts.size == 1
}

test "one slip leaves a second chance, which a repeat doesn't use" {
  var game = in_storehouse(somewhere)
  var misread = right_answer(game)
  misread.readings[each(0..3)] += 1
  game.hand_in(misread)
  game.hand_in(misread)
  expect game.stage() == :storehouse

  is_mended = each(true, false)
  var second = right_answer(game)
  if not is_mended { second.total.push(:seed) }
  game.hand_in(second)
  expect game.stage() == if is_mended { :won } else { :lost }
}

test "after two slips, the right answer comes too late" {
  var game = in_storehouse(somewhere)
  for knot in [Knot.seed, Knot.bow] { game.hand_in(Answer { ..right_answer(game), total: [knot] }) }
  game.hand_in(right_answer(game))
  expect game.stage() == :lost and game.attempts.size == 2
}

test "a saved game that breaks the rules isn't read" {
  var game = Game(somewhere)
  _ = game.offer(33)
  _ = game.offer(44)
  saved = json.encode(game)
  expect json.try_decode<Game>(saved) == game
  expect json.try_decode<Game>(saved.replace("44", each("33", "151"))) is none
}

test "nor is a saved game with an eleventh pile or a third try" {
  var game = Game(somewhere)
  for pile in 1..=10 { _ = game.offer(pile) }
  game.enter_storehouse()
  for knot in [Knot.seed, Knot.bow] { game.hand_in(Answer { readings: [1, 2, 3], total: [knot] }) }

  saved = json.encode(game)
  (list, extra) = each((`"asked":[`, "11,"), (`"attempts":[`, `{"readings":[1,2,3],"total":[]},`))
  expect json.try_decode<Game>(saved) == game
  expect json.try_decode<Game>(saved.replace(list, "{list}{extra}")) is none
}

test "with nothing offered, these islands have the records that they always had" {
  records =
    [namoni, nirimo, rukahi].map(island => in_storehouse(island).trial().numbers()[..3].list())
  expect records == [[67, 10, 52], [16, 27, 57], [31, 39, 51]]
}
