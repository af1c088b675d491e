// What a night does: who wakes weary, and whose good nights count.
import ./cast { ChickId, brood_size, chick_ids }
import ./dawn { Dawn, dawn_of, spare_if_sixth }
import ./days { last_day }
import ./farmer { gentle_disguises, lead_to, pass_time, raised_until }
import ./game { Game, Move, feed_and_warm, put_pip_to_bed }
import ./vector { Vector }

test "a brood that's looked after sleeps snug, and one that's left alone wakes weary" {
  cared_for = raised_until(last_day, gentle_disguises).dawn
  expect cared_for.snug_nights == 5 and not cared_for.weary.has(true)
  expect cared_for.minds.all(mind => not mind.is_learning())

  var game = Game(Dawn.first(:teapots_own))
  game.play(:wake)
  game.play(:tuck_in)
  pass_time(edit game, 119s)
  expect game.phase == :daytime
  pass_time(edit game, 1s)
  game.play(:sleep)
  expect game.dawn.day == 2 and game.dawn.snug_nights == 0 and game.dawn.weary[0]
}

test "one chick that's hungry or cold wakes weary, and spoils a snug night" {
  hungry: List<ChickId> = each([], [4])
  cold: List<ChickId> = each([], [4])
  var game = Game(dawn_of(3))
  game.play(:wake)
  feed_and_warm(edit game, hungry: hungry, cold: cold)
  game.play(:tuck_in)
  game.play(:sleep)
  weary = chick_ids.filter(chick => game.kitchen.floor.chicks[chick].is_weary)
  if hungry.has(4) or cold.has(4) {
    expect weary == [4] and game.dawn.snug_nights == 1
  } else {
    expect weary == [] and game.dawn.snug_nights == 2
  }
}

test "a good night counts once, when morning comes, however often its day was tried" {
  (is_warm, nights) = each((true, 2), (false, 1))
  var game = Game(dawn_of(3, good_nights: [1, 0, 2, 0, 0, 0]))
  put_pip_to_bed(edit game, true)
  expect game.dawn.good_nights[0] == 1
  game = Game(game.dawn)
  put_pip_to_bed(edit game, is_warm)
  game.play(:sleep)
  game.play(:sleep)
  expect game.dawn.day == 4 and game.dawn.good_nights == [nights, 0, 2, 0, 0, 0]
  expect game.kitchen.floor.chicks[0].is_weary == not is_warm
}

test "an evening gives up on a chick just if three good nights are out of its reach" {
  (day, nights, is_warm) = (each(1..=6), each(0..6), each(false, true))
  if nights >= day { return }
  dawn = dawn_of(
    day,
    brood: :three_pairs,
    good_nights: [nights, 0, 0, 0, 0, 0],
    spare_day: spare_if_sixth(day),
  )
  var game = Game(dawn)
  put_pip_to_bed(edit game, is_warm)
  is_given_up = game.past_growing_strong().has(0)

  game.play(:sleep)
  while not game.is_last_day() or game.can_stay_in() {
    game.play(:stay_in)
    put_pip_to_bed(edit game, true)
    game.play(:sleep)
  }

  expect is_given_up == (game.dawn.good_nights[0] < 3)
}

test "the fifth evening gives up on a chick with one good night, counting that one, but not two" {
  var game = Game(dawn_of(5, good_nights: [0, 1, 1, 2, 3, 4]))
  feed_and_warm(edit game, hungry: chick_ids[2..], cold: chick_ids[2..])
  for move in [Move.wake, :tuck_in] { game.play(move) }
  expect game.past_growing_strong() == [0, 2]
}

test "good nights change neither how fast a chick walks nor how the others see it" {
  var weak = Game(dawn_of(4, good_nights: [0; brood_size])), strong = Game(dawn_of(4))
  weak.play(:wake)
  strong.play(:wake)
  lead_to(edit weak, Vector(600.0, 300.0))
  lead_to(edit strong, Vector(600.0, 300.0))
  expect weak.kitchen.floor.scene() == strong.kitchen.floor.scene()
}
