// Who follows the hen outdoors on the last day, and who stays in.
import ./broods { any_brood }
import ./cast { brood_size, brown_hen, chick_ids, plain }
import ./dawn { Dawn, all_attached_to, dawn_of }
import ./days { last_day }
import ./farmer { gentle_disguises, lead_to, pass_time, raised_until, starved_until }
import ./game {
  Game, Move, Phase, at_the_open_door, keep_only, make_weary, move_brood_to_the_door, place_chick,
  set_clock,
}
import ./looks { Look }
import ./mind { Mind }
import ./room { is_outdoors }
import ./vector { Vector }

fn ending(disguises: [Look], from: Dawn = Dawn.first(:teapots_own)) -> Phase {
  var game = raised_until(last_day, disguises, from: from)
  game.play(:wake)
  for place in [Vector(400.0, 360.0), Vector(740.0, 410.0)] { lead_to(edit game, place) }
  pass_time(edit game, 4s)
  game.play(:open_door)
  pass_time(edit game, 20s)
  game.phase
}

test "one change a day brings the whole brood outdoors" {
  expect ending(gentle_disguises) == :ended([0, 1, 2, 3, 4, 5])
}

test "a brood with three different mothers can still be brought together" {
  var game = Game(Dawn.first(:teapots_own))
  game.play(:wake)
  pass_time(edit game, 2m)
  game.play(:sleep)

  // Brown wins over the cat's chicks, and a wobble wins over the tin mouse's.
  detour = [
    Look(:brown, :round, :glide),
    Look(:brown, :round, :wobble),
    Look(:brown, :feathered, :wobble),
    Look(:brown, :feathered, :strut),
  ]
  expect ending(detour, from: game.dawn) == :ended([0, 1, 2, 3, 4, 5])
}

test "the door opens by itself at dusk, and those who doubt the hen don't hold up those who love her" {
  chosen = each(0..64)
  devoted = chick_ids.filter(chick => (chosen >> chick) % 2 == 1)
  minds = chick_ids.map(chick => {
    Mind.attached_to(Look(:brown, :feathered, if devoted.has(chick) { :strut } else { :glide }))
  })

  var game = Game(dawn_of(last_day, minds: minds))
  move_brood_to_the_door(edit game)
  set_clock(edit game, 115s)
  game.play(:wake)
  pass_time(edit game, 5s)
  expect game.phase == :leaving
    and chick_ids.all(chick => game.kitchen.lines.head(chick) == some(:hen))
  pass_time(edit game, 15s)
  expect game.phase == :ended(devoted)
  expect game.kitchen.floor.chicks.count(chick => is_outdoors(chick.body.position)) == devoted.size
}

test "a chick crosses the doorstep at 75% hen, and not at 74%" {
  var game = at_the_open_door([74, 75, 70, 100, 76, 73])
  expect chick_ids.all(chick => game.kitchen.lines.head(chick) == some(:hen))
  pass_time(edit game, 15s)
  expect game.phase == :ended([1, 3, 4])
}

test "chicks go out for their own hen, and not for another brood's" {
  (brood, other) = (any_brood(), any_brood())
  var game = Game(dawn_of(6, minds: all_attached_to(other.hen), brood: brood))
  keep_only(edit game, kind => kind == :hen)
  move_brood_to_the_door(edit game)
  game.play(:wake)
  game.play(:open_door)
  pass_time(edit game, 15s)
  expect game.phase == :ended(if other == brood { chick_ids } else { [] })
}

test "chicks that stop on the doorstep don't shut in a weary one that loves the hen" {
  var game = at_the_open_door([100, 60, 60, 60, 60, 60])
  while game.kitchen.thing(:hen) is some(hen) and not is_outdoors(hen.body.position) {
    game.play(:pass(16))
  }

  make_weary(edit game, 0)
  place_chick(edit game, 0, Vector(880.0, 394.0))
  for chick in 1..brood_size {
    place_chick(edit game, chick, Vector(925.0, 330.0 + 25.0 * F64(chick)))
  }

  while game.phase == :leaving { game.play(:pass(16)) }
  expect game.phase == :ended([0])
}

test "chicks that learn it all but are never fed follow the hen to the door, and stay in" {
  var game = starved_until(5)
  game.play(:sleep)
  game.play(:wake)
  for place in [Vector(400.0, 360.0), Vector(560.0, 400.0), Vector(740.0, 410.0)] {
    lead_to(edit game, place)
    pass_time(edit game, 4s)
  }

  expect game.kitchen.minds.all(mind => mind.percent(game.dawn.brood.hen) == 100)
  expect chick_ids.all(chick => game.kitchen.lines.head(chick) == some(:hen))
  expect game.hens_chicks() == []
  game.play(:open_door)
  pass_time(edit game, 20s)
  expect game.phase == :ended([])
}

test "of three chicks behind the blue hen, only the one that's both strong and fond goes out" {
  blue = Look(:blue, :feathered, :strut)
  var minds = all_attached_to(plain(:teapot))
  for chick, mother in [blue, blue, brown_hen] { minds[chick] = Mind.attached_to(mother) }
  var game = Game(dawn_of(6, minds: minds, brood: :three_pairs, good_nights: [3, 2, 5, 5, 5, 5]))

  // The weak one is at the front.
  for chick, x in [780.0, 840.0, 810.0] { place_chick(edit game, chick, Vector(x, 340.0)) }

  for move in [Move.wake, :pass(50), :open_door] { game.play(move) }
  expect chick_ids.filter(chick => game.kitchen.lines.head(chick) == some(:hen)) == [0, 1, 2]
  expect game.kitchen.minds[2].percent(blue) == 66 and game.hens_chicks() == [0]
  pass_time(edit game, 15s)
  expect game.phase == :ended([0])
}

test "in any brood, chicks that are too weak stay in, and don't hold up the strong" {
  (brood, chosen) = (any_brood(), each(0..64))
  strong = chick_ids.filter(chick => (chosen >> chick) % 2 == 1)
  var good_nights = [2; brood_size]
  for chick in strong { good_nights[chick] = 3 }
  minds = all_attached_to(brood.hen)
  var game = Game(dawn_of(6, minds: minds, is_weary: true, brood: brood, good_nights: good_nights))
  move_brood_to_the_door(edit game)
  game.play(:wake)
  pass_time(edit game, 2s)
  game.play(:open_door)
  pass_time(edit game, 15s)
  expect game.phase == :ended(strong)
}

test "a chick that loves the hen stays in if it isn't behind her" {
  var game = at_the_open_door([100; brood_size])
  place_chick(edit game, 2, Vector(100.0, 420.0))
  pass_time(edit game, 15s)
  expect game.phase == :ended([0, 1, 3, 4, 5])
}

test "a chick of the hen's isn't counted in the ending until it's outdoors" {
  var game = at_the_open_door([100; brood_size])

  // The line is held strung out, with its tail just inside the door.
  while game.phase == :leaving {
    for chick, x in [1400.0, 1350.0, 1300.0, 1250.0, 1100.0, 900.0] {
      place_chick(edit game, chick, Vector(x, 400.0))
    }

    game.play(:pass(50))
  }

  expect game.hens_chicks() == chick_ids and game.phase == :ended([0, 1, 2, 3, 4])
  pass_time(edit game, 2s)
  expect game.phase == :ended(chick_ids)
}

test "a chick that loses sight of the hen in the yard still counts as outdoors" {
  var game = at_the_open_door([100; brood_size])
  while game.phase == :leaving {
    place_chick(edit game, 0, Vector(1000.0, 580.0))
    game.play(:pass(50))
  }

  expect game.hens_chicks() == [1, 2, 3, 4, 5] and game.phase == :ended(chick_ids)
}

test "nobody goes out for a teapot that was never dressed, half dressed, or dressed in a hurry" {
  disguises: List<Look> = each([], gentle_disguises[..2], gentle_disguises[1..])
  expect ending(disguises) == :ended([])
}
