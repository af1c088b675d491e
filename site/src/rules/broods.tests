import ./cast { Who, chick_ids }
import ./dawn { Dawn, dawn_of }
import ./days { day }
import ./farmer { pass_time }
import ./game { Game, Move }

pub fn any_brood() -> Brood { Brood.all[each(0..4)] }

// Each hatched chick's leader, how good a match that is, and how good a match the hen is.
fn first_morning(brood: Brood) -> List<(Who, Int, Int)> {
  kitchen = Game(Dawn.first(brood)).kitchen
  chick_ids.filter_map(chick => {
    (leader, mind) = (try kitchen.lines.leaders[chick], kitchen.minds[chick])
    (leader, mind.percent(kitchen.look_of(leader)), mind.percent(kitchen.look_of(:thing(:hen))))
  })
}

test first_morning {
  :teapots_own => [(:thing(:teapot), 100, 0)]
  :odd_couple  => [(:thing(:teapot), 100, 33), (:thing(:jug), 100, 33)]
  :strays      => [(:thing(:loaf), 66, 0), (:thing(:jug), 66, 0), (:chick(1), 66, 33)]
}

test "the third brood begins as three pairs, and its second day has the tubs and the goose" {
  expect first_morning(:three_pairs) == [
    (:thing(:teapot), 100, 0), (:thing(:teapot), 100, 0),
    (:thing(:loaf), 100, 0), (:thing(:loaf), 100, 0),
    (:thing(:jug), 100, 33), (:thing(:jug), 100, 33),
  ]
  var game = Game(Dawn.first(:three_pairs))
  for move in [Move.wake, :tuck_in, :sleep] { game.play(move) }
  expect game.dawn.day == 2 and game.kitchen.thing(:goose) is not none
  expect game.kitchen.floor.room.furniture.count(item => item.piece == :tub) == 2
}

test "a brood's first prop is the one that Pip follows" {
  brood = any_brood()
  expect first_morning(brood)[0].0 == :thing(brood.first_prop)
}

test "an egg hatches at its own time, however many hatched before dawn" {
  (brood, chick, time) = each(
    (Brood.teapots_own, 1, 4.5s),
    (Brood.odd_couple, 2, 9s),
    (Brood.strays, 3, 13.5s),
    (Brood.strays, 5, 22.5s),
  )
  var game = Game(Dawn.first(brood))
  game.play(:wake)
  pass_time(edit game, time - 50ms)
  expect game.kitchen.floor.chicks.count(one => one.is_hatched()) == chick
  pass_time(edit game, 50ms)
  expect game.kitchen.floor.chicks[chick].is_hatched()
}

fn working_days(brood: Brood) -> List<Text> {
  List.filled_by(3, i => day(brood, 2 + i).title.replace(" day", ""))
}

test working_days {
  :teapots_own => ["Knitting", "Baking", "Washing"]
  :odd_couple  => ["Baking", "Washing", "Knitting"]
  :three_pairs => ["Washing", "Knitting", "Baking"]
  :strays      => ["Baking", "Knitting", "Washing"]
}

test "a brood's own hen comes to the kitchen, and costs no change of outfit" {
  (brood, hen) = each(
    (Brood.teapots_own, Look(:brown, :feathered, :strut)),
    (Brood.odd_couple, Look(:red, :feathered, :wobble)),
    (Brood.three_pairs, Look(:blue, :feathered, :strut)),
    (Brood.strays, Look(:white, :feathered, :hop)),
  )
  game = Game(dawn_of(each(5, 6), brood: brood))
  expect game.kitchen.thing(:hen)?.look == some(hen) and game.changes_made() == 0
}
