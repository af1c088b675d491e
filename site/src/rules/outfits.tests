// The wardrobe: how many changes a morning has, and how long an outfit lasts.
import ./cast { Kind, brown_hen, plain }
import ./dawn { dawn_of }
import ./game { Game, Move }
import ./looks { Look }

test "each prop keeps its outfit, night after night" {
  prop = each(Kind.teapot, Kind.jug, Kind.loaf, Kind.boot)
  outfit = Look { ..plain(prop), color: :white, shape: :feathered }
  var game = Game(dawn_of(2))
  game.play(:dress(prop, outfit))
  for day in 3..=6 {
    for move in [Move.wake, :tuck_in, :sleep] { game.play(move) }
    expect game.dawn.day == day and game.changes_made() == 0
    for thing in game.kitchen.floor.things {
      expect thing.look == match thing.kind {
        :hen => brown_hen
        kind => if kind == prop { outfit } else { plain(kind) }
      }
    }
  }
}

test "a morning has two changes among all the props, and one that's put back is free" {
  var game = Game(dawn_of(2))
  expect not game.can_dress(:teapot, brown_hen)
  expect not game.can_dress(:cat, Look(:red, :long, :glide))
  game.play(:dress(:teapot, Look(:brown, :round, :glide)))
  game.play(:dress(:jug, Look(:blue, :round, :wobble)))
  game.play(:dress(:boot, Look(:red, :tall, :strut)))
  expect game.changes_made() == 2 and game.kitchen.look_of(:thing(:boot)) == plain(:boot)
  expect game.can_dress(:teapot, Look(:white, :round, :glide))
  game.play(:dress(:jug, plain(:jug)))
  expect game.changes_made() == 1 and game.can_dress(:boot, Look(:red, :tall, :strut))
}
