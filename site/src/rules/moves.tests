// What holds whatever the player does, and however ill-timed it is.
import ./broods { Brood }
import ./cast { Kind, brood_size }
import ./dawn { Dawn, all_attached_to, dawn_of }
import ./days { DayNumber }
import ./farmer { gentle_disguises, pass_time }
import ./game { Game, Move, at_the_open_door, move_brood_to_the_door }
import ./looks { Color, Look, Motion, Shape }
import ./room { is_outdoors }
import ./vector { Vector }

test "moves that don't fit the first morning do nothing" {
  var game = Game(Dawn.first(:teapots_own))
  game.play(
    each(
      :sleep,
      :stay_in,
      :open_door,
      :tuck_in,
      :pass(50),
      :send(:teapot, Vector(0.0, 0.0)),
      :dress(:teapot, gentle_disguises[0]),
    )
  )
  expect game == Game(Dawn.first(:teapots_own))
}

test "moves that don't fit the evening or the ending do nothing" {
  var evening = Game(dawn_of(3)), ended = at_the_open_door([100; brood_size])
  for move in [Move.wake, :tuck_in] { evening.play(move) }
  pass_time(edit ended, 15s)
  (game, move) = each(
    (evening, Move.wake),
    (evening, Move.pass(50)),
    (evening, Move.open_door),
    (ended, Move.wake),
    (ended, Move.open_door),
    (ended, Move.tuck_in),
    (ended, Move.sleep),
  )
  var after = copy game
  after.play(move)
  expect after == game
}

type Coordinate = Int where -100 <= it <= 1200

// Gives an order each half second, with a brood that has never met the hen.
fn after_orders(brood: Brood, day: DayNumber, orders: [(Kind, Coordinate, Coordinate)]) -> Game {
  var game = Game(dawn_of(day, brood: brood))
  game.play(:wake)
  for index, (kind, x, y) in orders {
    game.play(:send(kind, Vector(F64(x), F64(y))))
    pass_time(edit game, 500ms)
    is_last_dusk = day == 6 and 500ms * (index + 1) >= 2m
    scene = game.kitchen.floor.scene()
    expect scene.room.is_door_open == is_last_dusk
    for figure in scene.figures {
      expect not is_outdoors(figure.position) or (is_last_dusk and figure.who == :thing(:hen))
      expect not scene.room.furniture.any(item => item.footprint.holds(figure.position))
    }
  }

  game
}

test "wherever props are sent, all keep out of the furniture, and only the hen leaves, at the last dusk" (
  brood: Brood,
  day: DayNumber,
  orders: List<(Kind, Coordinate, Coordinate)>,
) {
  _ = after_orders(brood, day, orders)
}

test "the hen goes out at the last dusk, and a prop that's sent after her stays in" {
  order: (Kind, Coordinate, Coordinate) = (:teapot, 1200, 400)
  game = after_orders(:teapots_own, 6, List.filled(249, order))
  expect game.kitchen.thing(:hen) is some(hen) and is_outdoors(hen.body.position)
}

type Turn =
  | restyle(Kind, Color?, Shape?, Motion?)
  | point(Kind, Coordinate, Coordinate)
  | linger
  | other(Move)

type Turns = List<Turn> where it.size <= 60

test "whatever is played, the wardrobe keeps its limit, and everyone stays where sight is proved" (
  brood: Brood,
  day: DayNumber,
  turns: Turns,
) {
  var game = Game(dawn_of(day, minds: all_attached_to(brood.hen), brood: brood))
  move_brood_to_the_door(edit game)
  for turn in turns {
    before = copy game
    match turn {
      :restyle(kind, color, shape, motion) => {
        worn = game.kitchen.look_of(:thing(kind))
        game.play(
          :dress(kind, Look(color else worn.color, shape else worn.shape, motion else worn.motion))
        )
      }
      :point(kind, x, y) => game.play(:send(kind, Vector(F64(x), F64(y))))
      :linger => pass_time(edit game, 3s)
      :other(move) => game.play(move)
    }

    var changes = 0
    for thing in game.kitchen.floor.things {
      may_change = thing.kind.is_prop and before.phase == :morning and before.dawn.day >= 2
      expect may_change or thing.look == before.kitchen.look_of(:thing(thing.kind))
      changes += thing.look.differences(game.dawn.look_of(thing.kind))
    }

    expect changes <= 2
    for figure in game.kitchen.floor.scene().figures {
      expect 0.0 <= figure.position.x <= 4000.0 and 0.0 <= figure.position.y <= 4000.0
    }
  }
}
