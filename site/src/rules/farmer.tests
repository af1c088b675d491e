// A player for the tests, who makes only the moves that a person could. Other players share the
// first few steps.
import ./cast { ChickId, Kind }
import ./dawn { Dawn }
import ./game { Game }
import ./looks { Look }
import ./room { hearth, nest }
import ./vector { Vector }

pub const gentle_disguises: List<Look> = [
  Look(:brown, :round, :glide),
  Look(:brown, :feathered, :glide),
  Look(:brown, :feathered, :strut),
]

pub fn pass_time(edit game: Game, time: Duration) {
  for _ in 0..time.ms() / 50 { game.play(:pass(50)) }
}

pub fn place_of(game: Game, prop: Kind) -> Vector {
  game.kitchen.thing(prop)?.body.position else panic("a prop never leaves")
}

// How good a match a chick finds a thing, as that looks now.
pub fn percent(game: Game, chick: ChickId, kind: Kind) -> Int {
  game.kitchen.minds[chick].percent(game.kitchen.look_of(:thing(kind)))
}

// Moves a prop for 50 ms, at a pace that a chick can match.
pub fn step_toward(edit game: Game, prop: Kind, goal: Vector) {
  game.play(:send(prop, game.kitchen.floor.room.walk(place_of(game, prop), goal, 6.0)))
  game.play(:pass(50))
}

// Walks the teapot to a place.
pub fn lead_to(edit game: Game, goal: Vector) {
  for _ in 0..400 {
    if place_of(game, :teapot).distance_to(goal) < 2.0 { return }
    step_toward(edit game, :teapot, goal)
  }
}

// A place that goes round and round another as the day goes on, no faster than a prop is walked.
pub fn circling(game: Game, center: Vector) -> Vector {
  center + Vector.at_angle(F64(game.elapsed_ms) / 500.0, 55.0)
}

pub fn walk_round(edit game: Game, prop: Kind, center: Vector, time: Duration) {
  for _ in 0..time.ms() / 50 { step_toward(edit game, prop, circling(game, center)) }
}

// Greets the hatchlings, visits each spill, and then strolls round the hearth until bedtime.
pub fn do_chores(edit game: Game) {
  game.play(:wake)
  if game.dawn.day == 1 { walk_round(edit game, :teapot, nest.center, 28s) }
  while game.phase == :daytime {
    for spill in copy game.kitchen.floor.spills {
      lead_to(edit game, spill.place)
      pass_time(edit game, 3s)
    }

    walk_round(edit game, :teapot, hearth.center, 12s)
    if game.kitchen.floor.chicks.all(chick => chick.is_content()) { game.play(:tuck_in) }
  }
}

// The chicks learn each disguise beside the nest, and are never fed. This plays up to an evening.
pub fn starved_until(day: Int) -> Game {
  var game = Game(Dawn.first(:teapots_own))
  loop {
    if gentle_disguises.get(game.dawn.day - 2) is some(look) { game.play(:dress(:teapot, look)) }
    game.play(:wake)
    walk_round(edit game, :teapot, nest.center, 28s)
    game.play(:tuck_in)
    if game.dawn.day == day { return game }
    game.play(:sleep)
  }
}

// Plays up to the morning of `day`, with the teapot in the next of `disguises` from the second on.
pub fn raised_until(day: Int, disguises: [Look], from: Dawn = Dawn.first(:teapots_own)) -> Game {
  var game = Game(from)
  while game.dawn.day < day {
    if disguises.get(game.dawn.day - 2) is some(look) { game.play(:dress(:teapot, look)) }
    do_chores(edit game)
    game.play(:sleep)
  }

  game
}
