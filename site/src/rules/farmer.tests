// A player for the tests, who makes only the moves that a person could.
import ./dawn { Dawn }
import ./game { Game }
import ./looks { Look }
import ./room { hearth, nest }
import ./vector { Vector }

pub const gentle_disguises: List<Look> = [
  Look(:brown, :round, :glide),
  Look(:brown, :feathered, :glide),
  Look(:brown, :feathered, :strut),
]

pub fn pass_time(edit game: Game, time: Duration) {
  for _ in 0..time.ms() / 50 { game.play(:pass(50)) }
}

// Walks the teapot to a place at a chick's pace.
pub fn lead_to(edit game: Game, goal: Vector) {
  for _ in 0..400 {
    here = game.kitchen.thing(:teapot)?.body.position else panic("there's always a teapot")
    if here.distance_to(goal) < 2.0 { return }
    game.play(:send(:teapot, game.kitchen.floor.room.walk(here, goal, 6.0)))
    game.play(:pass(50))
  }
}

fn circle_round(edit game: Game, center: Vector, eighths: Int) {
  for i in 0..eighths {
    lead_to(edit game, center + Vector.at_angle(F64(i) * 0.785, 55.0))
  }
}

// Greets the hatchlings, visits each spill, and then strolls round the hearth until bedtime.
pub fn do_chores(edit game: Game) {
  game.play(:wake)
  if game.dawn.day == 1 { circle_round(edit game, nest.center, 75) }
  while game.phase == :daytime {
    for spill in copy game.kitchen.floor.spills {
      lead_to(edit game, spill.place)
      pass_time(edit game, 3s)
    }

    circle_round(edit game, hearth.center, 24)
    if game.kitchen.floor.chicks.all(chick => chick.is_content()) { game.play(:tuck_in) }
  }
}

// The chicks learn each disguise beside the nest, and are never fed. This plays up to an evening.
pub fn starved_until(day: Int) -> Game {
  var game = Game(Dawn.first(:teapots_own))
  loop {
    if gentle_disguises.get(game.dawn.day - 2) is some(look) { game.play(:dress(:teapot, look)) }
    game.play(:wake)
    circle_round(edit game, nest.center, 75)
    game.play(:tuck_in)
    if game.dawn.day == day { return game }
    game.play(:sleep)
  }
}

// Plays up to the morning of `day`, with the teapot in the next of `disguises` from the second on.
pub fn raised_until(day: Int, disguises: [Look], from: Dawn = Dawn.first(:teapots_own)) -> Game {
  var game = Game(from)
  while game.dawn.day < day {
    if disguises.get(game.dawn.day - 2) is some(look) { game.play(:dress(:teapot, look)) }
    do_chores(edit game)
    game.play(:sleep)
  }

  game
}
