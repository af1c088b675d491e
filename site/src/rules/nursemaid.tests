// A player for a brood with several mothers. She moves one prop at a time, no faster than the arrow
// keys do, and goes by nothing that the page doesn't show.
import ./broods { Brood }
import ./cast { ChickId, Kind, chick_ids, props }
import ./dawn { Dawn }
import ./farmer { circling, pass_time, percent, place_of, step_toward }
import ./game { Game, Phase }
import ./looks { Look }
import ./room { hearth, nest }
import ./vector { Vector }

fn favorite(game: Game, chick: ChickId) -> Kind {
  leader = game.kitchen.lines.leaders[chick]
  props.max_by(prop => (percent(game, chick, prop), leader == some(:thing(prop))))
    else panic("there are four props")
}

// Takes a step toward the goal with the chick's favorite prop, or else goes back for the chick.
fn coax(edit game: Game, chick: ChickId, goal: Vector) {
  prop = favorite(game, chick)
  place = game.kitchen.floor.chicks[chick].body.position
  is_behind = game.kitchen.lines.leaders[chick] == some(:thing(prop))
    and place.distance_to(place_of(game, prop)) < 250.0
  step_toward(edit game, prop, if is_behind { goal } else { place })
}

fn nearest_grain(game: Game, chick: ChickId) -> Vector {
  place = game.kitchen.floor.chicks[chick].body.position
  game.kitchen.floor.spills
      .filter(spill => spill.grain > 0)
      .min_by(spill => spill.place.distance_to(place))?.place
    else panic("there's grain for all six")
}

fn has_a_lesson(game: Game, chick: ChickId) -> Bool {
  percent(game, chick, favorite(game, chick)) < 100
    and game.kitchen.minds[chick].percent(game.dawn.brood.hen) < 100
}

// Greets the hatchlings, and then takes each chick in turn to the grain, for a walk and to the rug.
// She cuts the walks short once `is_walked_enough`.
pub fn look_after(edit game: Game, is_walked_enough: fn(Game) -> Bool) {
  game.play(:wake)
  while game.phase == :daytime {
    chicks = copy game.kitchen.floor.chicks
    if not game.kitchen.minds.all(mind => mind.is_attached()) {
      step_toward(edit game, game.dawn.brood.first_prop, circling(game, nest.center))
    } else if chicks.find_where(one => not one.is_fed()) is some(hungry) {
      coax(edit game, hungry, nearest_grain(game, hungry))
    } else if chick_ids.first_where(chick => has_a_lesson(game, chick)) is some(pupil)
        and not is_walked_enough(game) {
      coax(edit game, pupil, circling(game, hearth.center))
    } else if chicks.find_where(one => not one.is_warm()) is some(cold) {
      coax(edit game, cold, hearth.center)
    } else {
      game.play(:tuck_in)
    }
  }
}

fn lead_to_the_hen(edit game: Game) {
  game.play(:wake)
  while game.phase == :daytime {
    if chick_ids.first_where(chick => not game.hens_chicks().has(chick)) is some(stray) {
      coax(edit game, stray, Vector(740.0, 410.0))
    } else {
      pass_time(edit game, 2s)
      if game.hens_chicks() == chick_ids { game.play(:open_door) }
    }
  }
}

// A change of outfit, with the day on whose morning it's made.
pub type Change = (Int, Kind, Look)

pub fn make_changes(edit game: Game, changes: [Change]) {
  for (day, prop, look) in changes {
    if day != game.dawn.day { continue }
    expect game.can_dress(prop, look)
    game.play(:dress(prop, look))
  }
}

fn raise(brood: Brood, changes: [Change]) -> Game {
  var game = Game(Dawn.first(brood))
  while not game.is_last_day() {
    make_changes(edit game, changes)
    look_after(edit game, _ => false)
    game.play(:sleep)
  }

  lead_to_the_hen(edit game)
  pass_time(edit game, 20s)
  game
}

const all_out = Phase.ended([0, 1, 2, 3, 4, 5])

test "the teapot's own can be won" {
  changes: List<Change> = [
    (2, :teapot, Look(:brown, :round, :glide)),
    (3, :teapot, Look(:brown, :feathered, :glide)),
    (4, :teapot, Look(:brown, :feathered, :strut)),
  ]
  expect raise(:teapots_own, changes).phase == all_out
}

test "the odd couple can be won" {
  changes: List<Change> = [
    (2, :teapot, Look(:red, :round, :wobble)),
    (2, :jug, Look(:red, :tall, :wobble)),
    (3, :teapot, Look(:red, :feathered, :wobble)),
    (3, :jug, Look(:red, :feathered, :wobble)),
  ]
  expect raise(:odd_couple, changes).phase == all_out
}

test "the three pairs can be won" {
  changes: List<Change> = [
    (2, :teapot, Look(:red, :feathered, :glide)),
    (2, :loaf, Look(:brown, :feathered, :hop)),
    (3, :teapot, Look(:blue, :feathered, :glide)),
    (3, :loaf, Look(:blue, :feathered, :hop)),
    (4, :teapot, Look(:blue, :feathered, :strut)),
    (4, :jug, Look(:blue, :feathered, :wobble)),
    (5, :loaf, Look(:blue, :feathered, :strut)),
    (5, :jug, Look(:blue, :feathered, :strut)),
  ]
  expect raise(:three_pairs, changes).phase == all_out
}

pub const strays_changes: List<Change> = [
  (2, :teapot, Look(:red, :round, :hop)),
  (2, :jug, Look(:blue, :tall, :hop)),
  (3, :teapot, Look(:white, :round, :hop)),
  (3, :jug, Look(:white, :tall, :hop)),
  (4, :teapot, Look(:white, :feathered, :hop)),
  (4, :loaf, Look(:white, :long, :hop)),
  (5, :jug, Look(:white, :feathered, :hop)),
  (5, :loaf, Look(:white, :feathered, :hop)),
]

test "the strays can be won" { expect raise(:strays, strays_changes).phase == all_out }
