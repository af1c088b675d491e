// Ways to set a scene that no move could, which only this file has the rights to do. The game's
// tests are in doorstep.tests, nights.tests, staying_in.tests, outfits.tests and moves.tests.
import ./dawn { dawn_of, sixth_dawn }
import ./mind { percent_hen }

// Makes every chick just full and just warm, apart from these, which fall just short.
pub fn feed_and_warm(edit game: Game, hungry: [ChickId] = [], cold: [ChickId] = []) {
  for id in chick_ids {
    game.kitchen.floor.chicks[id].belly = if hungry.has(id) { 2999 } else { 3000 }
    game.kitchen.floor.chicks[id].warmth = if cold.has(id) { 17_999 } else { 18_000 }
  }
}

pub fn make_weary(edit game: Game, chick: ChickId) {
  game.kitchen.floor.chicks[chick].is_weary = true
}

pub fn place_chick(edit game: Game, chick: ChickId, place: Vector) {
  game.kitchen.floor.chicks[chick].body.position = place
}

// The nest's middle is at 135, so this puts the ring of chicks round 815. That's just inside the
// door, where the hen walks on the last day, and out of sight of the props.
pub fn move_brood_to_the_door(edit game: Game) {
  for edit chick in game.kitchen.floor.chicks { chick.body.position.x += 680.0 }
}

// Takes every other prop and visitor off the floor.
pub fn keep_only(edit game: Game, is_kept: fn(Kind) -> Bool) {
  game.kitchen.floor.things.retain(thing => is_kept(thing.kind))
}

pub fn set_clock(edit game: Game, since_dawn: Duration) { game.elapsed_ms = since_dawn.ms() }

// The door has just opened, on chicks that stand by the hen and find her this good a match.
pub fn at_the_open_door(percents: [Int; brood_size]) -> Game {
  var game = Game(dawn_of(last_day, minds: percents.map(percent => percent_hen(percent))))
  keep_only(edit game, kind => kind != :goose)
  move_brood_to_the_door(edit game)
  game.play(:wake)
  game.play(:pass(50))
  game.play(:open_door)
  game
}

// Ends the day with Pip fed, and the others hungry and cold.
pub fn put_pip_to_bed(edit game: Game, is_warm: Bool) {
  game.play(:wake)
  others = chick_ids[1..]
  feed_and_warm(edit game, hungry: others, cold: if is_warm { others } else { chick_ids[..] })
  game.play(:tuck_in)
}

// All six go to bed fed on the spare day, and all but Bean are warm.
pub fn beans_cold_spare_evening() -> Game {
  var game = Game(sixth_dawn())
  for move in [Move.stay_in, :wake] { game.play(move) }
  feed_and_warm(edit game, cold: [1])
  game.play(:tuck_in)
  game
}
