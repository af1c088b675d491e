import ./broods { Brood, any_brood }
import ./dawn { all_attached_to, dawn_of, sixth_dawn }
import ./farmer { do_chores, gentle_disguises, lead_to, pass_time, raised_until, starved_until }
import ./looks { Color, Motion, Shape }
import ./mind { Mind, percent_hen }
import ./room { is_outdoors }

fn ending(disguises: [Look], from: Dawn = Dawn.first(:teapots_own)) -> Phase {
  var game = raised_until(last_day, disguises, from: from)
  game.play(:wake)
  for place in [Vector(400.0, 360.0), Vector(740.0, 410.0)] { lead_to(edit game, place) }
  pass_time(edit game, 4s)
  game.play(:open_door)
  pass_time(edit game, 20s)
  game.phase
}

test "one change a day brings the whole brood outdoors" {
  expect ending(gentle_disguises) == :ended([0, 1, 2, 3, 4, 5])
}

test "a brood with three different mothers can still be brought together" {
  var game = Game(Dawn.first(:teapots_own))
  game.play(:wake)
  pass_time(edit game, 2m)
  game.play(:sleep)

  // Brown wins over the cat's chicks, and a wobble wins over the tin mouse's.
  detour = [
    Look(:brown, :round, :glide),
    Look(:brown, :round, :wobble),
    Look(:brown, :feathered, :wobble),
    Look(:brown, :feathered, :strut),
  ]
  expect ending(detour, from: game.dawn) == :ended([0, 1, 2, 3, 4, 5])
}

test "the door opens by itself at dusk, and those who doubt the hen don't hold up those who love her" {
  chosen = each(0..64)
  devoted = chick_ids.filter(chick => (chosen >> chick) % 2 == 1)
  minds = chick_ids.map(chick => {
    Mind.attached_to(Look(:brown, :feathered, if devoted.has(chick) { :strut } else { :glide }))
  })

  var game = Game(dawn_of(last_day, minds: minds))
  for edit chick in game.kitchen.floor.chicks { chick.body.position.x += 680.0 }
  game.elapsed_ms = day_ms - 5000
  game.play(:wake)
  pass_time(edit game, 5s)
  expect game.phase == :leaving
    and chick_ids.all(chick => game.kitchen.lines.head(chick) == some(:hen))
  pass_time(edit game, 15s)
  expect game.phase == :ended(devoted)
  expect game.kitchen.floor.chicks.count(chick => is_outdoors(chick.body.position)) == devoted.size
}

// The door has just opened, on chicks that stand by the hen and find her this good a match.
fn at_the_open_door(percents: [Int; brood_size]) -> Game {
  var game = Game(dawn_of(last_day, minds: percents.map(percent => percent_hen(percent))))
  game.kitchen.floor.things.retain(thing => thing.kind != :goose)
  for edit chick in game.kitchen.floor.chicks { chick.body.position.x += 680.0 }
  game.play(:wake)
  game.play(:pass(50))
  game.play(:open_door)
  game
}

test "a chick crosses the doorstep at 75% hen, and not at 74%" {
  var game = at_the_open_door([74, 75, 70, 100, 76, 73])
  expect chick_ids.all(chick => game.kitchen.lines.head(chick) == some(:hen))
  pass_time(edit game, 15s)
  expect game.phase == :ended([1, 3, 4])
}

test "chicks go out for their own hen, and not for another brood's" {
  (brood, other) = (any_brood(), any_brood())
  var game = Game(dawn_of(6, minds: all_attached_to(other.hen), brood: brood))
  game.kitchen.floor.things.retain(thing => thing.kind == :hen)
  for edit chick in game.kitchen.floor.chicks { chick.body.position.x += 680.0 }
  game.play(:wake)
  game.play(:open_door)
  pass_time(edit game, 15s)
  expect game.phase == :ended(if other == brood { chick_ids } else { [] })
}

test "chicks that stop on the doorstep don't shut in a weary one that loves the hen" {
  var game = at_the_open_door([100, 60, 60, 60, 60, 60])
  while game.kitchen.thing(:hen) is some(hen) and not is_outdoors(hen.body.position) {
    game.play(:pass(16))
  }

  game.kitchen.floor.chicks[0].is_weary = true
  game.kitchen.floor.chicks[0].body.position = Vector(880.0, 394.0)
  for chick in 1..brood_size {
    game.kitchen.floor.chicks[chick].body.position = Vector(925.0, 330.0 + 25.0 * F64(chick))
  }

  while game.phase == :leaving { game.play(:pass(16)) }
  expect game.phase == :ended([0])
}

test "chicks that learn it all but are never fed follow the hen to the door, and stay in" {
  var game = starved_until(5)
  game.play(:sleep)
  game.play(:wake)
  for place in [Vector(400.0, 360.0), Vector(560.0, 400.0), Vector(740.0, 410.0)] {
    lead_to(edit game, place)
    pass_time(edit game, 4s)
  }

  expect game.kitchen.minds.all(mind => mind.percent(game.dawn.brood.hen) == 100)
  expect chick_ids.all(chick => game.kitchen.lines.head(chick) == some(:hen))
  expect game.hens_chicks() == []
  game.play(:open_door)
  pass_time(edit game, 20s)
  expect game.phase == :ended([])
}

test "of three chicks behind the blue hen, only the one that's both strong and fond goes out" {
  (blue, brown) = (Look(:blue, :feathered, :strut), Look(:brown, :feathered, :strut))
  var minds = all_attached_to(Kind.teapot.own_look)
  for chick, mother in [blue, blue, brown] { minds[chick] = Mind.attached_to(mother) }
  var game = Game(dawn_of(6, minds: minds, brood: :three_pairs, good_nights: [3, 2, 5, 5, 5, 5]))

  // The weak one is at the front.
  for chick, x in [780.0, 840.0, 810.0] {
    game.kitchen.floor.chicks[chick].body.position = Vector(x, 340.0)
  }

  for move in [Move.wake, :pass(50), :open_door] { game.play(move) }
  expect chick_ids.filter(chick => game.kitchen.lines.head(chick) == some(:hen)) == [0, 1, 2]
  expect game.kitchen.minds[2].percent(blue) == 66 and game.hens_chicks() == [0]
  pass_time(edit game, 15s)
  expect game.phase == :ended([0])
}

test "in any brood, chicks that are too weak stay in, and don't hold up the strong" {
  (brood, chosen) = (any_brood(), each(0..64))
  strong = chick_ids.filter(chick => (chosen >> chick) % 2 == 1)
  var good_nights = [2; brood_size]
  for chick in strong { good_nights[chick] = 3 }
  minds = all_attached_to(brood.hen)
  var game = Game(dawn_of(6, minds: minds, is_weary: true, brood: brood, good_nights: good_nights))
  for edit chick in game.kitchen.floor.chicks { chick.body.position.x += 680.0 }
  game.play(:wake)
  pass_time(edit game, 2s)
  game.play(:open_door)
  pass_time(edit game, 15s)
  expect game.phase == :ended(strong)
}

test "good nights change neither how fast a chick walks nor how the others see it" {
  var weak = Game(dawn_of(4, good_nights: [0; brood_size])), strong = Game(dawn_of(4))
  weak.play(:wake)
  strong.play(:wake)
  lead_to(edit weak, Vector(600.0, 300.0))
  lead_to(edit strong, Vector(600.0, 300.0))
  expect weak.kitchen.floor.scene() == strong.kitchen.floor.scene()
}

test "a chick that loves the hen stays in if it isn't behind her" {
  var game = at_the_open_door([100; brood_size])
  game.kitchen.floor.chicks[2].body.position = Vector(100.0, 420.0)
  pass_time(edit game, 15s)
  expect game.phase == :ended([0, 1, 3, 4, 5])
}

test "a chick of the hen's isn't counted in the ending until it's outdoors" {
  var game = at_the_open_door([100; brood_size])

  // The line is held strung out, with its tail just inside the door.
  while game.phase == :leaving {
    for chick, x in [1400.0, 1350.0, 1300.0, 1250.0, 1100.0, 900.0] {
      game.kitchen.floor.chicks[chick].body.position = Vector(x, 400.0)
    }

    game.play(:pass(50))
  }

  expect game.hens_chicks() == chick_ids and game.phase == :ended([0, 1, 2, 3, 4])
  pass_time(edit game, 2s)
  expect game.phase == :ended(chick_ids)
}

test "a chick that loses sight of the hen in the yard still counts as outdoors" {
  var game = at_the_open_door([100; brood_size])
  while game.phase == :leaving {
    game.kitchen.floor.chicks[0].body.position = Vector(1000.0, 580.0)
    game.play(:pass(50))
  }

  expect game.hens_chicks() == [1, 2, 3, 4, 5] and game.phase == :ended(chick_ids)
}

test "nobody goes out for a teapot that was never dressed, half dressed, or dressed in a hurry" {
  disguises: List<Look> = each([], gentle_disguises[..2], gentle_disguises[1..])
  expect ending(disguises) == :ended([])
}

test "a brood that's looked after sleeps snug, and one that's left alone wakes weary" {
  cared_for = raised_until(last_day, gentle_disguises).dawn
  expect cared_for.snug_nights == 5 and not cared_for.weary.has(true)
  expect cared_for.minds.all(mind => not mind.is_learning())

  var game = Game(Dawn.first(:teapots_own))
  game.play(:wake)
  game.play(:tuck_in)
  pass_time(edit game, 119s)
  expect game.phase == :daytime
  pass_time(edit game, 1s)
  game.play(:sleep)
  expect game.dawn.day == 2 and game.dawn.snug_nights == 0 and game.dawn.weary[0]
}

test "one chick that's hungry or cold wakes weary, and spoils a snug night" {
  (is_hungry, is_cold) = (each(false, true), each(false, true))
  var game = Game(dawn_of(3))
  game.play(:wake)
  for edit chick in game.kitchen.floor.chicks { (chick.belly, chick.warmth) = (3000, 18_000) }
  if is_hungry { game.kitchen.floor.chicks[4].belly -= 1 }
  if is_cold { game.kitchen.floor.chicks[4].warmth -= 1 }
  game.play(:tuck_in)
  game.play(:sleep)
  weary = chick_ids.filter(chick => game.kitchen.floor.chicks[chick].is_weary)
  if is_hungry or is_cold {
    expect weary == [4] and game.dawn.snug_nights == 1
  } else {
    expect weary == [] and game.dawn.snug_nights == 2
  }
}

// Ends the day with Pip fed, and the others hungry and cold.
fn put_pip_to_bed(edit game: Game, is_warm: Bool) {
  game.play(:wake)
  game.kitchen.floor.chicks[0].belly = 3000
  game.kitchen.floor.chicks[0].warmth = if is_warm { 18_000 } else { 17_999 }
  game.play(:tuck_in)
}

test "a good night counts once, when morning comes, however often its day was tried" {
  (is_warm, nights) = each((true, 2), (false, 1))
  var game = Game(dawn_of(3, good_nights: [1, 0, 2, 0, 0, 0]))
  put_pip_to_bed(edit game, true)
  expect game.dawn.good_nights[0] == 1
  game = Game(game.dawn)
  put_pip_to_bed(edit game, is_warm)
  game.play(:sleep)
  game.play(:sleep)
  expect game.dawn.day == 4 and game.dawn.good_nights == [nights, 0, 2, 0, 0, 0]
  expect game.kitchen.floor.chicks[0].is_weary == not is_warm
}

test "an evening gives up on a chick just if three good nights are out of its reach" {
  (day, nights, is_warm) = (each(1..=6), each(0..6), each(false, true))
  if nights >= day { return }
  dawn = dawn_of(
    day,
    brood: :three_pairs,
    good_nights: [nights, 0, 0, 0, 0, 0],
    spare_day: if day == 6 { :today } else { :unused },
  )
  var game = Game(dawn)
  put_pip_to_bed(edit game, is_warm)
  is_given_up = game.past_growing_strong().has(0)

  game.play(:sleep)
  while not game.is_last_day() or game.can_stay_in() {
    game.play(:stay_in)
    put_pip_to_bed(edit game, true)
    game.play(:sleep)
  }

  expect is_given_up == (game.dawn.good_nights[0] < 3)
}

test "the fifth evening gives up on a chick with one good night, counting that one, but not two" {
  var game = Game(dawn_of(5, good_nights: [0, 1, 1, 2, 3, 4]))
  for chick in 0..2 {
    game.kitchen.floor.chicks[chick].belly = 3000
    game.kitchen.floor.chicks[chick].warmth = 18_000
  }

  for move in [Move.wake, :tuck_in] { game.play(move) }
  expect game.past_growing_strong() == [0, 2]
}

fn may_stay_in(good_nights: [Int; brood_size]) -> Bool {
  Game(sixth_dawn(good_nights: good_nights)).can_stay_in()
}

test may_stay_in {
  [2, 2, 3, 3, 4, 5] => true
  [0, 0, 0, 0, 0, 2] => true
  [0, 1, 3, 3, 4, 5] => false
  [3, 3, 3, 3, 3, 3] => false
}

test "staying in does nothing before day 6, once that day has begun, or a second time" {
  var begun = Game(sixth_dawn())
  begun.play(:wake)
  game = each(
    Game(dawn_of(5, good_nights: [2; brood_size])),
    begun,
    Game(sixth_dawn(spare_day: :today)),
    Game(sixth_dawn(spare_day: :used)),
  )
  var after = copy game
  after.play(:stay_in)
  expect after == game
}

test "the spare morning has day 5's kitchen, and day 6's outfits and weary chicks as at dawn" {
  (brood, is_weary) = (any_brood(), each(false, true))
  (minds, hen, nights) = (all_attached_to(brood.hen), brood.hen, [2; brood_size])
  var game = Game(
    dawn_of(6, minds: minds, is_weary: is_weary, teapot: hen, brood: brood, good_nights: nights)
  )
  game.play(:dress(:boot, Look(:red, :tall, :strut)))
  expect game.changes_made() == 1
  game.play(:stay_in)
  fifth = Game(dawn_of(5, minds: minds, is_weary: is_weary, teapot: hen, brood: brood))
  expect game.kitchen.floor == fifth.kitchen.floor and game.dawn.good_nights == nights
  expect game.changes_made() == 0 and game.is_wardrobe_open()
}

test "the spare day ends in an evening with the door shut, and day 6 keeps its outfits" {
  var game = Game(sixth_dawn())
  red_boot = Look(:red, :tall, :strut)
  for move in [Move.stay_in, :dress(:boot, red_boot), :wake, :open_door] { game.play(move) }
  pass_time(edit game, 119s)
  expect game.phase == :daytime
  pass_time(edit game, 1s)
  expect game.phase == :evening and not game.kitchen.floor.room.is_door_open
  game.play(:sleep)
  expect game.is_last_day() and game.kitchen.look_of(:thing(:boot)) == red_boot
}

test "a walk that teaches on day 5 teaches nothing on the spare day, whose night is still good" {
  (minds, hen) = (all_attached_to(gentle_disguises[1]), gentle_disguises[2])
  var fifth = Game(dawn_of(5, minds: minds, teapot: hen))
  var spare = Game(dawn_of(6, minds: minds, teapot: hen, good_nights: [2; brood_size]))
  spare.play(:stay_in)
  do_chores(edit fifth)
  do_chores(edit spare)
  spare.play(:sleep)
  expect fifth.kitchen.minds.all(mind => mind.percent(hen) == 100)
  expect spare.kitchen.minds.all(mind => mind.percent(hen) == 66 and not mind.is_learning())
  expect spare.dawn.good_nights == [3; brood_size] and spare.dawn.snug_nights == 4
}

// Makes every chick just full and just warm, apart from these.
pub fn feed_and_warm(edit game: Game, hungry: [ChickId] = [], cold: [ChickId] = []) {
  for id in chick_ids {
    game.kitchen.floor.chicks[id].belly = if hungry.has(id) { 2999 } else { 3000 }
    game.kitchen.floor.chicks[id].warmth = if cold.has(id) { 17_999 } else { 18_000 }
  }
}

// All six go to bed fed on the spare day, and all but Bean are warm.
pub fn beans_cold_spare_evening() -> Game {
  var game = Game(sixth_dawn())
  for move in [Move.stay_in, :wake] { game.play(move) }
  feed_and_warm(edit game, cold: [1])
  game.play(:tuck_in)
  game
}

type Choice = stay_in | bedtime(is_warm: Bool) | sleep | try_again
type Choices = List<Choice> where it.size <= 30

test "whatever is chosen from day 5 on, there's one spare day at most, and no night counts twice" (
  choices: Choices,
) {
  var game = Game(dawn_of(5, good_nights: [1, 2, 0, 0, 0, 0]))
  var nights = 4, pips_nights = 1, spare_days = 0, is_good_tonight = false
  for choice in choices {
    phase = game.phase
    match choice {
      :stay_in => {
        game.play(:stay_in)
        if phase == :morning and nights == 5 { spare_days = 1 }
      }
      :bedtime(is_warm) => if phase != :evening {
        put_pip_to_bed(edit game, is_warm)
        expect (game.phase == :evening) == (nights < 5 + spare_days)
        is_good_tonight = is_warm
      }
      :sleep => {
        game.play(:sleep)
        if phase == :evening {
          nights += 1
          if is_good_tonight { pips_nights += 1 }
        }
      }
      :try_again => game = Game(game.dawn)
    }

    expect game.is_last_day() == (nights == 5 + spare_days)
    expect game.dawn.nights() == nights and game.dawn.good_nights == [pips_nights, 2, 0, 0, 0, 0]
  }
}

test "each prop keeps its outfit, night after night" {
  prop = each(Kind.teapot, Kind.jug, Kind.loaf, Kind.boot)
  outfit = Look { ..prop.own_look, color: :white, shape: :feathered }
  var game = Game(dawn_of(2))
  game.play(:dress(prop, outfit))
  for day in 3..=6 {
    for move in [Move.wake, :tuck_in, :sleep] { game.play(move) }
    expect game.dawn.day == day and game.changes_made() == 0
    for thing in game.kitchen.floor.things {
      expect thing.look == if thing.kind == prop { outfit } else { thing.kind.own_look }
    }
  }
}

test "a morning has two changes among all the props, and one that's put back is free" {
  var game = Game(dawn_of(2))
  expect not game.can_dress(:teapot, Kind.hen.own_look)
  expect not game.can_dress(:cat, Look(:red, :long, :glide))
  game.play(:dress(:teapot, Look(:brown, :round, :glide)))
  game.play(:dress(:jug, Look(:blue, :round, :wobble)))
  game.play(:dress(:boot, Look(:red, :tall, :strut)))
  expect game.changes_made() == 2 and game.kitchen.look_of(:thing(:boot)) == Kind.boot.own_look
  expect game.can_dress(:teapot, Look(:white, :round, :glide))
  game.play(:dress(:jug, Kind.jug.own_look))
  expect game.changes_made() == 1 and game.can_dress(:boot, Look(:red, :tall, :strut))
}

test "moves that don't fit the first morning do nothing" {
  var game = Game(Dawn.first(:teapots_own))
  game.play(
    each(
      :sleep,
      :stay_in,
      :open_door,
      :tuck_in,
      :pass(50),
      :send(:teapot, Vector(0.0, 0.0)),
      :dress(:teapot, gentle_disguises[0]),
    )
  )
  expect game == Game(Dawn.first(:teapots_own))
}

test "moves that don't fit the evening or the ending do nothing" {
  var evening = Game(dawn_of(3)), ended = at_the_open_door([100; brood_size])
  for move in [Move.wake, :tuck_in] { evening.play(move) }
  pass_time(edit ended, 15s)
  (game, move) = each(
    (evening, Move.wake),
    (evening, Move.pass(50)),
    (evening, Move.open_door),
    (ended, Move.wake),
    (ended, Move.open_door),
    (ended, Move.tuck_in),
    (ended, Move.sleep),
  )
  var after = copy game
  after.play(move)
  expect after == game
}

type Coordinate = Int where -100 <= it <= 1200

// Gives an order each half second, with a brood that has never met the hen.
fn after_orders(
  brood: Brood,
  day: days.DayNumber,
  orders: [(Kind, Coordinate, Coordinate)],
) -> Game {
  var game = Game(dawn_of(day, brood: brood))
  game.play(:wake)
  for index, (kind, x, y) in orders {
    game.play(:send(kind, Vector(F64(x), F64(y))))
    pass_time(edit game, 500ms)
    is_last_dusk = day == 6 and 500ms * (index + 1) >= 2m
    scene = game.kitchen.floor.scene()
    expect scene.room.is_door_open == is_last_dusk
    for figure in scene.figures {
      expect not is_outdoors(figure.position) or (is_last_dusk and figure.who == :thing(:hen))
      expect not scene.room.furniture.any(item => item.footprint.holds(figure.position))
    }
  }

  game
}

test "wherever props are sent, all keep out of the furniture, and only the hen leaves, at the last dusk" (
  brood: Brood,
  day: days.DayNumber,
  orders: List<(Kind, Coordinate, Coordinate)>,
) {
  _ = after_orders(brood, day, orders)
}

test "the hen goes out at the last dusk, and a prop that's sent after her stays in" {
  order: (Kind, Coordinate, Coordinate) = (:teapot, 1200, 400)
  game = after_orders(:teapots_own, 6, List.filled(249, order))
  expect game.kitchen.thing(:hen) is some(hen) and is_outdoors(hen.body.position)
}

type Turn =
  | restyle(Kind, Color?, Shape?, Motion?)
  | point(Kind, Coordinate, Coordinate)
  | linger
  | other(Move)

type Turns = List<Turn> where it.size <= 60

test "whatever is played, the wardrobe keeps its limit, and everyone stays where sight is proved" (
  brood: Brood,
  day: days.DayNumber,
  turns: Turns,
) {
  var game = Game(dawn_of(day, minds: all_attached_to(brood.hen), brood: brood))
  for edit chick in game.kitchen.floor.chicks { chick.body.position.x += 680.0 }
  for turn in turns {
    before = copy game
    match turn {
      :restyle(kind, color, shape, motion) => {
        worn = game.kitchen.look_of(:thing(kind))
        game.play(
          :dress(kind, Look(color else worn.color, shape else worn.shape, motion else worn.motion))
        )
      }
      :point(kind, x, y) => game.play(:send(kind, Vector(F64(x), F64(y))))
      :linger => pass_time(edit game, 3s)
      :other(move) => game.play(move)
    }

    var changes = 0
    for thing in game.kitchen.floor.things {
      may_change = thing.kind.is_prop and before.phase == :morning and before.dawn.day >= 2
      expect may_change or thing.look == before.kitchen.look_of(:thing(thing.kind))
      changes += thing.look.differences(game.dawn.look_of(thing.kind))
    }

    expect changes <= 2
    for figure in game.kitchen.floor.scene().figures {
      expect 0.0 <= figure.position.x <= 4000.0 and 0.0 <= figure.position.y <= 4000.0
    }
  }
}
