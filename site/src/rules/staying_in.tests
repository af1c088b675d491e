// The spare day: when it can be taken, and what it does and doesn't change.
import ./broods { any_brood }
import ./cast { brood_size }
import ./dawn { all_attached_to, dawn_of, sixth_dawn }
import ./farmer { do_chores, gentle_disguises, pass_time }
import ./game { Game, Move, put_pip_to_bed }
import ./looks { Look }

fn may_stay_in(good_nights: [Int; brood_size]) -> Bool {
  Game(sixth_dawn(good_nights: good_nights)).can_stay_in()
}

test may_stay_in {
  [2, 2, 3, 3, 4, 5] => true
  [0, 0, 0, 0, 0, 2] => true
  [0, 1, 3, 3, 4, 5] => false
  [3, 3, 3, 3, 3, 3] => false
}

test "staying in does nothing before day 6, once that day has begun, or a second time" {
  var begun = Game(sixth_dawn())
  begun.play(:wake)
  game = each(
    Game(dawn_of(5, good_nights: [2; brood_size])),
    begun,
    Game(sixth_dawn(spare_day: :today)),
    Game(sixth_dawn(spare_day: :used)),
  )
  var after = copy game
  after.play(:stay_in)
  expect after == game
}

test "the spare morning has day 5's kitchen, and day 6's outfits and weary chicks as at dawn" {
  (brood, is_weary) = (any_brood(), each(false, true))
  (minds, hen, nights) = (all_attached_to(brood.hen), brood.hen, [2; brood_size])
  var game = Game(
    dawn_of(6, minds: minds, is_weary: is_weary, teapot: hen, brood: brood, good_nights: nights)
  )
  game.play(:dress(:boot, Look(:red, :tall, :strut)))
  expect game.changes_made() == 1
  game.play(:stay_in)
  fifth = Game(dawn_of(5, minds: minds, is_weary: is_weary, teapot: hen, brood: brood))
  expect game.kitchen.floor == fifth.kitchen.floor and game.dawn.good_nights == nights
  expect game.changes_made() == 0 and game.is_wardrobe_open()
}

test "the spare day ends in an evening with the door shut, and day 6 keeps its outfits" {
  var game = Game(sixth_dawn())
  red_boot = Look(:red, :tall, :strut)
  for move in [Move.stay_in, :dress(:boot, red_boot), :wake, :open_door] { game.play(move) }
  pass_time(edit game, 119s)
  expect game.phase == :daytime
  pass_time(edit game, 1s)
  expect game.phase == :evening and not game.kitchen.floor.room.is_door_open
  game.play(:sleep)
  expect game.is_last_day() and game.kitchen.look_of(:thing(:boot)) == red_boot
}

test "a walk that teaches on day 5 teaches nothing on the spare day, whose night is still good" {
  (minds, hen) = (all_attached_to(gentle_disguises[1]), gentle_disguises[2])
  var fifth = Game(dawn_of(5, minds: minds, teapot: hen))
  var spare = Game(dawn_of(6, minds: minds, teapot: hen, good_nights: [2; brood_size]))
  spare.play(:stay_in)
  do_chores(edit fifth)
  do_chores(edit spare)
  spare.play(:sleep)
  expect fifth.kitchen.minds.all(mind => mind.percent(hen) == 100)
  expect spare.kitchen.minds.all(mind => mind.percent(hen) == 66 and not mind.is_learning())
  expect spare.dawn.good_nights == [3; brood_size] and spare.dawn.snug_nights == 4
}

type Choice = stay_in | bedtime(is_warm: Bool) | sleep | try_again
type Choices = List<Choice> where it.size <= 30

test "whatever is chosen from day 5 on, there's one spare day at most, and no night counts twice" (
  choices: Choices,
) {
  var game = Game(dawn_of(5, good_nights: [1, 2, 0, 0, 0, 0]))
  var nights = 4, pips_nights = 1, spare_days = 0, is_good_tonight = false
  for choice in choices {
    phase = game.phase
    match choice {
      :stay_in => {
        game.play(:stay_in)
        if phase == :morning and nights == 5 { spare_days = 1 }
      }
      :bedtime(is_warm) => if phase != :evening {
        put_pip_to_bed(edit game, is_warm)
        expect (game.phase == :evening) == (nights < 5 + spare_days)
        is_good_tonight = is_warm
      }
      :sleep => {
        game.play(:sleep)
        if phase == :evening {
          nights += 1
          if is_good_tonight { pips_nights += 1 }
        }
      }
      :try_again => game = Game(game.dawn)
    }

    expect game.is_last_day() == (nights == 5 + spare_days)
    expect game.dawn.nights() == nights and game.dawn.good_nights == [pips_nights, 2, 0, 0, 0, 0]
  }
}
