import json
import ./advice { grain, rug }
import ./rules/broods { any_brood }
import ./rules/cast { brown_hen, plain }
import ./rules/dawn { Dawn, all_attached_to, dawn_of, sixth_dawn, spare_if_sixth }
import ./rules/days { DayNumber }
import ./rules/farmer { do_chores, gentle_disguises, pass_time, raised_until, starved_until }
import ./rules/game { feed_and_warm }
import ./rules/mind { Mind }
import ./rules/plights { plight_of, trouble_of }

test "names are listed as in a sentence" {
  expect names_of([]) == "Nobody" and names_of([2]) == "Dot"
  expect names_of([0, 1, 5]) == "Pip, Bean and Tuck" and names_of(chick_ids) == "All six"
}

test "the advice keeps up with a chick that falls for the cat" {
  var game = Game(Dawn.first(:teapots_own))
  game.play(:wake)
  expect advice(game).starts_with("Keep the teapot moving")
  pass_time(edit game, 26s)
  expect advice(game)
    == "Bean has gone after the cat. Once that's out of sight, fetch it with the loaf."
  pass_time(edit game, 20s)
  expect advice(game) == "Bean is lost. Fetch it with the loaf."
}

test "the advice owns up when a disguise has gone too far" {
  var game = raised_until(2, [])
  game.play(:dress(:teapot, gentle_disguises[1]))
  game.play(:wake)
  expect advice(game) == "Pip is lost. Nothing of yours looks enough like its mother today."
}

test "the bedtime report tells the hungry from the cold" {
  var game = Game(Dawn.first(:teapots_own))
  feed_and_warm(edit game)
  expect bedtime_report(game) == "All six fell asleep full and warm."
  feed_and_warm(edit game, hungry: [1], cold: [4])
  expect bedtime_report(game).starts_with("Bean went to bed hungry. Moss went to bed cold.")
}

test "the fitting report says who would be left out" {
  minds = chick_ids.map(id => Mind.attached_to(plain(if id < 4 { :cat } else { :mouse })))
  expect fitting_report(Game(dawn_of(1, minds: minds)), :jug)
    == "Moss and Tuck will trust the jug like this, but Pip, Bean, Dot and Fig won't."
}

test "the last evening of learning names the chicks that aren't ready" {
  expect outlook(raised_until(5, gentle_disguises)).starts_with("Every one")
  var minds = all_attached_to(brown_hen)
  minds[3] = Mind.attached_to(plain(:goose))
  dawn = dawn_of(5, minds: minds)
  expect outlook(Game(dawn)).ends_with("for good. Fig won't go outdoors with the hen.")
  expect outlook(Game(Dawn.first(:teapots_own))).starts_with("There are 4 more days")
}

test "the epilogue says who went and who stayed" {
  expect epilogue(Kitchen(dawn_of(6)), [1, 2, 3, 5])
    .starts_with("Bean, Dot, Fig and Tuck followed the hen into the sun. Pip and Moss stayed")
}

test "the fitting report asks for a change only while the chicks can still learn one" {
  expect fitting_report(raised_until(5, []), :teapot).contains("Change one thing")
  expect fitting_report(raised_until(6, []), :teapot) == "All six will trust the teapot like this."
}

// A save that was written by hand can hold pictures that no play would give.
test "a day can be played and told, whatever pictures its save holds" (
  brood: Brood,
  day: DayNumber,
  minds: [Mind; brood_size],
) {
  odd_minds = minds.map(mind => {
    json.encode(mind).replace(`"days_left":` + "{mind.days_left}", `"days_left":` + "{6 - day}")
  })

  usual = dawn_of(day, brood: brood)
  save = json.encode(usual).replace(json.encode(usual.minds), "[{odd_minds.join(",")}]")
  var game = Game(json.decode<Dawn>(save))
  expect chick_ids.all(chick => game.kitchen.minds[chick].picture == minds[chick].picture)
  game.play(:wake)
  for _ in 0..3 {
    pass_time(edit game, 2s)
    expect not advice(game).is_empty() and not outlook(game).is_empty()
    for chick in chick_ids {
      expect not leader_words(game.kitchen, chick).is_empty()
      expect not parent_words(game.kitchen.minds[chick]).is_empty()
    }
  }
}

test "the second morning describes this brood's hen, and no other morning does" {
  (brood, words) = each(
    (Brood.teapots_own, "The hen is brown and feathered, and she struts."),
    (Brood.odd_couple, "The hen is red and feathered, and she wobbles."),
    (Brood.three_pairs, "The hen is blue and feathered, and she struts."),
    (Brood.strays, "The hen is white and feathered, and she hops."),
  )
  for today in 1..=6 {
    story = morning_story(Game(dawn_of(today, brood: brood)))
    expect story.starts_with(words) == (today == 2) and story.contains("The hen is") == (today == 2)
  }
}

test "a brood's opening story and its happy ending name each of its first mothers" {
  brood = any_brood()
  game = Game(Dawn.first(brood))
  for kind in Kind.all.filter(kind => kind != :hen) {
    is_a_mother = brood.first_mothers().has(kind)
    expect morning_story(game).contains(kind.label) == is_a_mother
    expect epilogue(game.kitchen, chick_ids).contains(kind.label) == is_a_mother
  }
}

test "the fitting report and the outlook go by this brood's hen" {
  (brood, other) = (any_brood(), any_brood())
  game = Game(dawn_of(5, minds: all_attached_to(other.hen), teapot: other.hen, brood: brood))
  expect fitting_report(game, :teapot).starts_with("No teapot could") == (other == brood)
  expect outlook(game).starts_with("Every one") == (other == brood)
}

test "the advice for the strays begins with the loaf, and knows whom Dot has gone after" {
  game = Game(Dawn.first(:strays))
  expect advice(game).starts_with("Keep the loaf moving")
  expect plight_of(game.kitchen, 2) == :astray
  expect trouble_words(trouble_of(game.kitchen, 2, :astray))
    == "Dot has gone after Bean. Fetch it with the teapot."
}

test "a brood that's never fed is warned on the fourth evening, and told on the last morning" {
  expect weakness_warning(starved_until(3)) is none
  expect weakness_warning(starved_until(4))
    == some("All six can no longer reach the 3 good nights that it takes to go outdoors.")

  var game = starved_until(5)
  game.play(:sleep)
  expect morning_story(game)
    == "Their minds are made up for good, and none of them can go out. All six are too weak."
  game.play(:wake)
  expect advice(game) == "None of them can go out. All six are too weak."
}

// Pip and Bean can go out. Dot is too weak, Fig and Moss aren't fond enough, and Tuck is neither.
pub fn mixed_brood() -> Dawn {
  (blue, brown) = (Brood.three_pairs.hen, brown_hen)
  minds = [blue, blue, blue, brown, brown, brown].map(mother => Mind.attached_to(mother))
  dawn_of(6, minds: minds, teapot: blue, brood: :three_pairs, good_nights: [3, 5, 2, 3, 5, 0])
}

const mixed_reasons = "Dot is too weak. Fig and Moss are not fond enough of the hen. "
  + "Tuck is too weak, and not fond enough of the hen."

test "the last morning names those that can't go out, and why" {
  expect morning_story(Game(mixed_brood()))
    .ends_with("when they're hers. Not all of them can go out. {mixed_reasons}")
  expect morning_story(Game(dawn_of(6, minds: all_attached_to(brown_hen))))
    .ends_with("when they're hers.")
}

test "the ending says why each chick stayed in" {
  kitchen = Kitchen(mixed_brood())
  expect epilogue(kitchen, [0, 1]).ends_with("crockery. {mixed_reasons}")
  expect epilogue(kitchen, [1])
    .ends_with("crockery. {mixed_reasons} Pip could have gone, but didn't keep up with the hen.")
  expect epilogue(Kitchen(dawn_of(6, minds: all_attached_to(brown_hen))), [])
    .ends_with("crockery. All six could have gone, but didn't keep up with the hen.")
}

// The teapot is dressed as the hen, and the chicks trust it, but don't know it by heart.
fn spare_day_for(minds: List<Mind>) -> Game {
  Game(dawn_of(6, minds: minds, teapot: gentle_disguises[2], spare_day: :today))
}

test "the spare day has a story of its own, and asks only for food and warmth" {
  var game = spare_day_for(all_attached_to(gentle_disguises[1]))
  expect morning_story(game).starts_with("The yard can wait until tomorrow.")
  expect fitting_report(game, :teapot) == "All six will trust the teapot like this."
  expect chores(game).map(chore => chore.label) == ["Fed", "Warm"]
  expect advice(game) == grain
  do_chores(edit game)
  expect chores(game).map(chore => chore.done) == [6, 6]
  expect advice(game) == "Full and warm. Time for bed."
}

test "the spare day's advice sends the fed to the rug, and the player after a stray" {
  var game = Game(sixth_dawn(spare_day: :today))
  feed_and_warm(edit game, cold: chick_ids)
  expect advice(game) == rug
  expect advice(spare_day_for(all_attached_to(plain(:wool))))
    == "Pip has gone after Bean. Nothing of yours looks enough like its mother today."
}

test "the spare day holds out no hope for a chick that never found a mother" {
  var minds = all_attached_to(gentle_disguises[2])
  minds[5] = Mind()
  var game = spare_day_for(minds)
  expect advice(game) == grain
  feed_and_warm(edit game, hungry: [5], cold: [5])
  expect advice(game) == "Tuck never found a mother, and can't be led. Time for bed."
}

test "the spare evening doesn't talk of learning to come, as the fourth does" {
  minds = all_attached_to(gentle_disguises[1])
  (fourth, spare) = (Game(dawn_of(4, minds: minds)), spare_day_for(minds))
  expect bedtime_report(fourth)
    .ends_with("a weary chick walks and learns more slowly the next day.")
  expect bedtime_report(spare).ends_with("a weary chick walks more slowly the next day.")
  expect outlook(spare) == "Their learning is over. All six won't go outdoors with the hen."
}

test "an evening says that the weary will learn more slowly just if they can learn next morning" {
  day = each(2..=6)
  var game = Game(dawn_of(day, spare_day: spare_if_sixth(day)))
  game.play(:wake)
  game.play(:tuck_in)
  report = bedtime_report(game)
  game.play(:sleep)
  expect report.contains("learn") == game.kitchen.minds[0].is_learning()
}
