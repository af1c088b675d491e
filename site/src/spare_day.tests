// The spare day as it's played on the page, from the offer to the ending.
import json
import test_tabs { BrowserTab, becomes_true, css, wait }
import ./narration { weakness_warning }
import ./player {
  end_the_day_early, hand_over_to_the_hen, lead_to_the_hen, open_game, open_the_door,
  play_to_the_ending, resume_at,
}
import ./rules/dawn { save_without_a_spare_day, sixth_dawn }
import ./rules/game { beans_cold_spare_evening }

with test_tabs

const stay_in = "Stay in one more day"

fn good_nights(tab: BrowserTab) -> List<Int> {
  tab.texts(css(".strength")).map(words => words.cut(' ').0.to_int() else panic("no number"))
}

fn put_to_bed_fed_and_warm(tab: BrowserTab) {
  hand_over_to_the_hen(tab)
  expect becomes_true(100s, () => tab.texts(css(".chores b")) == ["6 of 6", "6 of 6"])
  tab.click("Tuck them in")
}

test "the offer names the chicks with exactly two good nights, and isn't made without one" {
  (nights, words): ([Int; 6], List<Text>) = each(
    ([2, 2, 3, 3, 4, 5], ["Pip and Bean are one good night short."]),
    ([0, 1, 3, 3, 4, 2], ["Tuck is one good night short."]),
    ([0, 1, 3, 3, 4, 5], []),
    ([3, 3, 3, 3, 3, 3], []),
  )
  tab = resume_at(sixth_dawn(good_nights: nights))
  expect tab.texts(css(".caution")) == words and tab.is_visible(stay_in) == not words.is_empty()
}

test "staying in puts back the morning's changes, and leaves the weary weary and the door shut" {
  tab = resume_at(sixth_dawn(is_weary: true))
  for step in ["boot", "red"] { tab.click(step) }
  expect tab.is_visible("1 change left today")
  tab.click(stay_in)
  expect tab.is_visible("A spare day") and not tab.is_visible(stay_in)
  expect tab.attribute("green", "aria-pressed") == some("true")
  expect tab.is_visible("2 changes left today") and tab.count(css("[data-tip=Weary]")) == 6
  tab.click("Begin the day")
  expect tab.is_visible("Tuck them in") and not tab.is_visible("Open the door")
}

test "a good spare night lets all six go out, and the tally of nights is out of six" {
  set_time_limit(240s)
  tab = resume_at(sixth_dawn())
  tab.click(stay_in)
  put_to_bed_fed_and_warm(tab)
  tab.click("On to morning")
  for _ in 0..2 {
    expect tab.is_visible("Day 6 of 6") and good_nights(tab) == [3, 3, 4, 4, 5, 6]
    tab.reload()
  }

  play_to_the_ending(tab)
  expect tab.texts(css(".chores b")) == ["6 of 6", "4 of 6"]
  tab.click("Hatch another brood")
  expect tab.texts(css(".offer .best"))[0] == "Best: 6 of 6"
}

test "a chick that's cold on the spare night gets no other, and stays in" {
  set_time_limit(120s)
  var game = beans_cold_spare_evening()
  expect weakness_warning(game)
    == some("Bean can no longer reach the 3 good nights that it takes to go outdoors.")
  game.play(:sleep)
  expect game.dawn.weary == [false, true, false, false, false, false]

  tab = resume_at(game.dawn)
  expect tab.is_visible("Day 6 of 6") and not tab.is_visible(stay_in)
  expect good_nights(tab) == [3, 2, 4, 4, 5, 6]
  play_to_the_ending(tab)
  expect tab.texts(css(".chores b")) == ["5 of 6", "3 of 6"]
    and tab.has_text(css(".story"), "Bean is too weak.")
}

test "the spare night counts once, however often its day is reloaded or tried again" {
  set_time_limit(240s)
  tab = resume_at(sixth_dawn())
  tab.click(stay_in)
  tab.click("Begin the day")
  wait(2s)
  tab.reload()
  for step in ["Try this day again", "On to morning"] {
    expect tab.is_visible("A spare day") and good_nights(tab)[0] == 2
    put_to_bed_fed_and_warm(tab)
    tab.click(step)
  }

  expect tab.is_visible("Day 6 of 6") and good_nights(tab)[0] == 3
}

test "a tab that's playing day 6 moves to the spare morning when another stays in" {
  (one, other) = (resume_at(sixth_dawn()), open_game())
  other.click("Begin the day")
  one.click(stay_in)
  wait(500ms)
  expect other.is_visible("A spare day") and other.is_visible("Begin the day")
}

test "staying in never replaces a dawn that another tab saved first" {
  (theirs, heading) = each(
    (sixth_dawn(spare_day: :today), "A spare day"),
    (sixth_dawn(spare_day: :used), "Day 6 of 6"),
    (sixth_dawn(good_nights: [2; 6]), "Day 6 of 6"),
  )
  tab = resume_at(sixth_dawn())
  tab.store(:local, "dawn", json.encode(theirs), is_heard: false)
  tab.click(stay_in)
  expect tab.stored(:local, "dawn") == some(json.encode(theirs)) and tab.is_visible(heading)
}

test "a spare day that can't be saved is still played, and only once" {
  tab = resume_at(sixth_dawn())
  tab.set_storage_full(true)
  tab.click(stay_in)
  expect tab.is_visible("A spare day") and tab.screen().contains("couldn't be saved")
  tab.click("Begin the day")
  end_the_day_early(tab)
  tab.click("On to morning")
  expect tab.is_visible("Day 6 of 6") and not tab.is_visible(stay_in)
}

test "beginning day 6 passes up the offer, and trying the day again brings it back" {
  set_time_limit(120s)
  tab = resume_at(sixth_dawn())
  lead_to_the_hen(tab)
  expect not tab.is_visible(stay_in)
  wait(4s)
  open_the_door(tab)
  expect tab.texts(css(".chores b")) == ["4 of 6", "3 of 5"]
  tab.click("Try this day again")
  expect tab.is_visible(stay_in)
}

test "a save from before the spare day opens with the offer, but not with six good nights" {
  tab = open_game()
  tab.store(:local, "dawn", save_without_a_spare_day())
  tab.reload()
  expect tab.is_visible("Pip and Bean are one good night short.") and tab.is_visible(stay_in)
  tab.store(:local, "dawn", save_without_a_spare_day().replace("4,5]", "4,6]"))
  tab.reload()
  expect tab.is_visible("Day 1 of 6")
}

test "the help tells of the spare day" {
  tab = open_game()
  tab.click("How to play")
  expect tab.has_text(css(".rules"), "It can stay in for a spare day")
}
