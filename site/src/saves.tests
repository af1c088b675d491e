import json
import test_tabs { BrowserTab, css, wait }
import ./player {
  choose, click_floor, end_the_day_early, is_teapot_at, open_game, resume_at, resume_game,
}
import ./rules/cast { plain }
import ./rules/dawn { all_attached_to, dawn_of, old_save }
import ./rules/mind { Mind }

with test_tabs

test "the fifth night ends their learning, and a reload doesn't bring it back" {
  tab = resume_game(5, plain(:teapot))
  expect tab.is_visible("The last day of learning")
  tab.click("Begin the day")
  end_the_day_early(tab)
  tab.click("On to morning")
  tab.reload()
  expect tab.is_visible("Day 6 of 6") and tab.is_visible("Their learning is over")
}

test "trying a day again puts everything back as it was at dawn" {
  tab = resume_game(2, plain(:teapot))
  at_dawn = tab.screen()
  tab.click("Begin the day")
  click_floor(tab, 600, 550)
  wait(3s)
  end_the_day_early(tab)
  tab.click("Try this day again")
  wait(500ms)
  expect tab.screen() == at_dawn and is_teapot_at(tab, 265, 425)
}

test "starting over asks first, and then forgets the saved brood" {
  tab = resume_game(3, plain(:teapot))
  tab.click("Start over")
  tab.click("Cancel")
  expect tab.is_visible("3 days of learning left")
  tab.click("Start over")
  choose(tab, 1)
  tab.reload()
  expect tab.is_visible("5 days of learning left")
}

test "a save that can't be read gives a new game" {
  tab = open_game()
  tab.store(:local, "dawn", `{"day":3,"minds":[],"weary":[]}`)
  tab.reload()
  expect tab.is_visible("Day 1 of 6")
}

test "a save for the last day that has learning left gives a new game" {
  tab = open_game()
  forged = json.encode(Dawn.first(:teapots_own)).replace(`"day":1`, `"day":6`)
  expect forged.contains(`"day":6`)
  tab.store(:local, "dawn", forged)
  tab.reload()
  expect tab.is_visible("Day 1 of 6") and tab.is_visible("5 days of learning left")
}

test "a tab that was left behind can't bring back learning that ended in another" {
  set_time_limit(120s)
  ahead = resume_game(4, plain(:teapot))
  behind = open_game()
  behind.click("Begin the day")
  end_the_day_early(behind)
  for _ in 4..=5 {
    ahead.click("Begin the day")
    end_the_day_early(ahead)
    ahead.click("On to morning")
  }

  wait(500ms)
  if behind.is_visible("On to morning") { behind.click("On to morning") }
  ahead.reload()
  for tab in [ahead, behind] {
    expect tab.is_visible("Day 6 of 6") and tab.is_visible("Their learning is over")
  }
}

test "a tab that hasn't yet heard that learning ended can't save over that" {
  tab = resume_game(4, plain(:teapot))
  tab.click("Begin the day")
  end_the_day_early(tab)
  tab.store(:local, "dawn", json.encode(dawn_of(6)), is_heard: false)
  tab.click("On to morning")
  tab.reload()
  expect tab.is_visible("Day 6 of 6") and tab.is_visible("Their learning is over")
}

test "a night never replaces what another tab saved first, whichever day that is" {
  day = each(1, 4, 5)
  tab = resume_game(3, plain(:teapot))
  tab.click("Begin the day")
  end_the_day_early(tab)
  theirs = json.encode(dawn_of(day))
  tab.store(:local, "dawn", theirs, is_heard: false)
  tab.click("On to morning")
  expect tab.stored(:local, "dawn") == some(theirs) and tab.is_visible("Day {day} of 6")
}

test "the days go on when they can't be saved, and the page says so" {
  tab = resume_game(4, plain(:teapot))
  tab.set_storage_full(true)
  for _ in 4..=5 {
    tab.click("Begin the day")
    end_the_day_early(tab)
    tab.click("On to morning")
  }

  expect tab.is_visible("Day 6 of 6") and tab.screen().contains("couldn't be saved")
  for step in ["Begin the day", "Pause", "Try this day again"] { tab.click(step) }
  expect tab.is_visible("Day 6 of 6")
}

test "new eggs in one tab are new eggs in all" {
  (one, other) = (resume_game(3, plain(:teapot)), open_game())
  one.click("Start over")
  choose(one, 2)
  wait(500ms)
  expect other.is_visible("Day 1 of 6") and other.is_visible("The Odd Couple")
}

fn feed_pip(tab: BrowserTab, then_warm: Bool) {
  tab.click("Begin the day")
  click_floor(tab, 470, 560)
  wait(6s)
  if then_warm {
    click_floor(tab, 480, 400)
    wait(1.5s)
    click_floor(tab, 500, 260)
    wait(3.5s)
  }

  end_the_day_early(tab)
}

test "a day that's tried again counts for one good night at most, even after a reload" {
  set_time_limit(120s)
  (is_warm, nights) = each((true, 2), (false, 1))
  var minds = all_attached_to(plain(:boot))
  minds[0] = Mind.attached_to(plain(:teapot))
  tab = resume_at(dawn_of(3, minds: minds, good_nights: [1, 0, 0, 0, 0, 0]))
  feed_pip(tab, true)
  expect tab.attribute(css(".brood li:first-child button"), "data-tip") == some("Fed, Warm")
  tab.click("Try this day again")
  feed_pip(tab, is_warm)
  expect tab.count(css("[data-tip=Fed]")) == 1
  tab.click("On to morning")
  for _ in 0..2 {
    expect tab.is_visible("Day 4 of 6")
    expect tab.texts(css(".strength"))[0] == "{nights} of 3 good nights"
    expect tab.count(css(".brood li:first-child [data-tip=Weary]")) == if is_warm { 0 } else { 1 }
    tab.reload()
  }
}

test "a save from before the four broods opens as the first, with its nights counted as good" {
  tab = open_game()
  tab.store(:local, "dawn", old_save())
  tab.reload()
  expect tab.is_visible("The Teapot's Own") and tab.is_visible("Day 4 of 6")
  expect tab.texts(css(".strength")) == List.filled(6, "3 of 3 good nights")
  expect tab.texts(css(".leader")) == List.filled(6, "Follows the teapot (91% match)")
  expect tab.count(css("[data-tip=Weary]")) == 2

  // The next night is saved in the new form, and isn't taken for a good one.
  tab.click("Begin the day")
  end_the_day_early(tab)
  tab.click("On to morning")
  tab.reload()
  expect tab.is_visible("Day 5 of 6")
  expect tab.texts(css(".strength")) == List.filled(6, "3 of 3 good nights")
}

test "a save with more good nights than nights gives a new game" {
  tab = open_game()
  tab.store(:local, "dawn", json.encode(dawn_of(3)).replace("[2,2,2,2,2,2]", "[2,2,2,2,2,3]"))
  tab.reload()
  expect tab.is_visible("Day 1 of 6")
}

fn hatch(tab: BrowserTab, number: Int) {
  tab.click("Start over")
  choose(tab, number)
  wait(500ms)
}

test "new eggs reach a tab that's on day 1 of the same brood, and put the first prop in its hand" {
  set_time_limit(120s)
  (one, other) = (open_game(), open_game())
  hatch(one, 3)
  one.click("Begin the day")
  end_the_day_early(one)
  hatch(other, 3)
  expect one.is_visible("Drag the teapot to begin.") and not one.is_visible("On to morning")

  one.click("Begin the day")
  other.reload()
  open_game().close()
  expect one.is_visible("Tuck them in")

  hatch(other, 4)
  expect one.is_visible("The Strays") and one.is_visible("Drag the loaf to begin.")
  one.press("right")
  expect one.texts(css(".segmented [aria-pressed=true]")) == ["loaf"]
}

// These go through a day of The Three Pairs, who have all hatched and can be put to bed at once.
const idle_day: List<Text> = [
  "Begin the day", "jug", "Pause", "Tuck them in", "End the day", "On to morning",
]

test "new eggs leave every tab showing the same, wherever it had got to" {
  set_time_limit(240s)
  (number, steps) = (each(3, 4), each(0..=idle_day.size))
  (one, other) = (open_game(), open_game())
  hatch(one, 3)
  one.click(css(".brood li:first-child button"))
  for step in idle_day[..steps] { one.click(step) }
  hatch(other, number)
  expect one.screen() == other.screen()
}

test "a tab that missed new eggs never saves over them, however alike the two games are" {
  set_time_limit(240s)
  nights = each(0, 1)
  (deaf, other) = (open_game(), open_game(browser: "elsewhere"))
  hatch(deaf, 3)
  other.store(:local, "dawn", deaf.stored(:local, "dawn"))
  hatch(other, 3)
  for tab in [deaf, other] {
    for _ in 0..nights {
      for step in idle_day { tab.click(step) }
    }
  }

  deaf.click("Begin the day")
  end_the_day_early(deaf)
  theirs = other.stored(:local, "dawn")
  deaf.store(:local, "dawn", theirs, is_heard: false)
  deaf.click("On to morning")
  expect deaf.stored(:local, "dawn") == theirs and deaf.is_visible("Day {nights + 1} of 6")
}

test "new eggs differ from the latest that were saved, even in a tab that missed those" {
  tab = open_game()
  theirs = json.encode(Dawn.first(:teapots_own).new_eggs(:three_pairs))
  tab.store(:local, "dawn", theirs, is_heard: false)
  hatch(tab, 3)
  expect tab.is_visible("The Three Pairs") and tab.stored(:local, "dawn") != some(theirs)
}

test "a tab that missed new eggs goes to them when it tries its day again" {
  tab = resume_game(3, plain(:teapot))
  tab.click("Begin the day")
  end_the_day_early(tab)
  tab.store(:local, "dawn", json.encode(dawn_of(3).new_eggs(:strays)), is_heard: false)
  tab.click("Try this day again")
  expect tab.is_visible("Drag the loaf to begin.")
}
