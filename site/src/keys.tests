import test_tabs { css, wait }
import ./player { click_floor, end_the_day_early, is_teapot_at, open_game, resume_game }
import ./rules/cast { plain }

with test_tabs

test "a number picks up a prop" {
  tab = open_game()
  tab.click("Begin the day")
  tab.press("3")
  expect tab.texts(css(".segmented [aria-pressed=true]")) == ["loaf"]
}

test "the day waits for a pause or for the help, and then goes on" {
  (key, way_back) = each(("p", "Go on"), ("?", "Back to the kitchen"))
  tab = open_game()
  tab.click("Begin the day")
  wait(1.5s)
  tab.press(key)
  wait(3s)
  tab.click(way_back)
  expect tab.is_visible("119 s to dusk")
  wait(1.5s)
  expect tab.is_visible("117 s to dusk")
}

test "an arrow that's let go under the help doesn't stay held" {
  tab = open_game()
  tab.key_down("right")
  tab.click("How to play")
  tab.key_up("right")
  tab.press("escape")
  wait(2s)
  expect is_teapot_at(tab, 265, 425)
}

test "a paused day can be tried again, and the new one isn't paused" {
  tab = open_game()
  expect tab.is_disabled("Pause")
  tab.press("p")
  click_floor(tab, 600, 550)
  wait(1s)
  tab.click("Pause")
  tab.click("Try this day again")
  tab.click("Begin the day")
  wait(1.5s)
  expect tab.is_visible("119 s to dusk") and is_teapot_at(tab, 265, 425)
}

test "a pause doesn't outlast a day that's ended during it" {
  tab = resume_game(2, plain(:teapot))
  tab.click("Begin the day")
  tab.press("p")
  expect tab.is_visible("Paused")
  end_the_day_early(tab)
  expect not tab.is_visible("Paused")
}

test "the keyboard can find out a color's name, and what a chick needs" {
  (target, tip) = each(
    (css("[aria-label=brown]"), "brown"),
    (css(".brood li:first-child button"), "Hungry, Cold"),
  )
  tab = resume_game(2, plain(:teapot))
  tab.press_in(target, "tab")
  tab.press("shift+tab")
  wait(500ms)
  expect tab.is_focused(target) and tab.texts(css("[role=tooltip]")) == [tip]
}

test "no screen has a tooltip that the focus can't get to" {
  tab = resume_game(2, plain(:teapot))
  for step in ["Begin the day", "Tuck them in", "End the day", "On to morning", "How to play"] {
    tab.click(step)
    expect tab.count(css("[data-tip]")) > 0
    expect tab.count(css("[data-tip]:not(button, button[data-tip] *)")) == 0
  }
}

test "the keys can outrun the chicks, as the pointer can" {
  tab = open_game()
  tab.click("Begin the day")
  wait(500ms)
  tab.key_down("shift")
  tab.key_down("right")
  wait(2s)
  tab.key_up("right")
  wait(500ms)
  expect is_teapot_at(tab, 645, 425)
}

test "a prop hurries for just as long as Shift is held, whichever key goes down first" {
  (hurries_first, hurries_next, x) =
    each((true, false, 590), (false, true, 590), (false, false, 535))
  tab = open_game()
  tab.click("Begin the day")
  wait(500ms)
  if hurries_first { tab.key_down("shift") }
  tab.key_down("right")
  wait(1s)
  if hurries_first { tab.key_up("shift") }
  if hurries_next { tab.key_down("shift") }
  wait(1s)
  tab.key_up("right")
  wait(500ms)
  expect is_teapot_at(tab, x, 425)
}

test "an arrow begins the first day, but not with Alt or Command, and nor does a right click" {
  tab = open_game()
  tab.press("alt+right")
  tab.press("meta+right")
  tab.right_click(css("#kitchen"))
  wait(1s)
  expect tab.is_visible("Begin the day") and is_teapot_at(tab, 265, 425)
  tab.press("right")
  expect tab.is_visible("Tuck them in") and not tab.is_visible("Begin the day")
}
