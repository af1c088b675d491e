import test_tabs { css }
import ./player { end_the_day_early, resume_game }
import ./rules/cast { plain }

with test_tabs

test "the prop in hand and the watched chick outlast a night, but not a reload" {
  (held_prop, pressed_card) =
    (css(".segmented [aria-pressed=true]"), css(".chick[aria-pressed=true] b"))
  tab = resume_game(2, plain(:teapot))
  tab.click("jug")
  tab.click(css(".brood li:nth-child(3) button"))
  tab.click("Begin the day")
  end_the_day_early(tab)
  tab.click("On to morning")
  expect tab.is_visible("Day 3 of 6")
  expect tab.texts(held_prop) == ["jug"] and tab.texts(pressed_card) == ["Dot"]
  tab.reload()
  expect tab.is_visible("Day 3 of 6")
  expect tab.texts(held_prop) == ["teapot"] and tab.texts(pressed_card) == []
}
