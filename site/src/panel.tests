import test_tabs { css, wait }
import ./player { click_floor, open_game }

with test_tabs

test "the chores count Pip as it's fed and then warmed" {
  tab = open_game()
  click_floor(tab, 370, 545)
  expect tab.texts(css(".chores b")) == ["1 of 6", "0 of 6", "0 of 6"]
  expect tab.is_disabled("Tuck them in")
  wait(5s)
  expect tab.texts(css(".chores b")) == ["1 of 6", "1 of 6", "0 of 6"]
  click_floor(tab, 360, 360)
  wait(1.5s)
  click_floor(tab, 500, 275)
  wait(3.5s)
  expect tab.texts(css(".chores b")) == ["2 of 6", "1 of 6", "1 of 6"]
}

test "ending a day early asks first, and the clock waits for the answer" {
  tab = open_game()
  tab.click("Begin the day")
  wait(25.5s)
  tab.click("Tuck them in")
  wait(5s)
  tab.click("Cancel")
  expect tab.is_visible("95 s to dusk")
  tab.click("Tuck them in")
  tab.click("End the day")
  expect tab.has_text(css(".story"), "went to bed hungry")
  tab.click("On to morning")
  expect tab.texts(css("hgroup > *")) == ["Day 2 of 6", "Knitting day"]
}
