import test_tabs { css, open_blank_tab, wait }
import ./player { choose, click_floor, open_game, resume_game }
import ./rules/cast { Kind }

with test_tabs

test "a first visit begins the first brood, and starting over offers all four" {
  tab = open_game()
  expect tab.is_visible("The Teapot's Own") and not tab.is_visible("Choose a brood")
  tab.click("Start over")
  expect tab.texts(css(".offer b"))
    == ["1. The Teapot's Own", "2. The Odd Couple", "3. The Three Pairs", "4. The Strays"]
  expect tab.texts(css(".offer .hen")) == [
    "The hen is brown and feathered, and she struts.",
    "The hen is red and feathered, and she wobbles.",
    "The hen is blue and feathered, and she struts.",
    "The hen is white and feathered, and she hops.",
  ]
  expect tab.texts(css(".offer .mothers")) == [
    "Pip saw the teapot.",
    "Pip saw the teapot. Bean saw the jug.",
    "Pip and Bean saw the teapot. Dot and Fig saw the loaf. Moss and Tuck saw the jug.",
    "Pip saw the cat. Bean saw the tin mouse. Dot saw the ball of wool.",
  ]
}

test "the offer warns of an unfinished game, stops it meanwhile, and changes nothing if cancelled" {
  by_key = each(false, true)
  tab = resume_game(3, Kind.teapot.own_look)
  tab.click("Begin the day")
  click_floor(tab, 600, 400)
  wait(1.5s)
  (shown, saved) = (tab.screen(), tab.stored(:local, "dawn"))
  tab.click("Start over")
  expect tab.has_text(css(".offer .caution"), "will be forgotten")
  wait(3s)
  if by_key { tab.press("escape") } else { tab.click("Cancel") }
  expect tab.screen() == shown and tab.stored(:local, "dawn") == saved
  wait(1.5s)
  expect tab.is_visible("117 s to dusk")
}

test "choosing hatches new eggs, even of the same brood, and a reload keeps them" {
  (number, title, eggs) = each((2, "The Odd Couple", 4), (3, "The Three Pairs", 0))
  tab = resume_game(4, Kind.teapot.own_look, brood: :odd_couple)
  tab.click("Start over")
  choose(tab, number)
  for _ in 0..2 {
    expect tab.is_visible(title) and tab.is_visible("Day 1 of 6")
    expect tab.texts(css(".leader")).count(words => words == "Still in the egg") == eggs
    expect tab.texts(css(".strength")) == List.filled(6, "0 of 3 good nights")
    tab.reload()
  }
}

test "the keyboard can choose a brood, and starts where Enter is harmless" {
  tab = open_game()
  tab.press_in("Start over", "enter")
  expect tab.is_focused("Cancel")
  for _ in 0..4 { tab.press("tab") }
  tab.press("enter")
  expect tab.is_visible("The Strays") and not tab.is_visible("Choose a brood")

  // The arrows then steer the prop that Pip follows.
  tab.press("right")
  expect tab.texts(css(".segmented [aria-pressed=true]")) == ["loaf"]
}

test "the offer fits a phone, where a finger chooses" {
  tab = open_blank_tab()
  tab.add_touch_screen()
  tab.resize(each(320, 390), 640)
  tab.visit("/")
  tab.set_frame_rate(4)
  tab.tap("Start over")
  wait(500ms)
  box = tab.bounding_box(css(".offer"))
  expect box.x >= 0.0 and box.y >= 0.0 and box.y + box.height <= 640.0
  expect not tab.overflows_horizontally(css(".offer"))
  tab.tap(css(".offer li:nth-child(4) button"))
  expect tab.is_visible("The Strays") and not tab.overflows_horizontally(css("html"))
}
