import json
import test_tabs { BrowserTab, css, wait }
import ./player {
  choose, click_floor, open_game, open_on_a_phone, open_the_door, play_to_the_ending, resume_at,
  resume_game,
}
import ./rules/broods { Brood }
import ./rules/cast { plain }
import ./rules/dawn { Dawn, all_attached_to, dawn_of }
import ./rules/looks { Look }
import ./rules/results { Results }

with test_tabs

test "a first visit begins the first brood, and starting over offers all four" {
  tab = open_game()
  expect tab.is_visible("The Teapot's Own") and not tab.is_visible("Choose a brood")
  tab.click("Start over")
  expect tab.texts(css(".offer b"))
    == ["1. The Teapot's Own", "2. The Odd Couple", "3. The Three Pairs", "4. The Strays"]
  expect tab.texts(css(".offer .hen")) == [
    "The hen is brown and feathered, and she struts.",
    "The hen is red and feathered, and she wobbles.",
    "The hen is blue and feathered, and she struts.",
    "The hen is white and feathered, and she hops.",
  ]
  expect tab.texts(css(".offer .mothers")) == [
    "Pip saw the teapot.",
    "Pip saw the teapot. Bean saw the jug.",
    "Pip and Bean saw the teapot. Dot and Fig saw the loaf. Moss and Tuck saw the jug.",
    "Pip saw the cat. Bean saw the tin mouse. Dot saw the ball of wool.",
  ]
}

test "the offer warns of an unfinished game, stops it meanwhile, and changes nothing if cancelled" {
  by_key = each(false, true)
  tab = resume_game(3, plain(:teapot))
  tab.click("Begin the day")
  click_floor(tab, 600, 400)
  wait(1.5s)
  (shown, saved) = (tab.screen(), tab.stored(:local, "dawn"))
  tab.click("Start over")
  expect tab.has_text(css(".offer .caution"), "will be forgotten")
  wait(3s)
  if by_key { tab.press("escape") } else { tab.click("Cancel") }
  expect tab.screen() == shown and tab.stored(:local, "dawn") == saved
  wait(1.5s)
  expect tab.is_visible("117 s to dusk")
}

test "choosing hatches new eggs, even of the same brood, and a reload keeps them" {
  (number, title, eggs) = each((2, "The Odd Couple", 4), (3, "The Three Pairs", 0))
  tab = resume_game(4, plain(:teapot), brood: :odd_couple)
  tab.click("Start over")
  choose(tab, number)
  for _ in 0..2 {
    expect tab.is_visible(title) and tab.is_visible("Day 1 of 6")
    expect tab.texts(css(".leader")).count(words => words == "Still in the egg") == eggs
    expect tab.texts(css(".strength")) == List.filled(6, "0 of 3 good nights")
    tab.reload()
  }
}

test "the keyboard can choose a brood, and starts where Enter is harmless" {
  tab = open_game()
  tab.press_in("Start over", "enter")
  expect tab.is_focused("Cancel")
  for _ in 0..4 { tab.press("tab") }
  tab.press("enter")
  expect tab.is_visible("The Strays") and not tab.is_visible("Choose a brood")

  // The arrows then steer the prop that Pip follows.
  tab.press("right")
  expect tab.texts(css(".segmented [aria-pressed=true]")) == ["loaf"]
}

test "the offer fits a phone, where a finger chooses" {
  tab = open_on_a_phone(each(320, 390), 640)
  tab.tap("Start over")
  wait(500ms)
  box = tab.bounding_box(css(".offer"))
  expect box.x >= 0.0 and box.y >= 0.0 and box.y + box.height <= 640.0
  expect not tab.overflows_horizontally(css(".offer"))
  tab.tap(css(".offer li:nth-child(4) button"))
  expect tab.is_visible("The Strays") and not tab.overflows_horizontally(css("html"))
}

fn bests(tab: BrowserTab) -> List<Text> {
  tab.click("Start over")
  shown = tab.texts(css(".offer .best")).map(words => words.replace("Best: ", ""))
  tab.click("Cancel")
  shown
}

const unfinished: Text = "not finished yet"

// Moss and Tuck are too weak to go out. Dot and Fig love the hen, but would rather that she hopped.
fn odd_couples_last_dawn() -> Dawn {
  hen = Brood.odd_couple.hen
  var minds = all_attached_to(hen)
  for chick in 2..4 {
    for _ in 0..140 { minds[chick].watch(Look { ..hen, motion: :hop }, 50) }
  }

  dawn_of(6, minds: minds, teapot: hen, brood: :odd_couple, good_nights: [3, 3, 3, 3, 2, 2])
}

test "a best result outlasts a worse one, a reload and new eggs, and disturbs no other tab" {
  set_time_limit(240s)
  (tab, other) = (resume_at(odd_couples_last_dawn()), open_game())
  expect bests(tab) == List.filled(4, unfinished)
  other.click("Begin the day")
  play_to_the_ending(tab)
  expect tab.texts(css(".chores b"))[0] == "4 of 6"
  expect other.is_visible("95 s to dusk")
  expect bests(other) == [unfinished, "4 of 6", unfinished, unfinished]
  other.close()

  // This time, Dot and Fig stay with a loaf that's just what they wanted.
  for step in ["Try this day again", "loaf", "red", "feathered", "teapot"] { tab.click(step) }
  play_to_the_ending(tab)
  expect tab.texts(css(".chores b"))[0] == "2 of 6"
  tab.reload()
  expect bests(tab) == [unfinished, "4 of 6", unfinished, unfinished]
  tab.click("Start over")
  choose(tab, 1)
  tab.reload()
  expect bests(tab) == [unfinished, "4 of 6", unfinished, unfinished]
}

test "an ending with nobody outdoors is a result, and replaces none that another tab just saved" {
  set_time_limit(120s)
  (their_brood, expected) = each(
    (Brood.strays, ["0 of 6", unfinished, unfinished, "5 of 6"]),
    (Brood.teapots_own, ["5 of 6", unfinished, unfinished, unfinished]),
  )
  tab = resume_game(6, plain(:teapot))
  tab.click("Begin the day")
  wait(1s)
  var theirs = Results()
  theirs.record(their_brood, 5)
  tab.store(:local, "results", json.encode(theirs), is_heard: false)
  open_the_door(tab)
  tab.reload()
  expect bests(tab) == expected.map(words => copy words)
}

test "an ending that can't be saved still shows, and the page says so" {
  set_time_limit(120s)
  tab = resume_game(6, plain(:teapot))
  tab.set_storage_full(true)
  tab.click("Begin the day")
  wait(1s)
  open_the_door(tab)
  expect tab.texts(css(".chores b"))[0] == "0 of 6" and tab.screen().contains("couldn't be saved")
  expect bests(tab)[0] == "0 of 6"
}
