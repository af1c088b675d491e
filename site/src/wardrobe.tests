import test_tabs { css, wait }
import ./player { click_floor, color_at, end_the_day_early, resume_game }
import ./rules/broods { Brood }
import ./rules/cast { plain }

with test_tabs

test "one change is trusted, two are too many, and a third isn't allowed" {
  tab = resume_game(2, plain(:teapot))
  tab.click("brown")
  expect tab.is_visible("1 change left today")
  expect tab.texts(css(".advice")) == ["All six will trust the teapot like this."]
  expect tab.texts(css(".leader"))[0] == "Follows the teapot (66% match)"

  tab.click("feathered")
  expect tab.is_visible("0 changes left today") and tab.is_disabled("strut")
  expect tab.has_text(css(".advice"), "too strange for all of them")
  expect tab.has_text(css(".advice"), "They'll hang back, and learn nothing from it.")
  expect tab.texts(css(".leader"))[0] == "Doubtfully trails Bean (33% match)"
  tab.click("jug")
  expect tab.is_disabled("red") and not tab.is_disabled("blue")

  tab.click("teapot")
  tab.click("round")
  expect tab.is_visible("1 change left today") and not tab.is_disabled("strut")
}

test "a costume is drawn on the prop, in its color" {
  tab = resume_game(2, plain(:teapot))
  tab.click("tall")
  tab.click("green")
  wait(500ms)
  expect color_at(tab, 265, 350) == "#4f9a5b"
}

test "a walk in a new disguise is remembered the next morning" {
  set_time_limit(120s)
  tab = resume_game(3, plain(:teapot))
  tab.click("brown")
  tab.click("Begin the day")
  expect tab.texts(css(".chores b"))[0] == "0 of 6"
  for lap in 0..12 {
    click_floor(tab, if lap % 2 == 0 { 60 } else { 280 }, 425)
    wait(1s)
  }

  expect tab.texts(css(".chores b"))[0] == "6 of 6"
  end_the_day_early(tab)
  tab.click("On to morning")
  tab.reload()
  expect tab.texts(css(".likeness")) == List.filled(6, "33% hen")
  (bar, filled) = (css(".brood li:first-child .bar"), css(".brood li:first-child .bar span"))
  expect (100.0 * tab.bounding_box(filled).width / tab.bounding_box(bar).width).round() == 33.0
  expect tab.attribute("brown", "aria-pressed") == some("true")
  expect tab.is_visible("2 changes left today") and tab.count(css("[data-tip=Weary]")) == 6
}

test "the wardrobe marks this brood's hen, who is drawn in her color" {
  set_time_limit(120s)
  (brood, color, motion, dye) = each(
    (Brood.teapots_own, "brown", "strut", "#a9652f"),
    (Brood.odd_couple, "red", "wobble", "#d8402f"),
    (Brood.three_pairs, "blue", "strut", "#4f86c6"),
    (Brood.strays, "white", "hop", "#fbf8f1"),
  )
  tab = resume_game(5, plain(:teapot), brood: brood)
  expect tab.count(css(".hens")) == 3
  expect [color, "feathered", motion].all(mark => tab.count(css(".hens[aria-label={mark}]")) == 1)
  expect color_at(tab, 806, 243) == dye
}
