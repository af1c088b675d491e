// The first day that README.md walks a newcomer through.
import test_tabs { BrowserTab, css, wait }
import ./player { open_game, point_at }

with test_tabs

fn advice(tab: BrowserTab) -> Text { tab.texts(css(".panel .advice")).join(" ") }

// Holds the teapot by its middle, which is 30 units above its feet.
fn drag_to(tab: BrowserTab, x: Int, y: Int, time: Duration) {
  point_at(tab, x, y - 30)
  wait(time)
}

test "the first day goes as the README says" {
  set_time_limit(240s)
  tab = open_game()
  expect tab.is_visible("Day 1 of 6") and tab.is_visible("Drag the teapot to begin.")

  drag_to(tab, 265, 425, 0s)
  tab.pointer_down()
  expect advice(tab).starts_with("Keep the teapot moving beside the nest.")
  for _ in 0..13 {
    for (x, y) in [(195, 420), (135, 480), (75, 420), (135, 360)] { drag_to(tab, x, y, 500ms) }
  }

  wait(1.5s)
  expect tab.texts(css(".leader")) == List.filled(6, "Follows the teapot (100% match)")
  expect advice(tab) == "Lead them to each spill of grain, and wait while they peck."

  for (x, y) in [(370, 545), (620, 430), (840, 520)] { drag_to(tab, x, y, 7s) }
  expect advice(tab) == "Lead them onto the rug by the stove to warm up."

  drag_to(tab, 620, 430, 2s)
  drag_to(tab, 500, 275, 6s)
  tab.pointer_up()
  expect advice(tab) == "Full, warm and sure of their mother. Time for bed."

  tab.click("Tuck them in")
  expect tab.texts(css(".story")) == ["All six fell asleep full and warm."]
  expect advice(tab) == "There are 4 more days to teach them what a hen is."
  tab.click("On to morning")
  expect tab.is_visible("Day 2 of 6")
  expect tab.texts(css(".strength")) == List.filled(6, "1 of 3 good nights")
}
