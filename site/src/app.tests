import test_tabs { css, open_tab, wait }

with test_tabs

test "the kitchen is drawn to fit its canvas" {
  tab = open_tab("/")
  tab.resize(each(1280, 390), 800)
  wait(100ms)
  scale = tab.bounding_box(css("#kitchen")).width / 1040.0
  rug = tab.color_at(css("#kitchen"), 500.0 * scale, 362.0 * scale)
  expect rug.r > rug.g + 50
}
