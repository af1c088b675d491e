import test_tabs { css, open_tab, wait }

with test_tabs

test "the kitchen is drawn to fit its canvas" {
  tab = open_tab("/")
  tab.resize(each(1280, 390), 800)
  wait(100ms)
  scale = tab.bounding_box(css("#kitchen")).width / 1040.0
  rug = tab.color_at(css("#kitchen"), 500.0 * scale, 362.0 * scale)
  expect rug.r > rug.g + 50
}

test "the first morning shows a red teapot, one yellow chick, and eggs" {
  tab = open_tab("/")
  wait(100ms)
  scale = tab.bounding_box(css("#kitchen")).width / 1040.0
  colors = [(265.0, 392.0), (169.0, 404.0), (104.0, 406.0)].map(((x, y)) => {
    color = tab.color_at(css("#kitchen"), x * scale, y * scale)
    "#{color.r.hex(2)}{color.g.hex(2)}{color.b.hex(2)}"
  })

  expect colors == ["#d8402f", "#ffd84d", "#fbeedb"]
}
