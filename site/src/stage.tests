import test_tabs { BrowserTab, css, open_tab, wait }
import ./player {
  click_floor, color_at, is_teapot_at, open_game, open_on_a_phone, point_at, resume_at,
}
import ./rules/dawn { dawn_of }

with test_tabs

test "the kitchen is drawn to fit its canvas" {
  tab = open_tab("/")
  tab.resize(each(1280, 390), 800)
  wait(100ms)
  scale = tab.bounding_box(css("#kitchen")).width / 1040.0
  rug = tab.color_at(css("#kitchen"), 500.0 * scale, 362.0 * scale)
  expect rug.r > rug.g + 50
}

test "the first morning shows a red teapot, one yellow chick, and eggs" {
  tab = open_game()
  expect is_teapot_at(tab, 265, 425)
  expect color_at(tab, 169, 404) == "#ffd84d" and color_at(tab, 104, 406) == "#fbeedb"
}

test "a dragged teapot follows the pointer until it's let go" {
  tab = open_game()
  point_at(tab, 265, 395)
  tab.pointer_down()
  point_at(tab, 600, 520)
  wait(3s)
  tab.pointer_up()
  point_at(tab, 800, 400)
  wait(1s)
  expect is_teapot_at(tab, 600, 550) and not is_teapot_at(tab, 265, 425)
}

test "a click on a prop picks it up, and a click on the floor calls it" {
  tab = open_game()
  click_floor(tab, 215, 260)
  expect tab.texts(css(".segmented [aria-pressed=true]")) == ["jug"]
  click_floor(tab, 600, 550)
  wait(4s)
  expect color_at(tab, 600, 502) == "#4f86c6" and is_teapot_at(tab, 265, 425)
}

test "an arrow key walks the teapot for as long as it's held" {
  tab = open_game()
  tab.click("Begin the day")
  wait(500ms)
  tab.key_down("right")
  wait(1s)
  tab.key_up("right")
  wait(1s)
  expect is_teapot_at(tab, 400, 425)
}

// Bare flagstones have at least d0 of red in them, and shaded ones have less.
fn is_shaded(tab: BrowserTab, x: Int, y: Int) -> Bool { color_at(tab, x, y) < "#d0" }

test "the floor is shaded where it can't see the teapot, or where a watched chick can't see it" {
  tab = open_game()
  expect not is_shaded(tab, 530, 420)
  expect is_shaded(tab, 530, 484)  // This is behind the churn.
  expect is_shaded(tab, 600, 330)  // This is too far away.
  tab.click(css(".brood li:first-child button"))
  expect is_shaded(tab, 530, 420) and not is_shaded(tab, 420, 380)
  tab.click(css(".brood li:first-child button"))
  expect not is_shaded(tab, 530, 420)
}

test "Pip begins by dreaming of something red" {
  expect color_at(open_game(), 156, 313) == player.teapot_red
}

test "the page fits a phone, where a finger drags the teapot" {
  tab = open_on_a_phone(390, 800)
  expect not tab.overflows_horizontally(css("html"))

  scale = tab.bounding_box(css("#kitchen")).width / 1040.0
  tab.finger_down(css("#kitchen"), 265.0 * scale, 395.0 * scale)
  tab.finger_move(css("#kitchen"), 600.0 * scale, 520.0 * scale)
  tab.finger_up()
  wait(3s)
  expect is_teapot_at(tab, 600, 550)
}

test "clicking about at random breaks nothing" {
  set_time_limit(120s)
  open_game().run_random_steps(25)
}

test "a red thread runs from Pip to the teapot" {
  tab = open_game()

  // The thread is dashed, and has much less green in it than the floor has.
  greens = List.filled_by(8, i => Text(color_at(tab, 213 + i, 422)[3..5]))
  expect greens.any(green => green < "80") and greens.any(green => green > "b0")
}

test "the outer half of a spill disappears when one chick has eaten" {
  tab = open_game()

  // These are the middles of the first and the last seed of the nearest spill.
  (inner, outer) = (color_at(tab, 371, 545), color_at(tab, 386, 573))
  expect is_seed(inner) and is_seed(outer)
  click_floor(tab, 370, 545)
  wait(5s)
  click_floor(tab, 370, 400)
  wait(2s)
  expect is_seed(color_at(tab, 371, 545)) and not is_seed(color_at(tab, 386, 573))
}

fn is_seed(color: Str) -> Bool { color == "#f6c445" }

// How far Pip's yellow reaches above its feet, at the back of its head.
fn pips_height(good_nights: Int) -> Int {
  tab = resume_at(dawn_of(6, good_nights: [good_nights, 0, 0, 0, 0, 0]))
  for height in reverse 20..45 {
    if color_at(tab, 174, 420 - height) == "#ffd84d" { return height }
  }

  panic("Pip isn't in the nest")
}

test "a chick is drawn taller after each of its first three good nights" {
  set_time_limit(120s)
  heights = List.filled_by(5, nights => pips_height(nights))
  expect heights[0] < heights[1] < heights[2] < heights[3] and heights[3] == heights[4]
}
