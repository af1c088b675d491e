// The page on a small touch screen.
import test_tabs { BoundingBox, BrowserTab, css, wait }
import ./player { is_teapot_at, open_on_a_phone }
import ./rules/cast { plain }
import ./rules/dawn { all_attached_to, dawn_of }

with test_tabs

data Phone { tab: BrowserTab, width: F64, height: F64 }

fn second_morning(width: Int, height: Int) -> Phone {
  dawn = dawn_of(2, minds: all_attached_to(plain(:teapot)))
  tab = open_on_a_phone(width, height, dawn: dawn)
  wait(500ms)
  Phone { tab, width: F64(width), height: F64(height) }
}

fn Phone.shows(self, target: Str) -> Bool {
  BoundingBox { x, y, width, height } = @tab.bounding_box(target)
  x >= 0.0 and y >= 0.0 and x + width <= @width and y + height <= @height
}

// Swipes a quarter of the screen at a time, with no flick, until all of the target is in view.
// `across` is where the finger goes, from 0 at the left to 1 at the right.
fn Phone.swipes_to(self, target: Str, across: F64) -> Bool {
  for _ in 0..30 {
    if @shows(target) { return true }
    reach = @height / (if @tab.bounding_box(target).y < 0.0 { 4.0 } else { -4.0 })
    before = @tab.bounding_box(css("main"))
    (x, y) = (across * @width - before.x, @height / 2.0 - before.y)
    @tab.finger_down(css("main"), x, y)
    @tab.finger_move(css("main"), x, y + reach)
    @tab.finger_up()
    wait(250ms)
  }

  false
}

test "a phone that's held sideways shows the whole kitchen, and swipes reach the rest" {
  set_time_limit(240s)
  (width, height) = each((844, 390), (800, 360), (667, 375))
  phone = second_morning(width, height)
  (tab, kitchen) = (phone.tab, css("#kitchen"))
  expect phone.shows(kitchen)
  for target in [css(".wardrobe"), "Begin the day", css(".brood li:last-child"), kitchen] {
    expect phone.swipes_to(target, 0.4)
  }

  expect phone.swipes_to("Begin the day", 0.4)
  tab.tap("Begin the day")
  wait(500ms)
  expect phone.shows(kitchen)
  (page, scale) = (tab.bounding_box(css("main")), tab.bounding_box(kitchen).width / 1040.0)
  tab.finger_down(kitchen, 265.0 * scale, 395.0 * scale)
  tab.finger_move(kitchen, 600.0 * scale, 220.0 * scale)
  tab.finger_up()
  wait(3s)
  expect is_teapot_at(tab, 600, 250) and tab.bounding_box(css("main")).y == page.y
}

test "at any size, the whole kitchen is in view, and leaves a finger room to scroll by" {
  set_time_limit(240s)
  tab = second_morning(320, 320).tab
  for width in [320, 480, 568, 641, 740, 900, 901, 1280] {
    for height in [320, 375, 430, 500, 501, 600, 800] {
      tab.resize(width, height)
      phone = Phone { tab, width: F64(width), height: F64(height) }
      kitchen = tab.bounding_box(css("#kitchen"))
      expect phone.shows(css("#kitchen")) and not tab.overflows_horizontally(css("html"))
      expect max(phone.width - kitchen.width, phone.height - kitchen.height) >= 88.0
    }
  }
}

test "by day, swipes beside the kitchen reach each button and card, and it covers none of them" {
  set_time_limit(240s)
  phone = second_morning(each(667, 932), 375)
  phone.tab.tap("Begin the day")
  for target in ["Pause", "Tuck them in", css(".brood li:last-child")] {
    expect phone.swipes_to(target, 0.8)
    kitchen = phone.tab.bounding_box(css("#kitchen"))
    expect not phone.tab.bounding_boxes(css("button")).any(button => button.overlaps(kitchen))
  }
}
