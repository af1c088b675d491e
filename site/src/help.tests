import test_tabs { BrowserTab, css, wait }
import ./player { open_game }

with test_tabs

// Whether all of the target is inside the open dialog's frame, and so isn't scrolled out of it.
fn is_in_view(tab: BrowserTab, target: Str) -> Bool {
  (frame, box) = (tab.bounding_box(css("dialog[open]")), tab.bounding_box(target))
  0.0 <= frame.y <= box.y and box.y + box.height <= frame.y + frame.height
}

test "the help opens at its title, even after it was scrolled down and closed" {
  set_time_limit(120s)
  (width, height) = each((390, 664), (844, 390), (1280, 550))
  tab = open_game()
  tab.resize(width, height)
  for _ in 0..2 {
    tab.click("How to play")
    wait(500ms)
    expect is_in_view(tab, css(".help h2", text: "How to raise a chick"))
    expect is_in_view(tab, css(".rules dt:first-child"))
    tab.scroll_by(css(".help"), 0.0, 2000.0)
    wait(500ms)
    expect not is_in_view(tab, css(".help h2"))
    tab.press("escape")
    expect not tab.is_visible("How to raise a chick")
  }
}
