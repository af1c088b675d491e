import test_tabs { BrowserTab, css, wait }
import ./player { open_game, resume_game }
import ./rules/cast { plain }

with test_tabs

// Whether all of the target is inside the open dialog's frame, and so isn't scrolled out of it.
fn is_in_view(tab: BrowserTab, target: Str) -> Bool {
  (frame, box) = (tab.bounding_box(css("dialog[open]")), tab.bounding_box(target))
  0.0 <= frame.y <= box.y and box.y + box.height <= frame.y + frame.height
}

test "the help opens at its title, even after it was scrolled down and closed" {
  set_time_limit(120s)
  (width, height) = each((390, 664), (844, 390), (1280, 550))
  tab = open_game()
  tab.resize(width, height)
  for _ in 0..2 {
    tab.click("How to play")
    wait(500ms)
    expect is_in_view(tab, css(".help h2", text: "How to raise a chick"))
    expect is_in_view(tab, css(".rules dt:first-child"))
    tab.scroll_by(css(".help"), 0.0, 2000.0)
    wait(500ms)
    expect not is_in_view(tab, css(".help h2"))
    tab.press("escape")
    expect not tab.is_visible("How to raise a chick")
  }
}

test "each dialog opens with its title in view, at any size" {
  set_time_limit(240s)
  tab = resume_game(2, plain(:teapot))
  tab.click("Begin the day")
  for (width, height) in [
    (320, 320), (320, 568), (390, 844), (667, 375), (1280, 300), (1280, 800),
  ] {
    tab.resize(width, height)
    for opener in ["How to play", "Start over", "Tuck them in"] {
      tab.click(opener)
      wait(500ms)
      expect is_in_view(tab, css("dialog[open] h2"))
      tab.press("escape")
    }
  }
}
