// Steps that the page tests share. Places are in the kitchen's own units.
import json
import test_tabs { BrowserTab, css, open_blank_tab, open_tab, wait }
import ./rules/broods { Brood }
import ./rules/dawn { Dawn, all_attached_to, dawn_of }
import ./rules/days { DayNumber }
import ./rules/looks { Look }

pub const teapot_red = "#d8402f"

// Every frame of a wait has to be drawn, so 60 a second would make the tests slow. At 4, a frame
// is 250 ms, which is the longest that the game's clock counts in full. The rate outlasts a reload.
fn draw_fewer_frames(tab: BrowserTab) { tab.set_frame_rate(4) }

// Tabs share their storage if they're in the same browser.
pub fn open_game(browser: Str = "tab") -> BrowserTab {
  tab = open_tab("/", browser: browser)
  draw_fewer_frames(tab)
  wait(500ms)
  tab
}

// Opens the game on a touch screen of this size, at `dawn` if there is one.
pub fn open_on_a_phone(width: Int, height: Int, dawn: Dawn? = none) -> BrowserTab {
  tab = open_blank_tab()
  tab.add_touch_screen()
  tab.resize(width, height)
  if dawn is some(saved) { tab.store(:local, "dawn", json.encode(saved)) }
  tab.visit("/")
  draw_fewer_frames(tab)
  tab
}

// Opens a saved game, in which the teapot is dressed as `mother` and all six chicks love it.
pub fn resume_game(day: DayNumber, mother: Look, brood: Brood = :teapots_own) -> BrowserTab {
  resume_at(dawn_of(day, minds: all_attached_to(mother), teapot: mother, brood: brood))
}

pub fn resume_at(dawn: Dawn) -> BrowserTab {
  tab = open_game()
  tab.store(:local, "dawn", json.encode(dawn))
  tab.reload()
  wait(500ms)
  tab
}

// Picks a brood from the offer, by its number.
pub fn choose(tab: BrowserTab, number: Int) {
  tab.click(css(".offer li:nth-child({number}) button"))
}

fn scale(tab: BrowserTab) -> F64 { tab.bounding_box(css("#kitchen")).width / 1040.0 }

pub fn point_at(tab: BrowserTab, x: Int, y: Int) {
  tab.point_at(css("#kitchen"), F64(x) * scale(tab), F64(y) * scale(tab))
}

pub fn click_floor(tab: BrowserTab, x: Int, y: Int) {
  point_at(tab, x, y)
  tab.pointer_down()
  tab.pointer_up()
}

// With chores left, the page asks first.
pub fn end_the_day_early(tab: BrowserTab) {
  tab.click("Tuck them in")
  tab.click("End the day")
}

// Opens the door, and waits for the hen to cross the yard and the ending to show.
pub fn open_the_door(tab: BrowserTab) {
  tab.click("Open the door")
  wait(13s)
}

// Plays day 6 from its morning, and lets the last in line catch up before the door opens.
pub fn play_to_the_ending(tab: BrowserTab) {
  lead_to_the_hen(tab)
  wait(4s)
  open_the_door(tab)
}

pub fn lead_to_the_hen(tab: BrowserTab) {
  tab.click("Begin the day")
  for (x, y) in [(400, 370), (560, 390), (730, 410)] {
    click_floor(tab, x, y)
    wait(2s)
  }

  wait(2s)
}

// On day 5 or the spare day. The hen then takes them round the grain and the rug.
pub fn hand_over_to_the_hen(tab: BrowserTab) {
  tab.click("Begin the day")
  for (x, y) in [(330, 340), (480, 300), (660, 260)] {
    click_floor(tab, x, y)
    wait(3s)
  }
}

pub fn color_at(tab: BrowserTab, x: Int, y: Int) -> Text {
  color = tab.color_at(css("#kitchen"), F64(x) * scale(tab), F64(y) * scale(tab))
  "#{color.r.hex(2)}{color.g.hex(2)}{color.b.hex(2)}"
}

// Whether the plain teapot is drawn with its feet at this place.
pub fn is_teapot_at(tab: BrowserTab, x: Int, y: Int) -> Bool {
  color_at(tab, x, y - 33) == teapot_red
}
