import test_tabs { becomes_true, css, wait }
import ./player { hand_over_to_the_hen, open_game, resume_at, resume_game }
import ./rules/cast { plain }
import ./rules/dawn { sixth_dawn }

test "the sound stays off after a reload" with test_tabs {
  tab = open_game()
  tab.click("Turn the sound off")
  tab.reload()
  tab.click("Turn the sound on")
  expect tab.is_visible("Turn the sound off")
}

type Earplugs {}

Earplugs is Speaker {
  fn play(self, _from_hz: F64, _to_hz: F64, _length: F64, _delay: F64) {}
}

test "the chicks peep while the day goes on" with test_tabs, Speaker = Earplugs {} {
  tab = open_game()
  wait(2s)
  expect Speaker.play.calls.is_empty()
  tab.click("Begin the day")
  wait(10s)
  expect not Speaker.play.calls.is_empty()
}

test "the chicks don't peep from a hidden tab" with test_tabs, Speaker = Earplugs {} {
  tab = open_game()
  tab.click("Begin the day")
  tab.hide()
  wait(10s)
  expect Speaker.play.calls.is_empty()
}

type Hush = hidden | muted | paused | helping | asking | morning

test "there's no sound while the game is muted or stands still, and it comes back afterward"
    with test_tabs, Speaker = Earplugs {} {
  set_time_limit(120s)
  hush = each(Hush.hidden, Hush.muted, Hush.paused, Hush.helping, Hush.asking, Hush.morning)
  tab = resume_game(2, plain(:teapot))
  if hush != :morning { tab.click("Begin the day") }
  match hush {
    :hidden => tab.hide()
    :muted => tab.click("Turn the sound off")
    :paused => tab.click("Pause")
    :helping => tab.click("How to play")
    :asking => tab.click("Start over")
    :morning => {}
  }

  heard = Speaker.play.calls.size
  wait(3s)
  expect Speaker.play.calls.size == heard
  match hush {
    :hidden => tab.show()
    :muted => tab.click("Turn the sound on")
    :paused => tab.click("Go on")
    :helping => tab.click("Back to the kitchen")
    :asking => tab.click("Cancel")
    :morning => tab.click("Begin the day")
  }

  wait(1.5s)
  expect Speaker.play.calls.size > heard
}

// A peep slides from one pitch to another, and a note of a chime holds its own.
fn chimed_notes() -> List<F64> {
  Speaker.play.calls
    .filter(call => call.args.from_hz == call.args.to_hz)
    .map(call => call.args.from_hz)
}

test "a chore gets its chime when it's first done, and none when it's done again"
    with test_tabs, Speaker = Earplugs {} {
  set_time_limit(240s)
  chime: List<F64> = [523.25, 659.25, 783.99]
  (fed, warm) = (css(".chores li:first-child.done"), css(".chores li:last-child.done"))
  tab = resume_at(sixth_dawn(spare_day: :today))
  always(() => chimed_notes().is_empty() or tab.is_visible(warm), () => hand_over_to_the_hen(tab))
  expect tab.texts(css(".chores b")) == ["0 of 6", "6 of 6"] and chimed_notes() == chime

  expect becomes_true(40s, () => tab.is_visible(fed) or chimed_notes() != chime)
  expect tab.texts(css(".chores b")) == ["6 of 6", "6 of 6"] and chimed_notes() == chime + chime

  expect becomes_true(20s, () => tab.texts(css(".chores b")) == ["6 of 6", "0 of 6"])
  expect becomes_true(20s, () => tab.is_visible(warm))
  wait(1s)
  expect chimed_notes() == chime + chime
}
