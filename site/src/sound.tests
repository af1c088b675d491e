import test_tabs { wait }
import ./player { open_game }

test "the sound stays off after a reload" with test_tabs {
  tab = open_game()
  tab.click("Turn the sound off")
  tab.reload()
  tab.click("Turn the sound on")
  expect tab.is_visible("Turn the sound off")
}

type Earplugs {}

Earplugs is Speaker {
  fn play(self, _from_hz: F64, _to_hz: F64, _length: F64, _delay: F64) {}
}

test "the chicks peep while the day goes on" with test_tabs, Speaker = Earplugs {} {
  tab = open_game()
  wait(2s)
  expect Speaker.play.calls.is_empty()
  tab.click("Begin the day")
  wait(10s)
  expect not Speaker.play.calls.is_empty()
}

test "the chicks don't peep from a hidden tab" with test_tabs, Speaker = Earplugs {} {
  tab = open_game()
  tab.click("Begin the day")
  tab.hide()
  wait(10s)
  expect Speaker.play.calls.is_empty()
}
