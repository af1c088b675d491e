// The saved dawn, which all tabs share, and each way of going to a dawn.
import storage
import ./dialogs
import ./rules/broods { Brood }
import ./rules/dawn { Dawn }
import ./rules/game { Move }
import ./session

// Each dawn is saved, so a reload goes back to the start of the day. Every tab moves on to a dawn
// that's saved, or one that was left behind would later save an earlier day, and reopen learning.
live saved = storage.slot("dawn", Dawn.first(:teapots_own), on.outside_change: catch_up())

pub live latest_dawn = @saved.value

fn catch_up() {
  session.begin_at(@saved.value)

  // A night or a spare day never leads to day 1. So either another tab has started over, or the
  // save is gone or can't be read, and the slot has fallen back to a new game.
  if @saved.value.day == 1 { greet_new_eggs() }
}

// This may replace `session.game`. A tab can hear of another's save late, or never. If reading the
// slot finds such a save, that's an outside change, so the slot runs `catch_up` before it returns.
fn catch_up_if_behind() { @saved.read_again() }

pub fn sleep_until_morning() { go_to_next_dawn(:sleep) }

pub fn stay_in() { go_to_next_dawn(:stay_in) }

// A dawn that another tab saved first stands, or a night or the spare day could be had twice.
fn go_to_next_dawn(move: Move) {
  today = copy session.game.dawn
  catch_up_if_behind()
  if session.game.dawn != today { return }

  // The move does nothing if it doesn't fit the moment, and then there's nothing to save.
  session.play(move)
  if session.game.dawn != today { @saved.set(session.game.dawn) }
}

// If another tab has moved on or started over, it's that tab's day which is begun again.
pub fn replay_day() {
  catch_up_if_behind()
  session.begin_at(session.game.dawn)
}

pub fn start_over(chosen: Brood) {
  // The new game has to differ from the latest that was saved, or other tabs would see no change.
  catch_up_if_behind()
  session.begin_at(@saved.value.new_eggs(chosen))
  @saved.set(session.game.dawn)
  greet_new_eggs()
  dialogs.show_offer(false)
}

fn greet_new_eggs() {
  session.pick_up(session.brood.first_prop)
  session.stop_watching()
  dialogs.drop_the_question()
}
