// Which dialogs are open: the help, the offer of broods, and the question before an early night.
import widgets/dialog
import ./narration { early_night_warning }
import ./session

pub var shows_help = false
pub var shows_offer = false

pub live is_any_open = @shows_help or @shows_offer or tuck_in.running

pub fn show_help(is_shown: Bool) { @shows_help = is_shown }

pub fn show_offer(is_shown: Bool) { @shows_offer = is_shown }

// Ends the day, and asks first if there are chores left.
pub action tuck_in(is_all_done: Bool) {
  skip if running

  detail = early_night_warning(session.game)
  if is_all_done
      or await dialog.confirm("End the day already?", detail: detail, accept: "End the day") {
    session.play(:tuck_in)
  }
}

pub fn drop_the_question() { tuck_in.stop() }
