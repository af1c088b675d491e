// The clock that drives the game, a frame at a time.
import ./dialogs
import ./keys
import ./rules/mind { longest_step_ms }
import ./session

pub live is_ticking =
  session.game.is_running() and not session.is_paused and not dialogs.is_any_open

// A hidden tab gets no frames, and the day shouldn't slip by while nobody's looking.
const longest_frame_ms = 250

task keep_time {
  run while @is_ticking

  var last_frame = (await Window.next_frame()).round()
  loop {
    now = (await Window.next_frame()).round()
    advance((now - last_frame).to_int_clamped(0, longest_frame_ms))
    last_frame = now
  }
}

fn advance(ms: Int) {
  for done in 0..ms by longest_step_ms {
    step = min(ms - done, longest_step_ms)
    keys.steer(step)
    session.play(:pass(step))
  }
}
