// Peeps and chimes. The chicks sound content when they trust their leader, and shrill when not.
import browser
import storage
import ./clock
import ./narration { chores }
import ./rules/cast { ChickId, brood_size }
import ./rules/mind { trusting_percent }
import ./rules/plights { leader_percent }
import ./session

live muted = storage.slot("muted", false)
pub live is_on = not @muted.value

pub fn toggle() { @muted.set(@is_on) }

// Plays a note that slides between two pitches. The times are in seconds.
pub port Speaker {
  play(from_hz: F64, to_hz: F64, length: F64, delay: F64)
}

// The game stands still in a hidden tab, but its timers don't.
fn note(from_hz: F64, to_hz: F64, length: F64, delay: F64 = 0.0) {
  if @is_on and Window.is_visible() { Speaker.play(from_hz, to_hz, length, delay) }
}

// A browser allows sound only after a click or a key, so this is made for the first note.
var audio: AudioContext? = none

pub data WebAudio {}

pub WebAudio is Speaker {
  fn play(self, from_hz: F64, to_hz: F64, length: F64, delay: F64) {
    if sound.audio is none and window.supports("AudioContext") { sound.audio = AudioContext() }
    context = sound.audio else return
    start = context.current_time + delay
    (tone, volume) = (OscillatorNode(context), GainNode(context))
    tone.frequency.set_value_at_time(from_hz, start)
    tone.frequency.exponential_ramp_to_value_at_time(to_hz, start + length)
    volume.gain.set_value_at_time(0.0, start)
    volume.gain.linear_ramp_to_value_at_time(0.05, start + 0.015)
    volume.gain.exponential_ramp_to_value_at_time(0.001, start + length)
    tone.connect(volume)
    volume.connect(context.destination)
    tone.start(start)
    tone.stop(start + length)
  }
}

task chatter {
  run while clock.is_ticking and session.game.phase is not :ended(_)

  loop {
    await sleep(350ms + 1ms * Random.below(900))
    peep(Random.below(brood_size))
  }
}

fn peep(chick: ChickId) {
  kitchen = session.game.kitchen
  if not kitchen.floor.chicks[chick].is_hatched() { return }
  voice = 2100.0 + 130.0 * F64(chick)
  if leader_percent(kitchen, chick) is some(percent) and percent >= trusting_percent {
    for delay in [0.0, 0.11] { note(voice, voice * 1.3, 0.08, delay: delay) }
  } else {
    note(voice * 1.5, voice, 0.3)
  }
}

live chores_done = chores(session.game).count(chore => chore.done == brood_size)

// A chore can come undone and be done again, so only the day's best yet gets a chime.
task chime {
  run while session.game.phase == :daytime

  loop {
    best = @chores_done
    await until @chores_done > best
    for i, pitch in [523.25, 659.25, 783.99] { note(pitch, pitch, 0.7, delay: 0.1 * F64(i)) }
  }
}
