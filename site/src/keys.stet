// What the keyboard does.
import widgets/shortcuts { Command }
import ./dialogs
import ./rules/body { stride }
import ./rules/cast { Kind, props }
import ./rules/thing { prop_speed }
import ./rules/vector { Vector }
import ./session

pub type Wish = pick_up(Kind) | pause | help

pub const commands: List<Command<Wish>> = List.filled_by(props.size, i => {
  Command { id: Wish.pick_up(props[i]), label: "Pick up the {props[i].label}", keys: "{i + 1}" }
})
  + [
    Command { id: Wish.pause, label: "Pause, or go on", keys: "p" },
    Command { id: Wish.help, label: "How to play", keys: "?" },
  ]

table direction_of(key: Str) -> Vector? {
  "ArrowLeft"  => Vector(-1.0, 0.0)
  "ArrowRight" => Vector(1.0, 0.0)
  "ArrowUp"    => Vector(0.0, -1.0)
  "ArrowDown"  => Vector(0.0, 1.0)
  else         => none
}

var listener = shortcuts.Listener()
var held_arrows = Set<Text>()
var is_hurrying = false

pub fn press(event: KeyEvent) {
  @is_hurrying = event.shift

  // Alt or Command with an arrow belongs to the browser.
  if direction_of(event.key) is not none and not event.alt and not event.meta {
    session.stir()
    @held_arrows.add(event.key)

    // When there's nothing to steer, the arrows scroll the page.
    if session.game.is_running() { event.prevent_default() }
    return
  }

  match @listener.press(event, commands) else return {
    :pick_up(prop) => session.pick_up(prop)
    :pause => session.toggle_pause()
    :help => dialogs.show_help(true)
  }
}

pub fn release(event: KeyEvent) {
  @is_hurrying = event.shift
  @held_arrows.swap_remove(event.key)
}

// A key that's let go in another window is never reported.
task release_arrows_on_blur {
  loop {
    await Window.wait_for(["blur"])
    @held_arrows = Set<Text>()
  }
}

// The keys can't be eased off as a pointer can, so they go at a pace that a chick can match
// unless the player hurries.
const arrow_speed = 135.0

// Sends the prop in hand as far as the held arrows take it in `ms`.
pub fn steer(ms: Int) {
  if @held_arrows.is_empty() { return }
  var heading = Vector(0.0, 0.0)
  for key in @held_arrows { heading += direction_of(key) else continue }
  here = session.game.kitchen.thing(session.in_hand)?.body.position else return
  speed = if @is_hurrying { prop_speed } else { arrow_speed }
  session.play(:send(session.in_hand, here + heading.resized(stride(speed, ms))))
}
