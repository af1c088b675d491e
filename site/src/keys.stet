// What the keyboard does.
import widgets/shortcuts { Command }
import ./rules/cast { Kind, props }
import ./session

pub type Wish = pick_up(Kind) | pause | help

pub const commands: List<Command<Wish>> = List.filled_by(props.size, i => {
  Command { id: Wish.pick_up(props[i]), label: "Pick up the {props[i].label}", keys: "{i + 1}" }
})
  + [
    Command { id: Wish.pause, label: "Pause, or go on", keys: "p" },
    Command { id: Wish.help, label: "How to play", keys: "?" },
  ]

var listener = shortcuts.Listener()

pub fn press(event: KeyEvent) {
  session.hurry(event.shift)

  // Alt or Command with an arrow belongs to the browser.
  if session.direction_of(event.key) is not none and not event.alt and not event.meta {
    if session.hold_arrow(event.key) { event.prevent_default() }
    return
  }

  match @listener.press(event, commands) else return {
    :pick_up(prop) => session.pick_up(prop)
    :pause => session.toggle_pause()
    :help => session.show_help(true)
  }
}

pub fn release(event: KeyEvent) {
  session.hurry(event.shift)
  session.release_arrow(event.key)
}
