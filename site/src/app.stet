import widgets/dialog
import widgets/tooltips
import ./brood { Brood }
import ./masthead { Masthead }
import ./panel { Panel }
import ./session
import ./stage { Stage }

view Page() {
  <main class="game light" on.keydown={press(event)} on.keyup={session.release_arrow(event.key)}>
    <Masthead/>
    <div class="stage"><Stage/></div>
    <Panel/>
    <Brood/>
    <tooltips.Tooltips/>
    <dialog.ConfirmDialog/>
  </main>
}

fn press(event: KeyEvent) {
  if session.direction_of(event.key) is not none {
    event.prevent_default()
    session.hold_arrow(event.key)
  }
}
