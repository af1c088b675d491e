import widgets/dialog
import ./panel { Panel }
import ./session
import ./stage { Stage }

view Page() {
  <main class="game light" on.keydown={press(event)} on.keyup={session.release_arrow(event.key)}>
    <header><h1>"Whatever They Saw First"</h1></header>
    <div class="stage"><Stage/></div>
    <Panel/>
    <dialog.ConfirmDialog/>
  </main>
}

fn press(event: KeyEvent) {
  if session.direction_of(event.key) is not none {
    event.prevent_default()
    session.hold_arrow(event.key)
  }
}
