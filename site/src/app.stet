// A game in which six chicks love whatever they saw first, and have to be brought round to a hen.
import widgets/dialog
import widgets/tooltips
import ./brood { Brood }
import ./help { Help }
import ./keys
import ./masthead { Masthead }
import ./panel { Panel }
import ./session
import ./stage { Stage }

view Page() {
  <main
    class="game light"
    on.keydown={keys.press(event)}
    on.keyup={session.release_arrow(event.key)}
  >
    <Masthead/>
    <Stage/>
    <Panel/>
    <Brood/>
    if session.shows_help { <Help/> }
    <tooltips.Tooltips/>
    <dialog.ConfirmDialog/>
  </main>
}
