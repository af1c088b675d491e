// A game in which six chicks love whatever they saw first, and have to be brought round to a hen.
import widgets/dialog
import widgets/tooltips
import ./cards { Cards }
import ./clock  // Its task starts with the page.
import ./dialogs
import ./help { Help }
import ./keys
import ./masthead { Masthead }
import ./offer { Offer }
import ./panel { Panel }
import ./rules/game { Game }
import ./saves
import ./session
import ./sound { Speaker, WebAudio }
import ./stage { Stage }

with Speaker = WebAudio {}

// Apart from making a move, the page can only go back to dawn, load the save or hatch new eggs.
claim never uses Game.new except [Game.play, session.resumed, session.begin_at]
claim never uses session.begin_at except [saves.replay_day, saves.catch_up, saves.start_over]

view Page() {
  <main class="game light" on.keydown={keys.press(event)} on.keyup={keys.release(event)}>
    <Masthead/>
    <Stage/>
    <Panel/>
    <Cards/>
    if dialogs.shows_help { <Help/> }
    if dialogs.shows_offer { <Offer/> }
    <tooltips.Tooltips/>
    <dialog.ConfirmDialog/>
  </main>
}
