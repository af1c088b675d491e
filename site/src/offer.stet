// The four broods to choose from. The game waits while this is open.
import widgets/dialog
import ./bests
import ./dialogs
import ./narration { first_mothers_words, hen_words }
import ./portrait { HenPortrait }
import ./rules/broods { Brood }
import ./rules/cast { brood_size }
import ./saves
import ./session

pub view Offer() {
  <dialog.Dialog class="offer" aria-label="Choose a brood" on.close={dialogs.show_offer(false)}>
    // Cancel comes first and so has the focus, or one Enter too many would forget a game.
    <header>
      <h2>"Choose a brood"</h2>
      <button on.click={dialogs.show_offer(false)}>"Cancel"</button>
    </header>
    if session.game.phase is not :ended(_) {
      <p class="advice caution" role="alert">
        "This game isn't finished, and will be forgotten if you hatch new eggs."
      </p>
    }
    <ul>
      for brood in Brood.all { <li><BroodCard brood={brood}/></li> }
    </ul>
  </dialog.Dialog>
}

view BroodCard(brood: Brood) {
  <button class="clutch plain" on.click={saves.start_over(brood)}>
    <HenPortrait hen={brood.hen}/>
    <span class="about">
      <b>"{Int(brood) + 1}. {brood.title}"</b>
      <span class="hen">{hen_words(brood)}</span>
      <span class="mothers">{first_mothers_words(brood)}</span>
      <span class="best">
        "Best: "
        match bests.results.best(brood) {
          some(outdoors) => "{outdoors} of {brood_size}"
          none => "not finished yet"
        }
      </span>
    </span>
  </button>
}
