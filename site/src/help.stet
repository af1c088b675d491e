// How to play. The day waits while this is open.
import widgets/dialog
import widgets/shortcuts
import ./dialogs
import ./keys
import ./rules/days { last_day }
import ./rules/mind { devoted_percent, learning_days, trusting_percent }
import ./rules/procession { nights_to_grow_strong }

pub view Help() {
  <dialog.Dialog class="help" aria-label="How to raise a chick" on.close={dialogs.show_help(false)}>
    // The focus would start at the first control, and scroll the rules away to show it.
    <h2 tabindex="-1" autofocus>"How to raise a chick"</h2>
    <dl class="rules">
      <dt>"It loves what it saw first"</dt>
      <dd>
        "A hatchling takes a color, then a shape, then a motion from the nearest thing that it sees move. That's its picture of Mother."
      </dd>
      <dt>"It follows the best match in sight"</dt>
      <dd>
        "Drag a prop, tap the floor or use the arrow keys, with Shift to hurry. A chick in the shade can't see your prop. Press a chick's card to see what it sees."
      </dd>
      <dt>"It accepts small changes"</dt>
      <dd>
        "Change one thing about a prop each morning, and take the chicks for a walk. Hearts mean that they're learning. Below a {trusting_percent}% match, they hang back and learn nothing."
      </dd>
      <dt>"It needs grain, and the rug by the stove"</dt>
      <dd>
        "A chick that goes to bed fed and warm has had a good night, and grows. One that's hungry or cold walks and learns more slowly the next day."
      </dd>
      <dt>"It stops learning after {learning_days} days"</dt>
      <dd>
        "The door opens on day {last_day}. A chick only goes out behind the hen, and only if it has had {nights_to_grow_strong} good nights and its picture is at least {devoted_percent}% hen."
      </dd>
      <dt>"It can stay in for a spare day"</dt>
      <dd>
        "If a chick is one good night short on the morning of day {last_day}, you can put off the door by a day, once in a game. That gives them all another night, but no more learning."
      </dd>
    </dl>
    <details>
      <summary>"Keys"</summary>
      <shortcuts.Sheet commands={keys.commands}/>
    </details>
    <footer>
      <button class="primary" on.click={dialogs.show_help(false)}>"Back to the kitchen"</button>
    </footer>
  </dialog.Dialog>
}
