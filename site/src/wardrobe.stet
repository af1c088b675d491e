// The morning's dressing-up box, for the prop that's in hand.
import ./art/dyes { paint }
import ./narration { fitting_report }
import ./rules/game { changes_each_morning }
import ./rules/looks { Color, Look, Motion, Shape }
import ./session

live hen = session.brood.hen

pub view Wardrobe() {
  live changes_left = changes_each_morning - session.game.changes_made()

  <div class="wardrobe">
    <div role="group" aria-label="Color">
      for color in Color.all {
        <Choice
          label={color.name}
          look={Look { ..session.worn, color }}
          is_hens={color == @hen.color}
          data-tip={color.name}
        >
          <i style.background-color={paint(color)}></i>
        </Choice>
      }
    </div>
    <div role="group" aria-label="Shape">
      for shape in Shape.all {
        <Choice
          label={shape.name}
          look={Look { ..session.worn, shape }}
          is_hens={shape == @hen.shape}
        >
          {shape.name}
        </Choice>
      }
    </div>
    <div role="group" aria-label="Motion">
      for motion in Motion.all {
        <Choice
          label={motion.name}
          look={Look { ..session.worn, motion }}
          is_hens={motion == @hen.motion}
        >
          {motion.name}
        </Choice>
      }
    </div>
    <small>
      <b>"{@changes_left.with_noun("change", "changes")} left today"</b>
      <span class="key">"like the hen"</span>
    </small>
  </div>
  <p class="advice" role="status">{fitting_report(session.game, session.in_hand)}</p>
}

view Choice(label: Str, look: Look, is_hens: Bool, children: view(), ...button) {
  <button
    aria-label={label}
    aria-pressed={look == session.worn}
    class.hens={is_hens}
    disabled={not session.game.can_dress(session.in_hand, look)}
    on.click={session.play(:dress(session.in_hand, look))}
    ...
  >
    children()
  </button>
}
