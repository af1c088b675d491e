// The canvas, and the pointer's work on it.
import browser
import ./art/easel { fit_to_screen, pen_for }
import ./art/picture { Focus, camera_x, draw_picture, paint_scenery }
import ./rules/thing { Thing }
import ./rules/vector { Vector }
import ./saves
import ./session

// `offset` goes from the pointer to the prop's feet, so that a prop doesn't jump when it's grabbed.
data Drag { pointer: Int, offset: Vector }

var drag: Drag? = none

pub view Stage() {
  <div class="stage">
    <KitchenCanvas/>
    if session.is_paused {
      <div class="curtain">
        <h2>"Paused"</h2>
        <button class="primary" autofocus on.click={session.toggle_pause()}>"Go on"</button>
        <button on.click={saves.replay_day()}>"Try this day again"</button>
      </div>
    }
  </div>
}

view KitchenCanvas() {
  <canvas
    id="kitchen"
    role="img"
    aria-label="The farm kitchen"
    class.steerable={session.can_steer}
    class.dragging={@drag is not none}
    on.mount={await paint(element)}
    on.pointerdown={grab(event)}
    on.pointermove={pull(event)}
    on.pointerup={let_go(event)}
    on.pointercancel={let_go(event)}
  ></canvas>
}

fn on_floor(event: PointerEvent) -> Vector {
  Vector(event.x, event.y) * (picture.width / event.width) + Vector(camera_x(session.game), 0.0)
}

// A press on a prop picks it up. A press anywhere else calls the one that's already in hand.
fn grab(event: PointerEvent) {
  if event.button != 0 { return }
  point = on_floor(event)
  var offset = Vector(0.0, 0.0)
  if prop_at(point) is some(prop) {
    session.pick_up(prop.kind)
    offset = prop.body.position - point
  }

  @drag = Drag { pointer: event.id, offset }
  session.stir()
  pull(event)
}

fn pull(event: PointerEvent) {
  if @drag is some(drag) and drag.pointer == event.id {
    session.play(:send(session.in_hand, on_floor(event) + drag.offset))
  }
}

fn let_go(event: PointerEvent) {
  if @drag?.pointer == some(event.id) { @drag = none }
}

const middle_to_feet = Vector(0.0, 32.0)
const grabbing_reach = 46.0

fn prop_at(point: Vector) -> Thing? {
  feet = point + middle_to_feet
  session.game.kitchen.floor.things
    .filter(thing => thing.kind.is_prop and thing.body.position.distance_to(feet) < grabbing_reach)
    .min_by(thing => thing.body.position.distance_to(feet))
}

fn paint(canvas: HTMLCanvasElement) {
  var scenery = paint_scenery(fit_to_screen(canvas, picture.width, picture.height))
  loop {
    now = await Window.next_frame()
    scale = fit_to_screen(canvas, picture.width, picture.height)
    if scale != scenery.scale or scenery.is_wiped() { scenery = paint_scenery(scale) }
    focus = Focus { in_hand: session.in_hand, watched: session.watched }
    draw_picture(pen_for(canvas, scale), scenery, session.game, focus, now / 1000.0)
  }
}
