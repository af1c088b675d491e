// A picture of the prop in hand beside the hen, which shows how far the disguise has to go, and
// one of a hen by herself.
import browser
import ./art/animals { draw_hen }
import ./art/easel { fit_to_screen, pen_for }
import ./art/gait { Gait }
import ./art/pen { Pen }
import ./art/props { draw_prop }
import ./rules/cast { Kind }
import ./rules/looks { Look }
import ./session

const width = 280.0
const height = 104.0

pub view Portrait() {
  <figure>
    <canvas aria-hidden="true" on.mount={await paint_pair(element)}></canvas>
    <figcaption>
      <Caption kind={session.in_hand} look={session.worn}/>
      <Caption kind={:hen} look={session.brood.hen}/>
    </figcaption>
  </figure>
}

view Caption(kind: Kind, look: Look) {
  <span><b>"The {kind.label} "</b>"{look.color.name}, {look.shape.name}, {look.motion.name}s"</span>
}

const hen_width = 112.0

pub view HenPortrait(hen: Look) {
  <canvas class="alone" aria-hidden="true" on.mount={await paint_hen(element, hen)}></canvas>
}

fn paint_pair(canvas: HTMLCanvasElement) {
  loop {
    (pen, gait) = await next_frame(canvas, width)
    draw_pair(pen, gait)
  }
}

fn paint_hen(canvas: HTMLCanvasElement, hen: Look) {
  loop {
    (pen, gait) = await next_frame(canvas, hen_width)
    pose_hen(pen, 62.0, hen, gait)
  }
}

fn next_frame(canvas: HTMLCanvasElement, across: F64) -> (Pen, Gait) {
  now = await Window.next_frame()
  pen = pen_for(canvas, fit_to_screen(canvas, across, height))
  pen.context.clear_rect(0, 0, across, height)
  (pen, Gait { time: now / 1500.0, energy: 0.6 })
}

fn draw_pair(pen: Pen, gait: Gait) {
  (prop, look) = (session.in_hand, session.worn)
  pen.at(
    68.0,
    98.0,
    size: 0.85,
    () => gait.carry(pen, look.motion, () => draw_prop(pen, prop, look, gait)),
  )
  pen.line("M124 68q14 -10 28 0m-3 -8l3 8l-9 1", color: "#b8a586", width: 2.5)
  pose_hen(pen, 212.0, session.brood.hen, gait)
}

fn pose_hen(pen: Pen, x: F64, hen: Look, gait: Gait) {
  pen.at(x, 98.0, size: 0.9, () => gait.carry(pen, hen.motion, () => draw_hen(pen, hen, gait)))
}
