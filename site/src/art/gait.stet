// How each of the four motions looks.
import ../rules/looks { Motion }
import ./pen { Pen }

// `energy` is 1 on the move and 0 at rest.
pub data Gait { time: F64, energy: F64 }

pub fn Gait.swing(self, rate: F64) -> F64 { (@time * rate).sin() * @energy }

// Draws something lifted and tilted as it would be at this moment of its motion.
pub fn Gait.carry(self, pen: Pen, motion: Motion, draw: fn()) {
  (lift, turn) = match motion {
    :glide => (0.0, -0.05 * @energy)
    :hop => (14.0 * @swing(8.0).abs(), 0.0)
    :wobble => (0.0, 0.28 * @swing(9.0))
    :strut => (2.5 * @swing(11.0).abs(), 0.06 * @swing(22.0))
  }

  pen.at(0.0, -lift, draw, turn: turn)
}

// Two legs that swing from hips at `height`.
pub fn Gait.draw_legs(self, pen: Pen, height: F64, color: Str) {
  for side in [-1.0, 1.0] {
    pen.at(side * 7.0, -height, turn: side * 0.6 * @swing(11.0), () => {
      pen.tube("M0 -4V{height - 2.0}l8 0m-8 0l6 4m-6 -4l-4 3", color, 2.0)
    })
  }
}
