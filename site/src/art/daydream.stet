// A chick's picture of its parent, which is shown on its card and in its thought bubble.
import ../rules/looks { Shape }
import ../rules/mind { Picture }
import ./dyes { paint }
import ./gait { Gait }
import ./pen { Pen, cream, disc }

// Each stands on the origin, and is at most 48 wide and 44 high. A parent with no shape yet is a
// blot.
pub table silhouette(shape: Shape?) -> Literal {
  none             => "M-12 -8c-14 -4 -8 -20 2 -18c0 -14 20 -14 20 -1c14 0 12 18 2 19c-4 10 -20 10 -24 0z"
  some(:round)     => "M0 0c-25 0 -25 -37 0 -37s25 37 0 37z"
  some(:tall)      => "M-10 0v-34c0 -13 20 -13 20 0v34z"
  some(:long)      => "M-15 -9c-12 0 -12 -18 0 -18h30c12 0 12 18 0 18z"
  some(:feathered) => "M0 0q-17 0 -19 -16l-5 -8l5 1l-2 -10l6 5l2 -8q3 14 11 14q7 0 7 -9q0 -7 4 -8l1 -5l3 3l3 -3l1 5q2 1 2 3l5 3l-5 2q6 31 -19 31z"
}

// Whatever it is, the chick remembers a kind face.
pub table face(shape: Shape?) -> Literal {
  none                        => ""
  some(:round) or some(:long) => "M-10 -20q3 -4 6 0M4 -20q3 -4 6 0M-3 -15q3 3 6 0"
  some(:tall)                 => "M-6 -31q2 -3 4 0M2 -31q2 -3 4 0M-2 -25q2 2 4 0"
  some(:feathered)            => "M9 -28q2 -3 5 0M-10 -15q6 11 17 1"
}

pub fn parent_paint(picture: Picture) -> Literal {
  match picture.main_color() {
    some(color) => paint(color)
    none => "#e9e0d0"
  }
}

// Draws a bubble above a chick whose feet are at the origin.
pub fn draw_daydream(pen: Pen, picture: Picture, time: F64) {
  pen.shape(disc(-1.0, -47.0, 3.0) + disc(-5.0, -58.0, 5.0) + disc(-10.0, -100.0, 34.0), cream)
  pen.at(-10.0, -82.0, size: 0.85, () => {
    gait = Gait { time, energy: 0.6 }
    motion = picture.main_motion()
    drift = if motion == some(:glide) { 9.0 * gait.swing(2.0) } else { 0.0 }
    pen.at(drift, 0.0, () => {
      gait.carry(pen, motion else :glide, () => draw_parent(pen, picture))
    })
  })
}

fn draw_parent(pen: Pen, picture: Picture) {
  pen.shape(silhouette(picture.main_shape()), parent_paint(picture))
  pen.line(face(picture.main_shape()))
}
