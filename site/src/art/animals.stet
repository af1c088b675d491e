// The visitors. Each faces right, with the origin under its middle.
import ../rules/looks { Color, Look }
import ./dyes { paint, shade }
import ./gait { Gait }
import ./pen { Pen, cream, disc, ink, oval }
import ./props { draw_comb, draw_tail_feathers, draw_wing }

pub const beak = "#f59a2b"

// A white hen's ruff is black, which helps to tell her from the goose.
table ruff(color: Color) -> Str {
  :brown => "#dba160"
  :white => ink
  else   => cream
}

pub fn draw_hen(pen: Pen, look: Look, gait: Gait) {
  // She keeps her feet together to hop or wobble.
  steps = if look.motion == :strut { gait } else { Gait { ..gait, energy: 0.0 } }
  steps.draw_legs(pen, 16.0, beak)
  pen.at(-16.0, -34.0, () => draw_tail_feathers(pen, look.color))
  pen.at(22.0, -78.0, () => draw_comb(pen))
  pen.shape(oval(34.0, -57.0, 4.0, 7.0), "#e8443a")
  pen.shape("M33 -72l13 6l-13 4z", beak)
  pen.shape(
    "M-32 -48q22 8 38 -4q2 -28 17 -28q14 1 11 24q8 42 -32 43q-32 -1 -34 -35z",
    paint(look.color),
  )
  pen.line("M10 -52q3 9 7 2q4 9 7 1q4 7 7 -1", color: ruff(look.color), width: 2.5)
  pen.at(-2.0, -31.0, () => draw_wing(pen, look.color))
  pen.fill(disc(26.0, -69.0, 2.5), ink)
}

pub fn draw_goose(pen: Pen, gait: Gait) {
  gait.draw_legs(pen, 14.0, beak)
  pen.shape("M32 -91l18 8q-8 4 -19 3z", beak)
  pen.shape(
    "M-42 -50q26 8 50 4q9 -4 5 -30q-2 -19 12 -19q13 2 8 15q-9 4 -3 22q14 44 -28 46q-36 0 -44 -38z",
    paint(:white),
  )
  pen.at(-4.0, -30.0, () => draw_wing(pen, :white))
  pen.fill(disc(26.0, -86.0, 2.0), ink)
  pen.line("M22 -91l7 2", width: 1.5)
}

pub fn draw_cat(pen: Pen, gait: Gait) {
  fur = paint(:brown)
  pen.tube("M-36 -26q-22 -2 {-16.0 + 6.0 * (gait.time * 2.0).sin()} -32", fur, 6.0)
  for leg, x in [-30.0, -20.0, 16.0, 26.0] {
    reach = (if leg % 2 == 0 { 5.0 } else { -5.0 }) * gait.swing(7.0)
    pen.tube("M{x} -18l{reach} 15", fur, 6.5)
  }

  pen.shape(oval(-2.0, -25.0, 40.0, 14.0), fur)
  pen.line("M-24 -34l2 9M-12 -36l1 11M0 -36v11M12 -35l-1 9", color: shade(:brown), width: 4.0)
  pen.shape("M23 -40l1 -19l11 9h8l11 -9l1 19q2 18 -16 18t-16 -18z", fur)
  pen.fill(oval(40.0, -29.0, 7.0, 5.0), cream)
  pen.line(
    "M30 -39q3 3 6 0M44 -39q3 3 6 0M39 -32h2M49 -31l12 -2M49 -28l11 3M30 -31l-11 -2",
    width: 1.5,
  )
}

pub fn draw_tin_mouse(pen: Pen, gait: Gait) {
  key_width = 1.0 + 5.0 * (1.0 - gait.swing(6.0).abs())
  pen.line("M-19 -6q-14 4 -14 -7t-9 -7")
  pen.tube(
    "M-4 -28v-9"
      + oval(-4.0 - key_width, -41.0, key_width, 4.0)
      + oval(key_width - 4.0, -41.0, key_width, 4.0),
    "#e2b94e",
    1.5,
  )
  pen.shape(disc(-9.0, -3.0, 4.0) + disc(10.0, -3.0, 4.0), cream)
  pen.shape("M-20 -4q-2 -27 18 -27q18 0 29 23q0 4 -6 4z", paint(:blue))
  pen.shape(disc(9.0, -27.0, 8.0), "#f3b5b0")
  pen.fill(disc(16.0, -14.0, 2.0) + disc(27.0, -8.0, 2.8), ink)
}

pub fn draw_wool(pen: Pen, gait: Gait) {
  pen.line("M-8 -3q-14 6 -22 0t-22 {2.0 + 5.0 * gait.swing(8.0)}", color: paint(:red), width: 2.5)
  pen.at(0.0, -20.0, turn: gait.swing(3.0), () => {
    pen.shape(disc(0.0, 0.0, 20.0), paint(:red))
    pen.line(
      "M-16 -9q20 0 29 21M-8 -16q18 3 25 19M-18 0q10 0 17 6M-14 11l6 -8M-6 17l7 -9M3 17l4 -5",
      color: shade(:red),
    )
  })
}
