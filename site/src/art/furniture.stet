// The things that stand in the way. Each is drawn round the middle of its footprint.
import ../rules/room { Furniture }
import ./pen { Pen, cream, disc, oval, scatter }

const tin = "#b4bec4"
const dark_tin = "#87939b"

pub fn draw_furniture(pen: Pen, item: Furniture) {
  radius = item.footprint.radius
  pen.at(item.footprint.center.x, item.footprint.center.y, () => {
    pen.fill(oval(0.0, radius * 0.25, radius + 5.0, radius * 0.75), "rgb(67 41 27 / 0.2)")
    match item.piece {
      :churn => draw_churn(pen)
      :sack => draw_sack(pen)
      :barrel => draw_barrel(pen)
      :basket => draw_basket(pen)
      :tub => draw_tub(pen)
    }
  })
}

fn draw_churn(pen: Pen) {
  pen.tube("M-22 -44q-16 -4 -8 14M22 -44q16 -4 8 14", dark_tin, 2.5)
  pen.shape("M-29 10v-42l13 -20v-12h32v12l13 20v42a29 14 0 0 1 -58 0z", tin)
  pen.line("M-28 -30a28 11 0 0 0 56 0M-28 2a28 13 0 0 0 56 0", color: dark_tin, width: 3.0)
  pen.line("M-18 -16v20", color: "#e6ecef", width: 4.0)
  pen.shape(oval(0.0, -65.0, 20.0, 8.0), "#d3dadd")
  pen.tube("M-6 -66q6 -9 12 0", dark_tin, 2.0)
}

fn draw_sack(pen: Pen) {
  pen.shape("M-10 -48l-12 -18q12 5 22 -2q10 7 22 2l-12 18z", "#e6d6b4")
  pen.shape("M-11 -48q-34 20 -27 62q-2 14 38 14t38 -14q7 -42 -27 -62z", "#f3e8cf")
  pen.tube("M-12 -48h24", "#a9503c", 3.0)
  pen.line(disc(0.0, -6.0, 19.0), color: "#5c86b5")
  pen.line("M0 7v-25M-7 -5l7 6l7 -6M-7 -11l7 6l7 -6M-6 -17l6 6l6 -6", color: "#5c86b5")
}

fn draw_barrel(pen: Pen) {
  pen.shape("M-35 -48q-14 30 0 62a35 17 0 0 0 70 0q14 -32 0 -62z", "#a8703f")
  pen.line("M-20 -36q-8 32 0 63M0 -32v62M20 -36q8 32 0 63", color: "#7a4d2b")
  pen.tube("M-40 -30a40 16 0 0 0 80 0M-39 0a39 17 0 0 0 78 0", dark_tin, 3.0)
  pen.shape(oval(0.0, -48.0, 35.0, 15.0), "#5f3b22")
  for (x, y) in [(-10.0, -57.0), (11.0, -57.0), (-20.0, -49.0), (20.0, -49.0), (0.0, -46.0)] {
    pen.shape(disc(x, y, 10.0), "#a9c455")
    pen.line("M{x} {y - 5.0}l2 -5")
  }
}

fn draw_basket(pen: Pen) {
  pen.shape(oval(0.0, -26.0, 40.0, 16.0), "#7a4d2b")
  pen.tube("M4 -40l16 -32M8 -38l24 -26", tin, 1.5)
  for (x, y, wool) in [
    (-19.0, -33.0, "#5c86b5"), (19.0, -32.0, "#9a6238"), (0.0, -27.0, "#f2c84b"),
  ] {
    pen.shape(disc(x, y, 16.0), wool)
    pen.line(
      "M{x - 11.0} {y - 7.0}q14 0 21 13M{x - 3.0} {y - 13.0}q11 2 16 12",
      color: "rgb(0 0 0 / 0.2)",
    )
  }

  pen.shape("M-40 -26a40 16 0 0 0 80 0l-5 40a35 15 0 0 1 -70 0z", "#d2a45e")
  for y in [-13, -3, 7] { pen.line("M-36 {y}a36 14 0 0 0 72 0", color: "#a3763a") }
  pen.line("M-24 -12l2 36M-8 -9v37M8 -9v37M24 -12l-2 36", color: "#a3763a")
}

fn draw_tub(pen: Pen) {
  pen.shape("M-54 -26l6 42a48 23 0 0 0 96 0l6 -42z", tin)
  pen.line("M-51 -8a51 23 0 0 0 102 0M-49 5a49 23 0 0 0 98 0", color: dark_tin, width: 3.0)
  pen.shape(oval(0.0, -26.0, 54.0, 24.0), "#d3dadd")
  pen.shape(oval(0.0, -25.0, 46.0, 18.0), "#93c6de")
  pen.shape("M4 -28l12 -44l30 7l-11 43z", "#c48c55")
  pen.line("M18 -60l21 5M16 -52l21 5M14 -44l21 5", color: "#7a4d2b")
  for bubble in 0..14 {
    x = F64(bubble) * 5.4 - 35.0
    pen.fill(disc(x, -33.0 + 15.0 * scatter(bubble), 5.0 + 4.0 * scatter(bubble + 20)), cream)
  }
}
