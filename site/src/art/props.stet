// The props and their disguises. Each faces right, with the origin under its middle.
import ../rules/cast { Kind }
import ../rules/looks { Color, Look, Motion, Shape }
import ./dyes { paint, shade }
import ./gait { Gait }
import ./pen { Pen, cream, disc, oval }

const steel = "#c9d1d6"
const gear_height = 13.0

table outline(prop: Kind) -> Str {
  :jug  => "M-13 0q-9 -16 -2 -32q5 -10 0 -22h36q-12 10 -6 22q7 16 -2 32z"
  :loaf => "M-32 0q-8 -4 -5 -13q5 -14 37 -14t37 14q3 9 -5 13z"
  :boot => "M-16 0v-54h27l-1 33q19 3 19 14v7z"
  else  => "M-15 0q-12 -6 -12 -19q2 -21 27 -21t27 21q0 13 -12 19z"
}

table top_of(prop: Kind) -> F64 {
  :jug or :boot => -54.0
  :loaf         => -26.0
  else          => -40.0
}

pub fn draw_prop(pen: Pen, prop: Kind, look: Look, gait: Gait) {
  own_look = prop.own_look else panic("every prop has a look of its own")
  costume = if look.shape == own_look.shape { none } else { some(look.shape) }
  draw_gear(pen, look.motion, gait)
  pen.at(0.0, -gear_height, () => {
    if costume is some(shape) { draw_costume_back(pen, shape, look.color) }
    draw_handles(pen, prop, paint(own_look.color))
    pen.shape(outline(prop), paint(look.color))
    if look.color == own_look.color {
      draw_markings(pen, prop)
    } else {
      draw_stitches(pen, prop, look.color)
    }

    if costume is some(shape) { draw_costume_front(pen, shape, look.color, top_of(prop)) }
  })
}

// A prop glides on wheels, hops on a spring, wobbles on a rocker and struts on two forks.
fn draw_gear(pen: Pen, motion: Motion, gait: Gait) {
  match motion {
    :glide => {
      pen.tube("M-21 -11h42", "#c48c55", 3.0)
      for x in [-13.0, 13.0] { pen.shape(disc(x, -5.0, 5.5) + disc(x, -5.0, 0.5), cream) }
    }
    :hop => pen.tube("M-8 -14l16 3l-16 4l16 4l-16 3h16", steel, 1.2)
    :wobble => pen.shape("M-25 -14h50q-6 14 -25 14t-25 -14z", "#e2b97e")
    :strut => gait.draw_legs(pen, gear_height, steel)
  }
}

// These stick out of any cozy, so a prop can still be told by its own color.
fn draw_handles(pen: Pen, prop: Kind, color: Str) {
  match prop {
    :teapot => {
      pen.tube("M-22 -30c-22 -8 -22 24 0 20", color, 4.0)
      pen.shape("M20 -7q17 -2 17 -18q0 -7 7 -11q-14 -3 -15 8q-1 4 -6 3z", color)
      pen.shape(disc(0.0, -47.0, 4.0), color)
      pen.shape(oval(0.0, -39.0, 14.0, 6.0), color)
    }
    :jug => pen.tube("M-12 -45c-24 -4 -22 28 -4 30", color, 4.0)
    :boot => pen.tube("M-14 -52c-12 -16 8 -16 5 0", color, 2.5)
    else => {}
  }
}

fn draw_markings(pen: Pen, prop: Kind) {
  match prop {
    :jug => pen.line("M-15 -24h30M-15 -13h30", color: cream, width: 4.5)
    :loaf => pen.line("M-21 -13l7 -8M-4 -13l8 -9M13 -12l7 -8", color: "#f0d09a", width: 4.0)
    :boot => pen.line("M-13 -48h21M-13 -3h39", color: shade(:green), width: 4.0)
    else => for (x, y) in [
      (-16.0, -22.0), (0.0, -29.0), (16.0, -22.0), (-7.0, -11.0), (8.0, -11.0),
    ] {
      pen.fill(disc(x, y, 3.4), cream)
    }
  }
}

fn draw_stitches(pen: Pen, prop: Kind, color: Color) {
  pen.inside(outline(prop), () => {
    for row in 1..8 {
      pen.line("M-38 {-7 * row}" + "l3 3l3 -3m3 0".repeat(9), color: shade(color), width: 1.4)
    }
  })
}

// A cushion makes a prop round, a hat makes it tall, a stocking long, and a duster feathered.
fn draw_costume_back(pen: Pen, shape: Shape, color: Color) {
  match shape {
    :round => {
      pen.shape(disc(0.0, -30.0, 33.0), paint(color))
      pen.line(disc(0.0, -30.0, 27.0), color: shade(color))
    }
    :long => {
      pen.tube("M-52 -11h102", paint(color), 19.0)
      pen.line("M-50 -18v14M-41 -18v14M40 -18v14M49 -18v14", color: shade(color), width: 4.0)
    }
    :feathered => pen.at(-12.0, -18.0, () => draw_tail_feathers(pen, color))
    :tall => {}
  }
}

fn draw_costume_front(pen: Pen, shape: Shape, color: Color, top: F64) {
  match shape {
    :tall => {
      pen.shape("M-13 {top}l-3 -38h32l-3 38z", paint(color))
      pen.tube("M-21 {top}h42", shade(color), 4.0)
    }
    :feathered => {
      pen.at(2.0, top, () => draw_comb(pen), size: 1.2)
      pen.at(0.0, top / 2.0, () => draw_wing(pen, color), size: 0.8)
    }
    :round | :long => {}
  }
}

pub fn draw_tail_feathers(pen: Pen, color: Color) {
  for feather in 0..4 {
    pen.at(0.0, 0.0, turn: -0.25 - 0.36 * F64(feather), () => {
      pen.shape(
        "M0 0q-15 -26 -2 -46q17 18 2 46z",
        if feather % 2 == 0 { shade(color) } else { paint(color) },
      )
    })
  }
}

pub fn draw_wing(pen: Pen, color: Color) {
  pen.shape("M14 -4q-10 -12 -36 -6q1 7 8 8q-1 6 7 6q2 7 11 6q12 -3 10 -14z", shade(color))
}

pub fn draw_comb(pen: Pen) {
  pen.shape("M-8 2c-9 -10 0 -15 3 -8c-2 -12 10 -12 8 -1c6 -8 13 1 4 9z", "#e8443a")
}
