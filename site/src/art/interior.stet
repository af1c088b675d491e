// The kitchen's floor and back wall.
import math { pi, tau }
import ../rules/room { hearth, nest, wall_x }
import ../rules/vector { Vector }
import ./pen { Pen, box, cream, disc, oval, scatter }

pub const skirting_y = 186.0

const oak = "#a8703f"
const dark_oak = "#7a4d2b"
const iron = "#3c3a40"

const stove_y = 198.0

pub fn draw_interior(pen: Pen) {
  draw_flagstones(pen)
  draw_rug(pen)
  draw_nest(pen)
  draw_back_wall(pen)
  pen.at(675.0, 196.0, () => draw_dresser(pen))
  pen.at(hearth.center.x, stove_y, () => draw_stove(pen))
  pen.glow(Vector(hearth.center.x, 215.0), 190.0, "255 160 50", 0.36)
}

// Draws the sun and the fire. `hour` runs from 0 at dawn to 1 at dusk, and `time` is in seconds.
pub fn draw_lights(pen: Pen, hour: F64, time: F64) {
  pen.at(120.0, 36.0, () => draw_window(pen, hour))
  pen.at(hearth.center.x, stove_y, () => draw_fire(pen, time))
}

fn draw_flagstones(pen: Pen) {
  pen.fill(box(0.0, skirting_y, wall_x, 440.0), "#c7b493")
  for row in 0..8 {
    for column in 0..12 {
      lightness =
        (if (row + column) % 2 == 0 { 82.0 } else { 76.5 }) + 2.5 * scatter(row * 12 + column)
      stone = box(F64(column) * 80.0 + 1.0, skirting_y + F64(row) * 55.0, 78.0, 53.0)
      pen.fill(stone, "hsl(38 38% {lightness}%)")
    }
  }

  pen.fill("M130 200h150l70 130h-170z", "rgb(255 250 215 / 0.3)")
  pen.fill(box(0.0, skirting_y, wall_x, 12.0), "rgb(67 41 27 / 0.14)")
}

fn draw_rug(pen: Pen) {
  for ring, color in ["#7d4a58", "#96606a", "#85586e", "#a06c6c", "#85586e", "#96606a"] {
    braid = disc(hearth.center.x, hearth.center.y, hearth.radius - F64(ring) * 15.0)
    pen.fill(braid, color)
    pen.dashes(braid, "rgb(255 226 180 / 0.55)", 2.5)
  }
}

fn draw_nest(pen: Pen) {
  Vector { x, y } = nest.center
  pen.fill(oval(x, y + 4.0, 78.0, 68.0), "rgb(67 41 27 / 0.16)")
  pen.shape(oval(x, y - 4.0, 73.0, 65.0), "#cf9f4c")
  pen.fill(oval(x, y - 4.0, 55.0, 48.0), "#a3763a")
  for straw in 0..64 {
    angle = tau * F64(straw) / 64.0
    place = Vector.at_angle(angle, 56.0 + 17.0 * scatter(straw))
    color = if straw % 3 == 0 { "#a3763a" } else { "#f0d083" }
    pen.at(x + place.x, y - 4.0 + place.y * 0.89, turn: angle + scatter(straw + 99) - 0.5, () => {
      pen.line("M0 -14q4 14 0 28", color: color)
    })
  }
}

fn draw_back_wall(pen: Pen) {
  pen.fill(box(0.0, 0.0, wall_x, skirting_y), "#f4e6c8")
  pen.shape(box(-2.0, 128.0, wall_x, 58.0), "#86a08a")
  for plank in 1..32 { pen.line("M{plank * 30} 130v54", color: "#6f8a75") }
  pen.shape(box(-2.0, 123.0, wall_x, 8.0), "#a4bba5")
  pen.shape(box(-2.0, -2.0, wall_x, 20.0), dark_oak)

  pen.line("M52 18v76")
  for onion in 0..5 {
    pen.shape(oval(45.0 + F64(onion % 2) * 14.0, 44.0 + F64(onion) * 13.0, 10.0, 9.0), "#d99a52")
  }

  for (x, radius) in [(330.0, 19.0), (371.0, 14.0)] {
    pen.tube("M{x} 20v40", iron, 3.0)
    pen.shape(disc(x, 56.0 + radius, radius), "#cf7a45")
    pen.fill(disc(x, 56.0 + radius, radius - 5.0), "#e59a62")
  }
}

fn draw_window(pen: Pen, hour: F64) {
  glass = box(0.0, 0.0, 150.0, 96.0)
  pen.inside(glass, () => {
    pen.fill(glass, "#b5def0")
    pen.fill(glass, "rgb(245 140 95 / {hour.powi(4)})")
    pen.fill(disc(28.0 + 96.0 * hour, 64.0 - 46.0 * (pi * hour).sin(), 12.0), "#ffd84d")
    pen.fill("M0 78q40 -18 80 -4t70 -6v30h-150z", "#8dba68")
  })

  pen.tube(glass + "M75 0v96M0 48h150", cream, 4.0)
  for (x, is_mirrored) in [(-10.0, false), (160.0, true)] {
    pen.at(x, -8.0, is_mirrored: is_mirrored, () => {
      pen.shape("M0 0h40q-2 44 -28 66q8 16 6 32h-18z", "#d9705c")
      pen.line("M12 2q0 36 -7 60M26 2q-1 36 -17 60", color: "#f3b5a3", width: 3.0)
    })
  }

  pen.shape(box(-16.0, 96.0, 182.0, 9.0), oak)
}

fn draw_dresser(pen: Pen) {
  pen.shape(box(6.0, -164.0, 208.0, 96.0), dark_oak)
  for place in 0..5 {
    x = 32.0 + F64(place) * 39.0
    pen.shape(disc(x, -137.0, 16.0), cream)
    pen.line(disc(x, -137.0, 9.0), color: "#5c86b5", width: 3.0)
  }

  for place, jam in ["#b73e48", "#e8a33d", "#6d4472", "#8faa4b", "#e8a33d", "#b73e48"] {
    x = 21.0 + F64(place) * 31.5
    pen.shape(box(x, -96.0, 21.0, 24.0), jam)
    pen.shape(box(x - 1.0, -102.0, 23.0, 7.0), cream)
  }

  pen.shape(
    box(0.0, -169.0, 220.0, 9.0) + box(6.0, -120.0, 208.0, 6.0) + box(2.0, -66.0, 216.0, 66.0),
    oak,
  )
  pen.shape(box(-4.0, -73.0, 228.0, 9.0), "#c48c55")
  for door in 0..3 {
    x = 12.0 + F64(door) * 68.0
    pen.shape(box(x, -55.0, 60.0, 45.0), "#b67e48")
    pen.shape(disc(x + 30.0, -43.0, 3.0), cream)
  }
}

fn draw_stove(pen: Pen) {
  chimney = box(-100.0, -180.0, 200.0, 170.0)
  pen.fill(chimney, "#e0c3a3")
  pen.inside(chimney, () => {
    for brick in 0..66 {
      row = brick / 6
      x = -120.0 + F64(brick % 6) * 40.0 + F64(row % 2) * 20.0
      pen.fill(
        box(x, -180.0 + F64(row) * 16.0, 38.0, 14.0),
        "hsl(15 44% {50.0 + 9.0 * scatter(brick)}%)",
      )
    }
  })

  pen.line(chimney)
  pen.shape(
    box(22.0, -180.0, 26.0, 92.0) + box(-68.0, -10.0, 14.0, 10.0) + box(54.0, -10.0, 14.0, 10.0),
    iron,
  )
  pen.shape(box(-74.0, -86.0, 148.0, 78.0), iron)
  pen.shape(box(-81.0, -95.0, 162.0, 11.0), "#57545c")
  pen.tube("M-53 -116q15 -26 30 0M-20 -102l14 -14", "#cf7a45", 3.0)
  pen.shape("M-60 -96q0 -26 22 -26t22 26z", "#e08e55")
}

fn draw_fire(pen: Pen, time: F64) {
  mouth = "M-44 -19v-34q44 -40 88 0v34z"
  pen.fill(mouth, "#5c1f12")
  for flame in 0..5 {
    x = F64(flame - 2) * 15.0
    tip = 34.0 + 8.0 * (time * 7.0 + F64(flame) * 2.1).sin()
    pen.fill("M{x - 13.0} -19q0 -18 13 {-tip}q13 {tip - 18.0} 13 {tip}z", "#f47b2a")
    pen.fill("M{x - 7.0} -19q7 {-tip * 1.2} 14 0z", "#ffd84d")
  }

  pen.tube(mouth, "#c9a04e", 2.5)
}
