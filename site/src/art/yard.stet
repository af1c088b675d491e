// The yard, and the wall and door between it and the kitchen.
import ../rules/room { door_bottom, door_top, wall_x }
import ../rules/vector { Vector }
import ./pen { Pen, box, cream, disc, oval, scatter }

pub const wall_face_x = wall_x - 14.0
const yard_width = 1040.0

pub fn draw_yard(pen: Pen) {
  pen.at(wall_x, 0.0, () => {
    draw_sky(pen)
    pen.fill(box(0.0, 200.0, yard_width, 430.0), "#9cc968")
    pen.fill("M0 345q200 -10 330 20q120 40 -20 75q-130 30 -310 20z", "#d9c48f")
    draw_fence(pen)
    for seed in 0..70 { draw_weed(pen, seed) }
    pen.at(250.0, 290.0, () => draw_apple_tree(pen))
    pen.at(850.0, 320.0, () => draw_henhouse(pen))
  })
}

fn draw_sky(pen: Pen) {
  pen.fill(box(0.0, 0.0, yard_width, 202.0), "#b5def0")
  pen.glow(Vector(620.0, 66.0), 130.0, "255 245 190", 0.9)
  pen.fill(disc(620.0, 66.0, 32.0), "#ffd84d")
  for cloud in 0..3 {
    x = 80.0 + F64(cloud) * 375.0
    y = 44.0 + 40.0 * scatter(cloud + 3)
    pen.fill(
      oval(x, y, 56.0, 14.0) + disc(x - 14.0, y - 12.0, 20.0) + disc(x + 16.0, y - 8.0, 16.0),
      cream,
    )
  }

  pen.fill("M0 150q170 -60 380 -5t380 -15t280 10v62h-1040z", "#a5cc8d")
  pen.fill("M0 175q250 -40 520 0t520 -15v42h-1040z", "#86b862")
}

fn draw_fence(pen: Pen) {
  pen.tube("M0 198h1040M0 220h1040", "#e9dcc0", 5.0)
  for picket in 0..29 { pen.shape("M{picket * 36 + 22} 234v-46l7 -9l7 9v46z", cream) }
}

fn draw_weed(pen: Pen, seed: Int) {
  lean = 0.2 * F64(seed).sin()
  pen.at(30.0 + F64(seed) * 14.3, 262.0 + 350.0 * scatter(seed + 7), turn: lean, () => {
    pen.line("M0 0l-6 -9M0 0v-14M0 0l6 -9", color: "#5f9a45")
    if seed % 3 == 0 {
      petals = oval(0.0, -17.0, 8.0, 3.5) + oval(0.0, -17.0, 3.5, 8.0)
      pen.fill(petals, if seed % 2 == 0 { cream } else { "#f3a0b8" })
      pen.fill(disc(0.0, -17.0, 2.8), "#f2b632")
    }
  })
}

fn draw_apple_tree(pen: Pen) {
  pen.fill(oval(0.0, 0.0, 100.0, 22.0), "rgb(40 80 30 / 0.2)")
  pen.shape("M-24 0q12 -40 8 -120h32q-4 80 8 120z", "#8a5a35")
  pen.shape(
    "M-70 -105c-60 0 -66 -80 -14 -90c0 -60 70 -70 92 -40c40 -26 96 4 80 46c50 20 30 90 -22 84c-30 24 -106 24 -136 0z",
    "#5fa052",
  )
  for apple in 1..11 {
    place = Vector.at_angle(F64(apple) * 2.4, 28.0 * F64(apple).sqrt())
    pen.shape(disc(place.x, place.y * 0.6 - 160.0, 7.0), "#d8402f")
  }
}

fn draw_henhouse(pen: Pen) {
  pen.fill(oval(0.0, 0.0, 112.0, 20.0), "rgb(40 80 30 / 0.2)")
  pen.tube("M-70 -40v38M70 -40v38", "#8a5a35", 9.0)
  pen.shape("M-84 -36v-92l84 -56l84 56v92z", "#c4533f")
  pen.line("M-82 -58h164M-82 -80h164M-82 -102h164M-82 -124h164", color: "#a03f2f")
  pen.tube("M-98 -121l98 -66l98 66", cream, 10.0)
  pen.shape("M-24 -36v-40a24 24 0 0 1 48 0v40z" + disc(0.0, -142.0, 11.0), "#4a2a1e")
  pen.shape("M-24 -36l-26 62h52l22 -62z", "#e2b97e")
  pen.line("M-29 -21h46M-35 -5h47M-42 11h48", color: "#a3763a")
}

pub fn draw_side_wall(pen: Pen, is_door_open: Bool) {
  left = wall_face_x
  doorway = door_bottom - door_top
  for stone in 0..19 {
    pen.shape(
      box(left, F64(stone) * 33.5, 28.0, 33.5),
      "hsl(34 14% {60.0 + 10.0 * scatter(stone)}%)",
    )
  }

  if is_door_open {
    pen.fill("M{left} {door_top}l-230 -40v{doorway + 80.0}l230 -40z", "rgb(255 246 190 / 0.4)")
    pen.fill(box(left - 2.0, door_top, 32.0, doorway), "#ebdcb8")
    pen.at(left + 28.0, door_top, () => draw_open_door(pen))
  } else {
    pen.shape(box(left, door_top, 28.0, doorway), "#4f86a0")
    pen.line("M{left + 9.0} {door_top}v{doorway}m10 0v{-doorway}", color: "#3b6a80", width: 1.5)
    pen.shape(
      box(left - 3.0, door_top + 45.0, 12.0, 40.0) + disc(left - 5.0, door_bottom - 16.0, 5.0),
      "#e2b94e",
    )
  }

  for y in [door_top - 10.0, door_bottom] { pen.shape(box(left - 4.0, y, 36.0, 10.0), "#7a4d2b") }
}

fn draw_open_door(pen: Pen) {
  pen.shape(box(0.0, -140.0, 84.0, 140.0), "#4f86a0")
  pen.line("M21 -138v136M42 -138v136M63 -138v136", color: "#3b6a80")
  pen.shape(box(24.0, -42.0, 36.0, 34.0) + disc(73.0, -72.0, 4.5), "#e2b94e")
}
