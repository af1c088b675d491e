// The chicks, their eggs and their grain.
import ../rules/cast { ChickId }
import ../rules/chick { Chick, Spill, grain_in_spill, spill_radius }
import ../rules/vector { Vector }
import ./animals { beak }
import ./dyes { paint, shade, tuft_colors }
import ./gait { Gait }
import ./pen { Pen, disc, ink, oval, scatter }

const shell = "#fbeedb"
const lower_shell = "M-13 -15l5 4l4 -5l5 5l4 -5l8 2q1 14 -13 14t-13 -15z"
const upper_shell = "M-13 -15l5 4l4 -5l5 5l4 -5l8 2q-3 -20 -13 -20t-13 19z"

const cracking_ms = 2500
const shedding_ms = 1200

pub fn draw_chick(pen: Pen, id: ChickId, chick: Chick, growth: Int, time: F64, is_asleep: Bool) {
  own_time = time * 1.5 + F64(id) * 1.3
  if not chick.is_hatched() { return draw_egg(pen, -chick.awake_ms, own_time) }

  gait = Gait {
    time: own_time,
    energy: if is_asleep { 0.0 } else { 0.45 * chick.body.liveliness() },
  }

  bow = if chick.is_pecking and not is_asleep {
    0.8 * (own_time * 7.0).sin().abs()
  } else {
    0.04 * (own_time * 2.0).sin()
  }

  gait.carry(pen, :hop, () => {
    pen.line("M-4 -6v6h3M3 -6v6h3", color: "#c9731a")
    pen.at(0.0, -8.0, turn: bow, () => draw_fluff(pen, id, growth, gait, is_asleep))
  })

  if chick.awake_ms < shedding_ms {
    draw_flying_shell(pen, F64(chick.awake_ms) / F64(shedding_ms))
  }
}

fn draw_fluff(pen: Pen, id: ChickId, growth: Int, gait: Gait, is_asleep: Bool) {
  // Each stage of growth adds a feather to the tail.
  for feather in 0..growth {
    pen.at(-9.0, -6.0, turn: -1.4 + 0.45 * F64(feather), () => {
      pen.shape("M0 0q-6 -9 0 -17q6 8 0 17z", shade(:yellow))
    })
  }

  pen.line("M4 -23l-4 -6M5 -23v-8M6 -23l4 -5", color: tuft_colors[id], width: 3.0)
  pen.shape("M13 -18l8 3l-8 4z", beak)
  pen.shape("M-16 -11q6 3 11 -2q-1 -12 10 -12q11 1 9 14q2 15 -13 15q-15 0 -17 -15z", paint(:yellow))
  pen.at(
    1.0,
    -6.0,
    turn: gait.swing(16.0),
    () => pen.fill(oval(-4.0, 1.0, 6.0, 4.0), shade(:yellow)),
  )
  pen.fill(disc(7.0, -11.5, 2.3), "#ffa876")
  if is_asleep {
    pen.line("M6 -17q2 2 4 0", width: 1.3)
  } else {
    pen.fill(disc(8.5, -17.0, 1.9), ink)
  }
}

fn draw_egg(pen: Pen, ms_to_go: Int, time: F64) {
  is_cracking = ms_to_go < cracking_ms
  rocking = if is_cracking {
    0.25 * (time * 12.0).sin()
  } else {
    0.14 * time.sin().powi(8) * (time * 9.0).sin()
  }

  pen.at(0.0, 0.0, turn: rocking, () => {
    pen.shape(
      if is_cracking {
        lower_shell + upper_shell
      } else {
        "M0 0q-14 0 -13 -15q3 -19 13 -19t13 20q1 14 -13 14z"
      },
      shell,
    )
    pen.fill(disc(-4.0, -23.0, 1.3) + disc(5.0, -20.0, 1.0) + disc(3.0, -6.0, 1.4), "#cfa87c")
  })
}

fn draw_flying_shell(pen: Pen, progress: F64) {
  pen.faded(1.0 - progress.powi(3), () => {
    pen.shape(lower_shell, shell)
    height = 12.0 + 40.0 * progress.sqrt()
    pen.at(-20.0 * progress, -height, turn: -progress, () => pen.shape(upper_shell, shell))
  })
}

// The seeds of a full spill, from the middle outward.
const seeds: List<Text> = List.filled_by(46, seed => {
  place = Vector.at_angle(F64(seed) * 2.4, 5.0 * F64(seed).sqrt() + 9.0 * scatter(seed))
  length = Vector.at_angle(F64(seed), 3.5)
  "M{place.x.to_fixed(1)} {(place.y * 0.7).to_fixed(1)}l{length.x.to_fixed(1)} {length.y.to_fixed(1)}"
})

pub fn draw_spill(pen: Pen, spill: Spill) {
  if spill.grain == 0 { return }
  pen.glow(spill.place, spill_radius, "255 205 70", 0.75)
  uneaten = seeds[..(seeds.size * spill.grain).ceil_div(grain_in_spill)].join("")
  pen.at(spill.place.x, spill.place.y, () => {
    pen.line(uneaten, color: "#96611c", width: 6.0)
    pen.line(uneaten, color: "#f6c445", width: 3.8)
  })
}
