// Puts a whole frame together, from the floor up.
import math { pi }
import ../rules/cast { ChickId, Kind, chick_ids }
import ../rules/game { Game, day_ms }
import ../rules/body { Body }
import ../rules/procession { nights_to_grow_strong }
import ../rules/room { Furniture, hearth }
import ../rules/thing { Thing }
import ../rules/attention { Scene }
import ../rules/vector { Vector }
import ./signs { draw_blind_spots, draw_feelings, draw_halo, draw_snores, draw_threads }
import ./yard { draw_side_wall, draw_yard }
import ./animals
import ./chicks { draw_chick, draw_spill }
import ./easel { Backdrop }
import ./furniture { draw_furniture }
import ./gait { Gait }
import ./interior { draw_interior, draw_lights }
import ./pen { Pen, box, oval }
import ./props { draw_prop }

pub const width = 1040.0
pub const height = 620.0

// What the player is paying attention to.
pub data Focus { in_hand: Kind, watched: ChickId? }

const pan_begins_x = 900.0
const pan_length = 600.0
const last_camera_x = 890.0

// How far the view has slid to the right. It goes with the hen as she crosses the yard.
pub fn camera_x(game: Game) -> F64 {
  progress = match game.phase {
    :leaving => ((game.kitchen.thing(:hen)?.body.position.x else 0.0) - pan_begins_x) / pan_length
    :ended(_) => 1.0
    else => 0.0
  }

  last_camera_x * (1.0 - (pi * progress.clamp(0.0, 1.0)).cos()) / 2.0
}

// The parts of the farm that never move.
pub fn paint_scenery(scale: F64) -> Backdrop {
  Backdrop(last_camera_x + width + 1.0, height, scale, pen => {
    draw_yard(pen)
    draw_interior(pen)
  })
}

pub fn draw_picture(pen: Pen, scenery: Backdrop, game: Game, focus: Focus, time: F64) {
  pen.at(-camera_x(game), 0.0, () => {
    scenery.draw(pen)
    draw_farm(pen, game, focus, time)
  })
}

fn draw_farm(pen: Pen, game: Game, focus: Focus, time: F64) {
  scene = game.kitchen.floor.scene()
  is_night = game.phase == :evening
  hour = if is_night { 1.0 } else { min(F64(game.elapsed_ms) / F64(day_ms), 1.0) }
  draw_lights(pen, hour, time)
  draw_side_wall(pen, scene.room.is_door_open)
  for spill in game.kitchen.floor.spills { draw_spill(pen, spill) }
  if game.phase is :morning | :daytime { draw_guides(pen, game, scene, focus, time) }
  draw_standing(pen, game, time)

  if is_night {
    pen.fill(box(0.0, 0.0, width, height), "rgb(24 18 60 / 0.58)")
    pen.glow(hearth.center - Vector(0.0, 60.0), 250.0, "255 170 70", 0.42)
    draw_snores(pen, scene, time)
  } else {
    // The story opens on Pip's thoughts.
    is_opening = game.phase == :morning and game.dawn.day == 1
    draw_feelings(pen, game.kitchen, scene, if is_opening { some(0) } else { focus.watched }, time)
  }
}

// Sight works both ways, so the shade round a prop shows where a chick would lose it.
fn draw_guides(pen: Pen, game: Game, scene: Scene, focus: Focus, time: F64) {
  hand = game.kitchen.thing(focus.in_hand)?.body.position else panic("a prop never leaves")
  if focus.watched is some(chick) and scene.eyes[chick] is some(eye) {
    draw_blind_spots(pen, scene.room, eye, 0.4)
  } else {
    draw_blind_spots(pen, scene.room, hand, 0.15)
  }

  draw_halo(pen, hand, time)
  draw_threads(pen, game.kitchen, scene, time)
}

type Standing = furniture(Furniture) | thing(Thing) | chick(ChickId)

// What's lower on the screen is nearer, and so is drawn later.
fn draw_standing(pen: Pen, game: Game, time: F64) {
  floor = game.kitchen.floor
  everything = floor.room.furniture.map(item => (item.footprint.center.y, Standing.furniture(item)))
    + floor.things.map(thing => (thing.body.position.y, Standing.thing(thing)))
    + chick_ids.map(id => (floor.chicks[id].body.position.y, Standing.chick(id)))

  for (_, standing) in everything.sorted_by(((y, _)) => y) {
    match standing {
      :furniture(item) => draw_furniture(pen, item)
      :thing(thing) => {
        gait = Gait { time, energy: if game.is_running() { thing.body.liveliness() } else { 0.0 } }
        pen.faded(thing.presence(), () => {
          stand(pen, thing.body, 28.0, 1.0, () => draw_thing(pen, thing, gait))
        })
      }
      :chick(id) => {
        growth = min(game.dawn.good_nights[id], nights_to_grow_strong)
        stand(pen, floor.chicks[id].body, 13.0, 1.04 + 0.1 * F64(growth), () => {
          draw_chick(pen, id, floor.chicks[id], growth, time, game.phase == :evening)
        })
      }
    }
  }
}

fn stand(pen: Pen, body: Body, shadow: F64, size: F64, draw: fn()) {
  pen.fill(oval(body.position.x, body.position.y, shadow, shadow * 0.32), "rgb(67 41 27 / 0.2)")
  pen.at(body.position.x, body.position.y, draw, size: size, is_mirrored: body.faces_left)
}

fn draw_thing(pen: Pen, thing: Thing, gait: Gait) {
  gait.carry(pen, thing.look.motion, () => match thing.kind {
    :hen => animals.draw_hen(pen, thing.look, gait)
    :goose => animals.draw_goose(pen, gait)
    :cat => animals.draw_cat(pen, gait)
    :mouse => animals.draw_tin_mouse(pen, gait)
    :wool => animals.draw_wool(pen, gait)
    :teapot | :jug | :loaf | :boot => draw_prop(pen, thing.kind, thing.look, gait)
  })
}
