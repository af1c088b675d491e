// Puts a whole frame together, from the floor up.
import ../rules/cast { ChickId, chick_ids }
import ../rules/game { Game, day_ms }
import ../rules/body { Body }
import ../rules/room { Furniture }
import ../rules/thing { Thing }
import ./animals
import ./chicks { draw_chick, draw_spill }
import ./furniture { draw_furniture }
import ./gait { Gait }
import ./interior { draw_interior }
import ./pen { Pen, oval }
import ./props { draw_prop }

pub const width = 1040.0
pub const height = 620.0

pub fn draw_picture(pen: Pen, game: Game, time: F64) {
  draw_interior(pen, min(F64(game.elapsed_ms) / F64(day_ms), 1.0), time)
  for spill in game.kitchen.floor.spills { draw_spill(pen, spill) }
  draw_standing(pen, game, time)
}

type Standing = furniture(Furniture) | thing(Thing) | chick(ChickId)

// What's lower on the screen is nearer, and so is drawn later.
fn draw_standing(pen: Pen, game: Game, time: F64) {
  floor = game.kitchen.floor
  everything = floor.room.furniture.map(item => (item.footprint.center.y, Standing.furniture(item)))
    + floor.things.map(thing => (thing.body.position.y, Standing.thing(thing)))
    + chick_ids.map(id => (floor.chicks[id].body.position.y, Standing.chick(id)))
  chick_size = 1.0 + 0.04 * F64(game.dawn.day)

  for (_, standing) in everything.sorted_by(((y, _)) => y) {
    match standing {
      :furniture(item) => draw_furniture(pen, item)
      :thing(thing) => {
        gait = Gait { time, energy: if game.is_running() { thing.body.liveliness() } else { 0.0 } }
        stand(pen, thing.body, 28.0, 1.0, () => draw_thing(pen, thing, gait))
      }
      :chick(id) => stand(pen, floor.chicks[id].body, 13.0, chick_size, () => {
        draw_chick(pen, id, floor.chicks[id], time, game.phase == :evening)
      })
    }
  }
}

fn stand(pen: Pen, body: Body, shadow: F64, size: F64, draw: fn()) {
  pen.fill(oval(body.position.x, body.position.y, shadow, shadow * 0.32), "rgb(67 41 27 / 0.2)")
  pen.at(body.position.x, body.position.y, draw, size: size, is_mirrored: body.faces_left)
}

fn draw_thing(pen: Pen, thing: Thing, gait: Gait) {
  gait.carry(pen, thing.look.motion, () => match thing.kind {
    :hen => animals.draw_hen(pen, gait)
    :goose => animals.draw_goose(pen, gait)
    :cat => animals.draw_cat(pen, gait)
    :mouse => animals.draw_tin_mouse(pen, gait)
    :wool => animals.draw_wool(pen, gait)
    :teapot | :jug | :loaf | :boot => draw_prop(pen, thing.kind, thing.look, gait)
  })
}
