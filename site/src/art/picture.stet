// Puts a whole frame together, from the floor up.
import ../rules/game { Game, day_ms }
import ./furniture { draw_furniture }
import ./interior { draw_interior }
import ./pen { Pen }

pub const width = 1040.0
pub const height = 620.0

pub fn draw_picture(pen: Pen, game: Game, time: F64) {
  draw_interior(pen, min(F64(game.elapsed_ms) / F64(day_ms), 1.0), time)
  for item in game.kitchen.floor.room.furniture { draw_furniture(pen, item) }
}
