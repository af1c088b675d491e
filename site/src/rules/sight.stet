// What a line of sight is, and the proof that a chick sees along just those.
import ./attention { Figure }
import ./cast { ChickId }
import ./geometry { cuts_unless_it_misses, hair, is_on_map, misses, squared_distance }
import ./kitchen { Floor }
import ./room { Room, door_bottom, door_top, wall_x }
import ./vector { Vector }

pub proof fn a_chick_sees_along_clear_lines(floor: Floor, chick: ChickId, figure: Figure) {
  require is_on_map(floor.chicks[chick].body.position), is_on_map(figure.position)
  require is_to_scale(floor.room)

  spec eye = floor.chicks[chick].body.position
  claim if floor.scene() returns scene {
    if scene.sees(chick, figure) {
      floor.chicks[chick].is_hatched() and is_clear(floor.room, eye, figure.position, -hair)
    } else {
      not (floor.chicks[chick].is_hatched() and is_clear(floor.room, eye, figure.position, hair))
    }
  }

  sight_is_a_clear_line(floor.room, eye, figure.position)
}

spec fn is_to_scale(room: Room) -> Bool {
  every item in room.furniture {
    is_on_map(item.footprint.center) and 1.0 <= item.footprint.radius <= 100.0
  }
}

pub proof fn sight_is_a_clear_line(room: Room, from: Vector, to: Vector) {
  require is_on_map(from), is_on_map(to), is_to_scale(room)

  claim if room.has_line_of_sight(from, to) { is_clear(room, from, to, -hair) }
  claim if is_clear(room, from, to, hair) { room.has_line_of_sight(from, to) }

  prove every item in room.furniture {
    if item.footprint.cuts(from, to) {
      not misses(item.footprint, from, to, hair)
    } else {
      misses(item.footprint, from, to, -hair)
    }
  } by {
    cuts_unless_it_misses(item.footprint, from, to)
  }

  range_by_squares(from, to)
  if (from.x > wall_x) != (to.x > wall_x) { doorway_by_sides(from, to) }
}

// The line is short enough, meets the wall only in the open doorway, and misses all the furniture.
spec fn is_clear(room: Room, from: Vector, to: Vector, margin: F64) -> Bool {
  is_in_range(from, to, margin)
    and ((from.x > wall_x) == (to.x > wall_x)
      or (room.is_door_open and is_between_doorposts(from, to, margin)))
    and every item in room.furniture { misses(item.footprint, from, to, margin) }
}

spec fn is_in_range(from: Vector, to: Vector, margin: F64) -> Bool {
  squared_distance(from, to) <= 300.0 * 300.0 - margin
}

spec fn is_between_doorposts(from: Vector, to: Vector, margin: F64) -> Bool {
  (left, right) = if to.x > wall_x { (door_top, door_bottom) } else { (door_bottom, door_top) }
  side(from, to, left) <= -margin and side(from, to, right) >= margin
}

// This is positive if a point on the wall is to the right of the line, and negative if it's left.
spec fn side(from: Vector, to: Vector, wall_y: F64) -> F64 {
  (to.x - from.x) * (wall_y - from.y) - (to.y - from.y) * (wall_x - from.x)
}

proof fn range_by_squares(from: Vector, to: Vector) {
  require is_on_map(from), is_on_map(to)

  claim if from.distance_to(to) <= 300.0 {
    is_in_range(from, to, -hair)
  } else {
    not is_in_range(from, to, hair)
  }
}

proof fn doorway_by_sides(from: Vector, to: Vector) {
  require is_on_map(from), is_on_map(to), (from.x > wall_x) != (to.x > wall_x)

  spec crossing_y = from.y + (to.y - from.y) * (wall_x - from.x) / (to.x - from.x)
  claim if door_top < crossing_y < door_bottom { is_between_doorposts(from, to, -hair) }
  claim if is_between_doorposts(from, to, hair) { door_top < crossing_y < door_bottom }
}
