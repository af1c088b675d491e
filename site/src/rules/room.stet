// The kitchen's floor plan: what can be seen from where, and where there's room to walk.
import ./vector { Circle, Vector }

// Feet stay within these bounds while they're indoors.
pub const floor_left = 40.0
pub const floor_right = 925.0
pub const floor_top = 215.0
pub const floor_bottom = 590.0

// The yard is to the right of this wall, through the doorway.
pub const wall_x = 960.0
pub const door_top = 335.0
pub const door_bottom = 465.0
const doorpost_margin = 14.0

pub const nest = Circle(135.0, 420.0, 62.0)
pub const hearth = Circle(500.0, 275.0, 95.0)

pub const sight_range = 300.0

pub table Piece | radius: F64 {
  churn         | 30.0
  sack          | 38.0
  barrel        | 42.0
  basket        | 40.0
  tub           | 54.0
}

pub data Furniture { piece: Piece, footprint: Circle }

pub fn Furniture.new(piece: Piece, x: F64, y: F64) -> Furniture {
  Furniture { piece, footprint: Circle(x, y, piece.radius) }
}

pub data Room { furniture: List<Furniture>, is_door_open: Bool = false }

pub fn is_outdoors(point: Vector) -> Bool { point.x > wall_x }

pub fn Room.has_line_of_sight(self, from: Vector, to: Vector) -> Bool {
  from.distance_to(to) <= sight_range
    and not @is_wall_between(from, to)
    and not @furniture.any(item => item.footprint.cuts(from, to))
}

fn Room.is_wall_between(self, from: Vector, to: Vector) -> Bool {
  if is_outdoors(from) == is_outdoors(to) { return false }
  crossing_y = from.y + (to.y - from.y) * (wall_x - from.x) / (to.x - from.x)
  not (@is_door_open and door_top < crossing_y < door_bottom)
}

// How far a walker keeps from the furniture.
const clearance = 14.0

// Where a walker is after going up to `stride` toward `goal`, round anything that's in the way.
pub fn Room.walk(self, from: Vector, goal: Vector, stride: F64, may_leave: Bool = false) -> Vector {
  step = @heading(from, goal).resized(min(stride, from.distance_to(goal)))
  @nearest_free(from + step, may_leave: may_leave)
}

fn Room.heading(self, from: Vector, goal: Vector) -> Vector {
  straight = goal - from
  for item in @furniture {
    inward = item.footprint.center - from
    is_close = inward.length() < item.footprint.radius + 2.0 * clearance
    if is_close and item.footprint.cuts(from, goal) {
      along = inward.quarter_turn()
      return if along.dot(straight) >= 0.0 { along } else { along * -1.0 }
    }
  }

  straight
}

// Moves a point out of the furniture and the walls.
pub fn Room.nearest_free(self, point: Vector, may_leave: Bool = false) -> Vector {
  claim if is_outdoors(result) { may_leave and @is_door_open }

  var free = Vector(max(point.x, floor_left), point.y.clamp(floor_top, floor_bottom))
  for item in @furniture {
    Circle { center, radius } = item.footprint
    if center.distance_to(free) >= radius + clearance { continue }
    outward = if free == center { Vector(0.0, 1.0) } else { free - center }
    free = center + outward.resized(radius + clearance)
  }

  // The wall comes last, so that no furniture can push anyone through it.
  fits_doorway = door_top + doorpost_margin <= free.y <= door_bottom - doorpost_margin
  if not (may_leave and @is_door_open and (fits_doorway or is_outdoors(free))) {
    free.x = min(free.x, floor_right)
  }

  free
}
