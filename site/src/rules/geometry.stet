// The proof that `Circle.cuts` can judge a whole line by one point on it. None of this runs.
import ./vector { Circle, Vector }

// Rounding has a bound only where the numbers do. This is over twice the kitchen and its yard.
pub spec fn is_on_map(point: Vector) -> Bool {
  0.0 <= point.x <= 4000.0 and 0.0 <= point.y <= 4000.0
}

// Room for rounding, in square units. At the edge of the smallest furniture, it's 1/600 of a unit.
pub const hair = 0.1

pub spec fn squared_distance(a: Vector, b: Vector) -> F64 {
  (b.x - a.x) * (b.x - a.x) + (b.y - a.y) * (b.y - a.y)
}

pub spec fn part_way(from: Vector, to: Vector, part: F64) -> Vector {
  Vector { x: from.x + (to.x - from.x) * part, y: from.y + (to.y - from.y) * part }
}

// Whether every point of the line is outside the circle, by at least `margin`.
pub spec fn misses(circle: Circle, from: Vector, to: Vector, margin: F64) -> Bool {
  every part: F64 {
    if 0.0 <= part <= 1.0 { is_outside(circle, part_way(from, to, part), margin) }
  }
}

spec fn is_outside(circle: Circle, point: Vector, margin: F64) -> Bool {
  squared_distance(circle.center, point) >= circle.radius * circle.radius + margin
}

pub proof fn cuts_unless_it_misses(circle: Circle, from: Vector, to: Vector) {
  require is_on_map(circle.center), is_on_map(from), is_on_map(to), 1.0 <= circle.radius <= 100.0

  claim if circle.cuts(from, to) { not misses(circle, from, to, hair) }
  claim if not circle.cuts(from, to) { misses(circle, from, to, -hair) }

  if circle.cuts(from, to) {
    has_a_point_inside(circle, from, to)
  } else {
    prove every part: F64 {
      if 0.0 <= part <= 1.0 { is_outside(circle, part_way(from, to, part), -hair) }
    } by {
      has_no_point_inside(circle, from, to, part)
    }
  }
}

proof fn has_a_point_inside(circle: Circle, from: Vector, to: Vector) {
  require is_on_map(circle.center), is_on_map(from), is_on_map(to), 1.0 <= circle.radius <= 100.0
  require circle.cuts(from, to)

  claim not misses(circle, from, to, hair)

  line = to - from
  (a, b) = (line.dot(line), (circle.center - from).dot(line))
  if line.length() == 0.0 {
    holds_by_squares(circle, from)
    is_parabola(circle.center, from, to, 0.0)
    prove not is_outside(circle, part_way(from, to, 0.0), hair)
  } else {
    nearest = (b / a).clamp(0.0, 1.0)
    prove 0.0 <= nearest <= 1.0
    prove not is_outside(circle, part_way(from, to, nearest), hair)
  }
}

proof fn has_no_point_inside(circle: Circle, from: Vector, to: Vector, part: F64) {
  require is_on_map(circle.center), is_on_map(from), is_on_map(to), 1.0 <= circle.radius <= 100.0
  require not circle.cuts(from, to), 0.0 <= part <= 1.0

  claim is_outside(circle, part_way(from, to, part), -hair)

  line = to - from
  (a, b) = (line.dot(line), (circle.center - from).dot(line))
  prove 0.0 <= a <= 4e7
  prove b.abs() <= 4e7
  is_parabola(circle.center, from, to, part)
  if line.length() == 0.0 {
    prove a <= 1e-16
    is_all_one_place(circle.center, from, to, part)
    holds_by_squares(circle, from)
  } else {
    prove a > 0.0
    nearest = (b / a).clamp(0.0, 1.0)
    prove 0.0 <= nearest <= 1.0
    is_parabola(circle.center, from, to, nearest)
    holds_by_squares(circle, part_way(from, to, nearest))
    if a <= 1e-16 {
      is_all_one_place(circle.center, from, to, part)
      is_all_one_place(circle.center, from, to, nearest)
    } else {
      is_lowest_at_vertex(a, b, part)
    }
  }
}

spec fn parabola(a: F64, b: F64, t: F64) -> F64 { a * t * t - 2.0 * b * t }

// Along a line, the squared distance from a point is a parabola.
proof fn is_parabola(center: Vector, from: Vector, to: Vector, part: F64) {
  require is_on_map(center), is_on_map(from), is_on_map(to), 0.0 <= part <= 1.0

  claim (
    squared_distance(center, part_way(from, to, part))
      - squared_distance(center, from)
      - parabola((to - from).dot(to - from), (center - from).dot(to - from), part)
  ).abs() <= 0.001
}

// Between 0 and 1, a parabola is lowest at its vertex, or else at the end that's nearer to that.
proof fn is_lowest_at_vertex(a: F64, b: F64, t: F64) {
  require 1e-16 <= a <= 4e7, b.abs() <= 4e7, 0.0 <= t <= 1.0

  claim parabola(a, b, t) >= parabola(a, b, (b / a).clamp(0.0, 1.0)) - 0.001

  lowest = (b / a).clamp(0.0, 1.0)
  prove a * ((t - lowest) * (t - lowest)) >= 0.0
  if b / a <= 0.0 {
    prove b <= 1e-6
  } else if b / a >= 1.0 {
    prove b >= a - 1e-6
  } else {
    prove (a * lowest - b).abs() <= 1e-6
  }

  prove (t - lowest) * (a * lowest - b) >= -1e-5
}

// A line that's too short to divide by is as good as a point.
proof fn is_all_one_place(center: Vector, from: Vector, to: Vector, part: F64) {
  require is_on_map(center), is_on_map(from), is_on_map(to), 0.0 <= part <= 1.0
  require (to - from).dot(to - from) <= 1e-16

  claim (squared_distance(center, part_way(from, to, part)) - squared_distance(center, from)).abs()
    <= 0.01

  prove (to.x - from.x).abs() <= 1e-7
  prove (to.y - from.y).abs() <= 1e-7
}

proof fn holds_by_squares(circle: Circle, point: Vector) {
  require is_on_map(circle.center), point.x.abs() <= 9000.0, point.y.abs() <= 9000.0
  require 1.0 <= circle.radius <= 100.0

  claim if circle.holds(point) {
    not is_outside(circle, point, 0.001)
  } else {
    is_outside(circle, point, -0.001)
  }
}
