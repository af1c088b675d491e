// A place on the floor, or a step across it. The y axis points down the screen.
pub data Vector { x: F64, y: F64 }
pub Vector is vector

pub fn Vector.new(x: F64, y: F64) -> Vector { Vector { x, y } }

pub fn Vector.length(self) -> F64 { (@x * @x + @y * @y).sqrt() }

pub fn Vector.distance_to(self, other: Vector) -> F64 { (other - self).length() }

pub fn Vector.dot(self, other: Vector) -> F64 { @x * other.x + @y * other.y }

pub fn Vector.quarter_turn(self) -> Vector { Vector(-@y, @x) }

// Zero has no direction, so it stays as it is.
pub fn Vector.resized(self, length: F64) -> Vector {
  if @length() == 0.0 { self } else { self * (length / @length()) }
}

pub fn Vector.at_angle(angle: F64, length: F64) -> Vector {
  Vector(angle.cos(), angle.sin()) * length
}

pub data Circle { center: Vector, radius: F64 }

pub fn Circle.new(x: F64, y: F64, radius: F64) -> Circle { Circle { center: Vector(x, y), radius } }

pub fn Circle.holds(self, point: Vector) -> Bool { @center.distance_to(point) < @radius }

// Whether the straight line between two points passes through the circle.
pub fn Circle.cuts(self, from: Vector, to: Vector) -> Bool {
  line = to - from
  if line.length() == 0.0 { return @holds(from) }
  nearest = ((@center - from).dot(line) / line.dot(line)).clamp(0.0, 1.0)
  @holds(from + line * nearest)
}
