const with_barrel = Room { furniture: [Furniture(:barrel, 400.0, 400.0)] }

type Across = Int where 40 <= it <= 925
type Down = Int where 215 <= it <= 590
type Offset = Int where -100 <= it <= 100

test "furniture hides only what's behind it" {
  eye = Vector(300.0, 400.0)
  expect not with_barrel.has_line_of_sight(eye, Vector(500.0, 400.0))
  expect with_barrel.has_line_of_sight(eye, Vector(350.0, 400.0))
  expect with_barrel.has_line_of_sight(eye, Vector(200.0, 400.0))
  expect with_barrel.has_line_of_sight(eye, Vector(500.0, 520.0))
}

test "sight has a range" {
  expect with_barrel.has_line_of_sight(Vector(100.0, 250.0), Vector(400.0, 250.0))
  expect not with_barrel.has_line_of_sight(Vector(100.0, 250.0), Vector(401.0, 250.0))
}

test "the yard is seen only through the open door" {
  is_door_open = each(false, true)
  room = Room { furniture: [], is_door_open }
  expect room.has_line_of_sight(Vector(900.0, 300.0), Vector(1020.0, 500.0)) == is_door_open
  expect not room.has_line_of_sight(Vector(900.0, 250.0), Vector(1020.0, 400.0))
}

test "sight agrees with checking each point on the line" (
  a: Offset,
  b: Offset,
  c: Offset,
  d: Offset,
) {
  center = Vector(400.0, 400.0)
  (from, to) = (center + Vector(F64(a), F64(b)), center + Vector(F64(c), F64(d)))
  var closest = 1000.0
  for i in 0..=1000 {
    closest = min(closest, center.distance_to(from + (to - from) * (F64(i) / 1000.0)))
  }

  // The points are up to 0.3 apart, so they can step over a line that only grazes the barrel.
  if with_barrel.has_line_of_sight(from, to) {
    expect closest > 41.99
  } else {
    expect closest < 42.01
  }
}

test "a walker gets round furniture without touching it" (
  x: Across,
  y: Down,
  to_x: Across,
  to_y: Down,
) {
  var here = with_barrel.nearest_free(Vector(F64(x), F64(y)))
  goal = with_barrel.nearest_free(Vector(F64(to_x), F64(to_y)))
  for _ in 0..300 {
    here = with_barrel.walk(here, goal, 5.0)
    expect not with_barrel.furniture[0].footprint.holds(here)
  }

  expect here.distance_to(goal) < 1.0
}

test "going outdoors takes an open door, and leave to use it" {
  (is_door_open, may_leave) = (each(false, true), each(false, true))
  room = Room { furniture: [], is_door_open }
  var here = Vector(900.0, 250.0)
  for _ in 0..200 {
    here = room.walk(here, Vector(1100.0, 400.0), 5.0, may_leave: may_leave)
  }

  expect is_outdoors(here) == (is_door_open and may_leave)
}

test "furniture by the wall pushes nobody through it" {
  room = Room { furniture: [Furniture(:tub, 900.0, 400.0)] }
  expect not is_outdoors(room.nearest_free(Vector(920.0, 400.0)))
}
