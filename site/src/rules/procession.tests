import ./body { Body }
import ./cast { plain }
import ./dawn { all_attached_to, dawn_of }
import ./kitchen { Kitchen }
import ./mind { StepMs }

type Offset = Int where -30 <= it <= 30

test "however it's crowded, a chick gains on a leader that's well ahead" (
  crowd: [(Offset, Offset); 8],
  is_weary: Bool,
  ms: StepMs,
) {
  (start, goal) = (Vector(300.0, 400.0), Vector(550.0, 400.0))
  places = crowd.map(((x, y)) => start + Vector(F64(x), F64(y)))
  minds = all_attached_to(plain(:teapot))
  var kitchen = Kitchen(dawn_of(3, minds: minds, is_weary: is_weary))
  kitchen.floor.room.furniture = []
  kitchen.floor.things.retain(thing => thing.kind.is_prop)
  for i, place in [goal] + places[..3] { kitchen.floor.things[i].body = Body { position: place } }
  for i, place in [start] + places[3..] { kitchen.floor.chicks[i].body = Body { position: place } }

  // The others have no leader, so they're only in the way.
  var lines = Following()
  lines.follow(0, :thing(:teapot))
  march(edit kitchen.floor.chicks, kitchen.floor.scene(), minds, lines, kitchen.doorstep, ms)
  expect kitchen.floor.chicks[0].body.position.distance_to(goal) <= 250.0 - stride(30.0, ms)
}
