test "of all the things, only the hen goes through an open door" (kind: Kind) {
  look = Brood.teapots_own.look_of(kind)
  var thing = Thing { kind, look, body: Body { position: Vector(900.0, 400.0) } }
  thing.send_to(Vector(1000.0, 400.0))
  for _ in 0..60 { thing.step(Room { furniture: [], is_door_open: true }, 50) }
  expect thing.body.position.x.round() == if kind == :hen { 1000.0 } else { 925.0 }
}
