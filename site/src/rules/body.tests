test "a thing counts as moving from its first step, until it has stood still for 300 ms" {
  var body = Body { position: Vector(100.0, 100.0) }
  expect not body.is_moving()
  body.move_to(Vector(101.0, 100.0), 50)
  body.move_to(Vector(101.0, 100.0), 299)
  expect body.is_moving()
  body.move_to(Vector(101.0, 100.0), 1)
  expect not body.is_moving()
}

test "shuffling isn't moving" {
  var body = Body { position: Vector(100.0, 100.0) }
  body.move_to(Vector(100.5, 100.0), 50)
  expect not body.is_moving()
}
