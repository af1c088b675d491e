fn standing_at(position: Vector) -> Chick {
  Chick { body: Body { position }, awake_ms: 0, is_weary: false }
}

test "a chick is warm after 1.5 s on the hearth, and stays so for at most 18 s off it" {
  var chick = standing_at(hearth.center)
  chick.feel_the_air(1499)
  expect not chick.is_warm()
  chick.feel_the_air(1)
  expect chick.is_warm()
  chick.feel_the_air(60_000)
  chick.body.position = nest.center
  chick.feel_the_air(18_000)
  expect chick.is_warm()
  chick.feel_the_air(1)
  expect not chick.is_warm()
}

test "a chick eats its fill, from a spill that's in reach" {
  var chick = standing_at(Vector(100.0, 400.0))
  var spills = [Spill { place: Vector(176.0, 400.0) }, Spill { place: Vector(175.0, 400.0) }]
  chick.eat(edit spills, 2999)
  expect not chick.is_fed()
  chick.eat(edit spills, 50)
  expect chick.is_fed() and spills.map(spill => spill.grain) == [6000, 3000]
}
