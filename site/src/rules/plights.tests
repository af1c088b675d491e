import ./cast { plain }
import ./dawn { all_attached_to, dawn_of }
import ./mind { Mind }

// Dot's plight at dawn on day 3. The other five know the plain loaf by heart.
fn dots_plight(mother: Look?, teapot: Look) -> Plight {
  var minds = all_attached_to(plain(:loaf))
  minds[2] = mother.map(look => Mind.attached_to(look)) else Mind()
  plight_of(Kitchen(dawn_of(3, minds: minds, teapot: teapot)), 2)
}

test dots_plight {
  none, Look(:red, :round, :glide)                             => :motherless
  Look(:white, :round, :hop), Look(:red, :round, :glide)       => :smitten
  Look(:white, :feathered, :glide), Look(:red, :round, :glide) => :astray
  Look(:white, :round, :glide), Look(:red, :round, :glide)     => :needs_a_walk
  Look(:red, :round, :glide), Look(:red, :round, :glide)       => :settled
}

test "a chick that's all alone is out of reach only if it trusts no prop and prefers chicks" {
  (mother, plight) = each(
    (Look(:yellow, :round, :hop), Plight.out_of_reach),
    (Look(:red, :round, :hop), Plight.astray),
    (Look(:white, :feathered, :glide), Plight.astray),
  )
  var kitchen = Kitchen(dawn_of(3, minds: all_attached_to(mother)))
  kitchen.floor.things.retain(thing => thing.kind.is_prop)
  kitchen.floor.chicks[2].body.position.x = 900.0
  kitchen.step(50)
  expect kitchen.lines.leaders[2] is none and plight_of(kitchen, 2) == plight
}

test "a chick that keeps to another, though it would know its guide by heart, is distracted" {
  mother = Look(:white, :round, :hop)
  var kitchen = Kitchen(dawn_of(3, minds: all_attached_to(mother), teapot: mother))

  // Pip is too far from the teapot to see it, but can see Bean.
  kitchen.floor.room.furniture = []
  kitchen.floor.chicks[0].body.position.x = 700.0
  kitchen.floor.chicks[1].body.position.x = 500.0
  kitchen.step(50)
  expect plight_of(kitchen, 0) == :distracted and plight_of(kitchen, 1) == :settled
}
