import ./broods { any_brood }
import ./cast { plain }
import ./chick { full_belly }
import ./dawn { all_attached_to, dawn_of }
import ./room { Furniture, hearth }

fn run(edit kitchen: Kitchen, time: Duration) {
  for _ in 0..time.ms() / 20 { kitchen.step(20) }
}

fn standing(kind: Kind, x: F64, y: F64) -> Thing {
  Thing { kind, look: plain(kind), body: Body { position: Vector(x, y) } }
}

// The third day, for a brood that loves the plain teapot, which is now dressed as `look`.
fn teapot_brood(look: Look, is_weary: Bool = false) -> Kitchen {
  minds = all_attached_to(plain(:teapot))
  Kitchen(dawn_of(3, minds: minds, is_weary: is_weary, teapot: look))
}

test "left alone, the hatchlings fall for the cat and the tin mouse" {
  var kitchen = Kitchen(Dawn.first(:teapots_own))
  run(edit kitchen, 4s)
  expect kitchen.floor.chicks.count(chick => chick.is_hatched()) == 1
  run(edit kitchen, 26s)
  parents = kitchen.minds.map(
    mind => Kind.all.first_where(kind => mind.percent(kitchen.brood.look_of(kind)) > 90)
  )
  expect parents == [some(:teapot), some(:cat), some(:cat), some(:cat), some(:mouse), some(:mouse)]
}

test "a trusted leader brings the brood onto the hearth, but they hang back from a stranger" {
  (look, warm_count) = each((Look(:brown, :round, :glide), 6), (Look(:red, :tall, :strut), 0))
  var kitchen = teapot_brood(look)

  // The tin mouse would lead doubtful chicks across the edge of the hearth.
  kitchen.floor.things.retain(thing => thing.kind.is_prop)
  for place in [Vector(300.0, 330.0), Vector(400.0, 300.0), hearth.center] {
    kitchen.send(:teapot, place)
    run(edit kitchen, 1s)
  }

  run(edit kitchen, 3s)
  expect kitchen.floor.chicks.count(chick => chick.is_warm()) == warm_count
}

test "a spill is shared out, and holds two chicks' worth" {
  var kitchen = teapot_brood(plain(:teapot))
  kitchen.floor.spills = [Spill { place: home_of(:teapot) }]
  run(edit kitchen, 5s)
  expect kitchen.floor.spills[0].grain == 0
  expect kitchen.floor.chicks.sum(chick => chick.belly) == 2 * full_belly
  expect kitchen.floor.chicks.all(chick => chick.belly > 0)
}

test "a weary chick learns half as fast" {
  (is_weary, percent) = each((false, 70), (true, 68))
  look = Look(:brown, :round, :glide)
  var kitchen = teapot_brood(look, is_weary: is_weary)
  kitchen.send(:teapot, Vector(265.0, 215.0))
  run(edit kitchen, 1s)
  expect kitchen.minds[0].percent(look) == percent
}

// How much Pip learns of a brown teapot that's on the move, in steps of these lengths.
fn learned_in(steps: [StepMs], is_weary: Bool) -> Int {
  look = Look(:brown, :round, :glide)
  var kitchen = teapot_brood(look, is_weary: is_weary)
  before = kitchen.minds[0].likeness(look)
  kitchen.send(:teapot, Vector(265.0, 215.0))
  for ms in steps { kitchen.step(ms) }
  kitchen.minds[0].likeness(look) - before
}

test "a weary chick still learns half as fast at 144 frames a second" {
  expect learned_in(List.filled(100, StepMs(7)), true) == 350
}

type Steps = List<StepMs> where it.size <= 20

test "what a chick learns depends on the time, and not on how it's cut into steps" (steps: Steps) {
  time = steps.sum(ms => Int(ms))
  expect learned_in(steps, false) == time
  expect learned_in(steps, true) == time / 2
}

test "each chick learns from its own leader, at its own pace" {
  var minds = all_attached_to(Look(:brown, :round, :glide))
  for chick in 3..6 {
    minds[chick] = Mind.attached_to(Look(:white, :tall, :wobble))
  }

  var kitchen = Kitchen(dawn_of(3, minds: minds))
  kitchen.floor.chicks[4].is_weary = true
  kitchen.send(:jug, Vector(215.0, 560.0))
  run(edit kitchen, 1s)
  expect kitchen.minds[..3].map(mind => mind.percent(plain(:teapot))) == [66, 66, 66]
  expect kitchen.minds[3..].map(mind => mind.percent(plain(:jug))) == [70, 68, 70]
}

test "a chick walks up to the leader that it chose" {
  prop = each(Kind.teapot, Kind.jug, Kind.loaf, Kind.boot)
  var minds = Dawn.first(:teapots_own).minds
  minds[0] = Mind.attached_to(plain(prop))
  var kitchen = Kitchen(dawn_of(1, minds: minds))
  run(edit kitchen, 2s)
  expect kitchen.floor.chicks[0].body.position.distance_to(home_of(prop)).round() == 46.0
}

test "a chick squeezes between a parked prop and a sack to reach its leader" {
  var kitchen = Kitchen(dawn_of(1))
  kitchen.floor.room.furniture = [Furniture(:sack, 640.0, 520.0)]
  kitchen.floor.things = [standing(:teapot, 800.0, 400.0), standing(:jug, 624.0, 460.0)]
  kitchen.floor.chicks[0].body.position = Vector(612.0, 476.0)
  run(edit kitchen, 3s)
  expect kitchen.floor.chicks[0].body.position.distance_to(Vector(800.0, 400.0)).round() == 46.0
}

test "a chick keeps to the leader that it sees, and doesn't file after a chick that it can't" {
  var kitchen = teapot_brood(plain(:teapot))
  kitchen.floor.room.furniture = [Furniture(:tub, 400.0, 440.0)]
  kitchen.floor.things = [standing(:teapot, 560.0, 330.0)]
  for edit chick in kitchen.floor.chicks { chick.body.position = Vector(60.0, 580.0) }
  kitchen.floor.chicks[0].body.position = Vector(320.0, 390.0)
  kitchen.floor.chicks[1].body.position = Vector(440.0, 520.0)
  kitchen.send(:teapot, Vector(560.0, 240.0))
  for _ in 0..50 {
    kitchen.step(20)
    expect kitchen.lines.leaders[..2].all(leader => leader == some(:thing(:teapot)))
  }
}

test "a chick trails a leader that it doubts at a distance" {
  var kitchen = Kitchen(dawn_of(1, teapot: Look(:red, :tall, :strut)))
  kitchen.send(:teapot, Vector(400.0, 400.0))
  run(edit kitchen, 2s)
  expect kitchen.floor.chicks[0].body.position.distance_to(Vector(400.0, 400.0)).round() == 150.0
}

test "a chick keeps its leader when a double is nearer, until an outfit has it choose afresh" {
  var kitchen = Kitchen(Dawn.first(:teapots_own))
  kitchen.dress(:boot, plain(:teapot))
  kitchen.send(:boot, home_of(:boot) - Vector(1.0, 0.0))
  run(edit kitchen, 1s)
  kitchen.floor.chicks[0].body.position = place_in_nest(0)
  kitchen.step(20)
  expect kitchen.lines.leaders[0] == some(:thing(:boot))
  kitchen.dress(:boot, plain(:teapot))
  expect kitchen.lines.leaders[0] == some(:thing(:teapot))
}

test "a weary chick walks more slowly" {
  (is_weary, x) = each((false, 306.0), (true, 271.0))
  var kitchen = Kitchen(dawn_of(1, is_weary: is_weary))
  kitchen.send(:teapot, Vector(600.0, 420.0))
  run(edit kitchen, 1s)
  expect kitchen.floor.chicks[0].body.position.x.round() == x
}

test "the scene holds each thing as it's dressed, and each chick that has hatched" {
  look = Look(:white, :round, :glide)
  scene = Kitchen(dawn_of(1, teapot: look)).floor.scene()
  things = [Kind.teapot, :jug, :loaf, :boot, :cat, :mouse].map(kind => Who.thing(kind))
  expect scene.figures.map(figure => figure.who) == things + [Who.chick(0)]
  expect scene.figures[0].look == look and scene.figures[0].position == Vector(265.0, 425.0)
  expect scene.eyes == [some(Vector(166.0, 420.0)), none, none, none, none, none]
}

test "the cat can't be sent anywhere" {
  var kitchen = Kitchen(Dawn.first(:teapots_own))
  kitchen.send(:cat, hearth.center)
  expect kitchen == Kitchen(Dawn.first(:teapots_own))
}

test "a prop can't be sent to a place that isn't a number" {
  nowhere = 0.0 / 0.0
  var kitchen = Kitchen(Dawn.first(:teapots_own))
  kitchen.send(:jug, each(Vector(nowhere, 0.0), Vector(0.0, nowhere)))
  expect kitchen == Kitchen(Dawn.first(:teapots_own))
}

test "once the cat has gone, the loaf can fetch the chicks that loved it" {
  var kitchen = Kitchen(Dawn.first(:teapots_own))
  run(edit kitchen, 40s)
  expect kitchen.thing(:cat) is none
  kitchen.send(:loaf, Vector(800.0, 450.0))
  run(edit kitchen, 5s)
  expect kitchen.lines.leaders[1..4].all(leader => leader == some(:thing(:loaf)))
}

// A leader is known by its kind, so two of a kind could be mistaken for each other.
test "no day has two things of one kind" {
  dawn = dawn_of(each(1..=6), brood: any_brood())
  kinds = Kitchen(dawn).floor.things.map(thing => thing.kind)
  expect Set.of(kinds).size == kinds.size
}
