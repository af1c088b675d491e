import ./broods { Brood }
import ./cast { Kind, brown_hen, chick_look, plain }
import ./room { Furniture }

// These scenes are all along one line, which a barrel blocks between 358 and 442.
fn at(x: Int) -> Vector { Vector(F64(x), 400.0) }

fn still(kind: Kind, x: Int) -> Figure {
  look = Brood.teapots_own.look_of(kind)
  Figure { who: :thing(kind), position: at(x), look, is_moving: false }
}

fn moving(kind: Kind, x: Int) -> Figure { Figure { ..still(kind, x), is_moving: true } }

fn scene(chicks_at: [Int], things: [Figure]) -> Scene {
  var figures: List<Figure> = things
  for chick, x in chicks_at {
    figures.push(Figure { who: :chick(chick), position: at(x), look: chick_look, is_moving: true })
  }

  eyes = List.filled_by(brood_size, chick => chicks_at.get(chick).map(x => at(x)))
  Scene { room: Room { furniture: [Furniture(:barrel, 400.0, 400.0)] }, figures, eyes }
}

fn leaders(view: Scene, parent: Look, last: Following = Following()) -> [Who?; brood_size] {
  view.choose_leaders(List.filled(brood_size, Mind.attached_to(parent)), last).leaders
}

const teapot = plain(:teapot)

test "a chick follows the likest thing that it sees, however near or lively the others are" {
  things = [moving(:cat, 290), moving(:wool, 250)]
  expect leaders(scene([300], things + [still(:teapot, 50)]), teapot)[0] == some(:thing(:teapot))
  expect leaders(scene([300], things + [still(:teapot, 460)]), teapot)[0] == some(:thing(:wool))
}

test "a chick that sees nothing follows nothing, and nor does an egg" {
  expect leaders(scene([300], [still(:teapot, 460)]), teapot).all(leader => leader is none)
}

test "chicks that only see each other make a line, and not a ring" {
  expect leaders(scene([100, 130, 170], []), teapot)[..3]
    == [some(:chick(1)), some(:chick(2)), none]
}

test "a tie goes to what's moving, then to the last leader, then to the nearest" {
  hen = brown_hen
  double = Figure { ..still(:teapot, 100), look: hen }
  var last = Following()
  last.follow(0, :thing(:teapot))
  expect leaders(scene([300], [double, moving(:hen, 50)]), hen, last: last)[0] == some(:thing(:hen))
  expect leaders(scene([300], [double, still(:hen, 250)]), hen, last: last)[0]
    == some(:thing(:teapot))
  expect leaders(scene([300], [double, still(:hen, 250)]), hen)[0] == some(:thing(:hen))
}

test "a hatchling attaches to the nearest thing that it sees move, apart from other chicks" {
  view = scene(
    [340, 330],
    [still(:jug, 320), moving(:cat, 450), moving(:teapot, 150), moving(:goose, 100)],
  )
  var mind = Mind()
  for _ in 0..40 { view.teach(0, edit mind, none, 50) }
  expect mind == Mind.attached_to(teapot)
}

test "an attached chick learns from its leader, while that's moving and in sight" {
  (wool, leader, percent) = each(
    (moving(:wool, 200), Kind.wool, 80),
    (moving(:wool, 460), Kind.wool, 66),
    (still(:wool, 200), Kind.wool, 66),
    (moving(:wool, 200), Kind.teapot, 66),
  )
  var mind = Mind.attached_to(teapot)
  for _ in 0..80 { scene([300], [wool]).teach(0, edit mind, :thing(leader), 50) }
  expect mind.percent(wool.look) == percent
}
