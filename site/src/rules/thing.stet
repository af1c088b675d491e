// The props, which go where they're sent, and the visitors, which walk their routes.
import ./attention { Figure }
import ./body { Body, stride }
import ./broods { Brood }
import ./cast { Kind }
import ./looks { Look }
import ./room { Room }
import ./vector { Vector }

pub data Stop { place: Vector, pause_ms: Int }

pub fn Stop.new(x: F64, y: F64, pause: Duration = 0s) -> Stop {
  Stop { place: Vector(x, y), pause_ms: pause.ms() }
}

pub data Thing {
  kind: Kind,
  look: Look,
  body: Body,
  // The stops that are still to come. When they run out, `route` is begun again.
  ahead: List<Stop> = [],
  route: List<Stop> = [],
}

// Who comes to the kitchen on a day, and where it goes. How it looks depends on the brood.
pub data Visitor { kind: Kind, start: Vector, ahead: List<Stop> = [], route: List<Stop> = [] }

// A visitor that stays all day.
pub fn Visitor.lodger(kind: Kind, take route: List<Stop>) -> Visitor {
  Visitor { kind, start: route[0].place, route }
}

// A visitor that leaves after some laps, so that any chicks that it stole can be won back.
pub fn Visitor.caller(kind: Kind, laps: Int, route: [Stop]) -> Visitor {
  var ahead = List<Stop>()
  for _ in 0..laps { ahead.extend(route) }
  ahead.push(if kind is :mouse | :wool { under_dresser } else { cat_flap })
  Visitor { kind, start: route[0].place, ahead }
}

pub fn Visitor.arrive(self, brood: Brood) -> Thing {
  body = Body { position: @start, faces_left: true }
  Thing { kind: @kind, look: brood.look_of(@kind), body, ahead: @ahead, route: @route }
}

const slipping_away = 600ms
const under_dresser = Stop(785.0, 215.0, pause: slipping_away)
const cat_flap = Stop(925.0, 400.0, pause: slipping_away)

// This is 1 until a caller slips away, and falls to 0 as it does.
pub fn Thing.presence(self) -> F64 {
  if @kind.is_prop or not @route.is_empty() or @ahead.size > 1 { return 1.0 }
  F64(@ahead.sum(stop => stop.pause_ms)) / F64(slipping_away.ms())
}

// A prop can outrun the chicks, so leading them takes some care.
pub const prop_speed = 190.0

table speed(kind: Kind) -> F64 {
  :cat            => 70.0
  :hen            => 80.0
  :goose          => 90.0
  :mouse or :wool => 105.0
  else            => prop_speed
}

pub fn Thing.send_to(edit self, place: Vector) { @ahead = [Stop { place, pause_ms: 0 }] }

pub fn Thing.step(edit self, room: Room, ms: Int) {
  if @ahead.is_empty() { @ahead = @route }
  here = @body.position
  goal = @ahead.first()?.place else here
  @body.move_to(room.walk(here, goal, stride(speed(@kind), ms), may_leave: @kind == :hen), ms)

  if @ahead.is_empty() or @body.position.distance_to(goal) > 1.0 { return }
  @ahead[0].pause_ms -= ms
  if @ahead[0].pause_ms <= 0 { @ahead.remove(0) }
}

pub fn Thing.figure(self) -> Figure {
  Figure { who: :thing(@kind), position: @body.position, look: @look, is_moving: @body.is_moving() }
}
