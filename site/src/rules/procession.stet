// Where each chick walks, given whom it follows.
import ./attention { Figure, Scene }
import ./body { stride }
import ./cast { ChickId, PerChick, Who, brood_size }
import ./chick { Aim, Chick }
import ./following { Following, is_in_line_behind }
import ./looks { Look }
import ./mind { Mind, is_match }
import ./room { Room }
import ./vector { Vector }

const gap_behind_parent = 46.0
const gap_behind_chick = 31.0
const gap_from_stranger = 150.0

const elbow_room = 27.0

// Even a weary chick walks faster than this, so it can push through any crowd.
const jostling_speed = 70.0

// What decides who may go outdoors, besides the chicks' minds and whom they follow.
pub data Doorstep { hen: Look, good_nights: PerChick<Int> }

pub const nights_to_grow_strong = 3

pub fn Doorstep.is_strong_enough(self, chick: ChickId) -> Bool {
  claim result == (@good_nights[chick] >= 3)

  @good_nights[chick] >= nights_to_grow_strong
}

pub fn march(
  edit chicks: PerChick<Chick>,
  scene: Scene,
  minds: PerChick<Mind>,
  lines: Following,
  doorstep: Doorstep,
  ms: Int,
) {
  claim only_hers_went_out(old chicks, chicks, scene.room, minds, lines, doorstep)

  for id in 0..brood_size {
    edit chick = chicks[id]
    if not chick.is_hatched() { continue }
    may_leave = chick.is_outdoors() or would_go_outdoors(id, minds[id], lines, doorstep)
    next = match aim_of(id, scene, minds, lines, doorstep) {
      some(aim) => chick.next_step(aim, scene.room, may_leave, ms)
      none => chick.body.position
    }

    jostled = next + crowding(id, scene) * stride(jostling_speed, ms)
    chick.body.move_to(scene.room.nearest_free(jostled, may_leave: may_leave), ms)
  }
}

// The doorstep is high and frightening. A chick only crosses it behind the hen, and only if it
// loves her and is strong enough.
pub fn would_go_outdoors(chick: ChickId, mind: Mind, lines: Following, doorstep: Doorstep) -> Bool {
  claim result
    == (is_in_line_behind(lines, chick, :hen)
      and loves_the_hen(mind, doorstep.hen)
      and doorstep.good_nights[chick] >= 3)

  lines.head(chick) == some(:hen)
    and mind.is_devoted_to(doorstep.hen)
    and doorstep.is_strong_enough(chick)
}

pub spec fn loves_the_hen(mind: Mind, hen: Look) -> Bool { is_match(mind, hen, 75) }

// Each chick that has gone outdoors had an open door, was behind the hen, loved her, and had had
// three good nights.
pub spec fn only_hers_went_out(
  before: PerChick<Chick>,
  after: PerChick<Chick>,
  room: Room,
  minds: PerChick<Mind>,
  lines: Following,
  doorstep: Doorstep,
) -> Bool {
  every chick in 0..brood_size {
    if after[chick].is_outdoors() and not before[chick].is_outdoors() {
      room.is_door_open
        and is_in_line_behind(lines, chick, :hen)
        and loves_the_hen(minds[chick], doorstep.hen)
        and doorstep.good_nights[chick] >= 3
    }
  }
}

fn aim_of(
  chick: ChickId,
  scene: Scene,
  minds: PerChick<Mind>,
  lines: Following,
  doorstep: Doorstep,
) -> Aim? {
  // A chick heads for its own leader, or for a chick in its sight that has the same one.
  claim if result is some(aim) {
    (any leader in scene.figures {
      lines.leaders[chick] == some(leader.who) and identical(aim.place, leader.position)
    })
      or any other in 0..brood_size {
        lines.leaders[other] == lines.leaders[chick]
          and identical(scene.eyes[other], some(aim.place))
          and scene.eyes[chick] is some(eye)
          and scene.room.has_line_of_sight(eye, aim.place)
      }
  }

  who = try lines.leaders[chick]
  leader = try scene.figures.first_where(figure => figure.who == who)
  if who is :chick(_) { return Aim { place: leader.position, gap: gap_behind_chick } }
  if not minds[chick].trusts(leader.look) {
    return Aim { place: leader.position, gap: gap_from_stranger }
  }

  // Chicks that share a parent walk in single file, and gather round when it stops.
  match next_in_file(chick, leader, scene, minds, lines, doorstep) {
    some(place) if leader.is_moving => Aim { place, gap: gap_behind_chick }
    else => Aim { place: leader.position, gap: gap_behind_parent }
  }
}

// Where the chick is that's one place nearer to the same leader, among those in sight.
fn next_in_file(
  chick: ChickId,
  leader: Figure,
  scene: Scene,
  minds: PerChick<Mind>,
  lines: Following,
  doorstep: Doorstep,
) -> Vector? {
  here = try scene.eyes[chick]
  own_distance = leader.position.distance_to(here)
  var in_front = List<Vector>()
  for other, eye in scene.eyes {
    place = eye else continue
    if lines.leaders[other] != some(leader.who) or not minds[other].trusts(leader.look) { continue }
    if not scene.room.has_line_of_sight(here, place) { continue }

    // One that's going to stop at the doorstep mustn't hold up the rest.
    if scene.room.is_door_open and not would_go_outdoors(other, minds[other], lines, doorstep) {
      continue
    }

    if leader.position.distance_to(place) < own_distance { in_front.push(place) }
  }

  in_front.max_by(place => leader.position.distance_to(place))
}

// A push away from anyone who's too close, which grows as they get closer, up to a length of 1.
fn crowding(chick: ChickId, scene: Scene) -> Vector {
  var push = Vector(0.0, 0.0)
  here = scene.eyes[chick] else return push
  for figure in scene.figures {
    away = here - figure.position
    push += away.resized(max(elbow_room - away.length(), 0.0) / 4.0)
  }

  push.resized(min(push.length(), 1.0))
}
