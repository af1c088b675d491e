// Marks over the kitchen that make the rules visible: what's out of sight, who follows whom, and
// what each chick is feeling.
import ../rules/attention { Scene }
import ../rules/cast { ChickId, chick_ids }
import ../rules/kitchen { Kitchen }
import ../rules/room { Room, sight_range }
import ../rules/vector { Circle, Vector }
import ./daydream { draw_daydream }
import ./dyes { tuft_colors }
import ./interior { skirting_y }
import ./pen { Pen, box, cream, disc, oval }
import ./yard { wall_face_x }

// Shades all of the floor that has no line of sight to `eye`.
pub fn draw_blind_spots(pen: Pen, room: Room, eye: Vector, darkness: F64) {
  floor = box(0.0, skirting_y, wall_face_x, 500.0)

  // The disc winds the other way from the rest, and so it makes a hole in the shade.
  var shade = floor + disc(eye.x, eye.y, sight_range)
  for item in room.furniture { shade += shadow_behind(item.footprint, eye) }
  pen.inside(floor, () => pen.fill(shade, "rgb(70 45 70 / {darkness})"))
}

fn shadow_behind(circle: Circle, eye: Vector) -> Text {
  toward = circle.center - eye
  bearing = toward.y.atan2(toward.x)
  spread = min(circle.radius / toward.length(), 1.0).asin()
  (near, far) = (toward.length() * spread.cos(), toward.length() + 2.0 * sight_range)
  corners = [(-spread, near), (-spread, far), (0.0, far), (spread, far), (spread, near)]
    .map(((turn, reach)) => eye + Vector.at_angle(bearing + turn, reach))
    .map(corner => "{corner.x} {corner.y}")
  "M{corners.join("L")}z"
}

pub fn draw_threads(pen: Pen, kitchen: Kitchen, scene: Scene, time: F64) {
  for chick in chick_ids {
    from = scene.eyes[chick] else continue
    leader = scene.figures.first_where(figure => kitchen.lines.leaders[chick] == some(figure.who))
      else continue
    thread = "M{from.x} {from.y}L{leader.position.x} {leader.position.y}"
    opacity = if kitchen.minds[chick].trusts(leader.look) { 0.85 } else { 0.35 }
    pen.faded(opacity, () => pen.dashes(thread, tuft_colors[chick], 2.2, offset: time * 14.0))
  }
}

// Rings the prop that's in the player's hand.
pub fn draw_halo(pen: Pen, place: Vector, time: F64) {
  ring = oval(place.x, place.y, 42.0 + 2.0 * (time * 4.0).sin(), 16.0)
  pen.fill(ring, "rgb(255 255 255 / 0.4)")
  pen.line(ring, color: cream, width: 3.0)
}

// A hatchling's thoughts show for at least this long.
const first_thoughts_ms = 4400

type Feeling = wonder | doubt | growing_love | calm

fn feeling_of(kitchen: Kitchen, scene: Scene, chick: ChickId) -> Feeling {
  (mind, leader) = (kitchen.minds[chick], kitchen.lines.leaders[chick])
  if kitchen.floor.chicks[chick].awake_ms < first_thoughts_ms or not mind.is_attached() {
    return :wonder
  }

  if not (leader is some(who) and mind.trusts(kitchen.look_of(who))) { return :doubt }
  teacher = scene.teacher(chick, mind, leader) else return :calm
  if mind.is_learning() and mind.percent(teacher.look) < 100 { :growing_love } else { :calm }
}

pub fn draw_feelings(pen: Pen, kitchen: Kitchen, scene: Scene, watched: ChickId?, time: F64) {
  for chick in chick_ids {
    place = scene.eyes[chick] else continue
    feeling = if watched == some(chick) {
      Feeling.wonder
    } else {
      feeling_of(kitchen, scene, chick)
    }

    beat = time + F64(chick) * 0.37
    pen.at(place.x, place.y, () => match feeling {
      :wonder => draw_daydream(pen, kitchen.minds[chick].picture, time)
      :doubt => draw_doubt(pen, beat)
      :growing_love => draw_heart(pen, beat.floor_mod(1.0))
      :calm => {}
    })
  }
}

fn draw_doubt(pen: Pen, time: F64) {
  pen.at(4.0, -52.0, turn: 0.2 * (time * 4.0).sin(), () => {
    pen.tube("M-4 -14c0 -7 10 -7 9 0q-1 3 -5 5v1M0 0v0.1", cream, 2.0)
  })
}

fn draw_heart(pen: Pen, rise: F64) {
  pen.faded(1.0 - rise * rise, () => pen.at(4.0, -46.0 - 22.0 * rise, () => {
    pen.fill("M0 0c-14 -9 -5 -18 0 -10c5 -8 14 1 0 10z", "#e8507a")
  }))
}

pub fn draw_snores(pen: Pen, scene: Scene, time: F64) {
  for chick in chick_ids {
    place = scene.eyes[chick] else continue
    rise = (time * 0.4 + F64(chick) * 0.37).floor_mod(1.0)
    pen.faded(1.0 - rise, () => pen.at(place.x + 14.0 * rise, place.y - 44.0 - 30.0 * rise, () => {
      pen.line("M0 0h8l-8 9h8", color: cream)
    }))
  }
}
