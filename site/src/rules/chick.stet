// A chick's body: how it hatches, walks, eats and keeps warm. Its mind is in mind.stet.
import math { tau }
import ./attention { Figure }
import ./body { Body, stride }
import ./cast { ChickId, brood_size }
import ./room { Room, hearth, is_outdoors, nest, wall_x }
import ./vector { Circle, Vector }

// A chick eats one grain for each millisecond that it pecks.
pub const full_belly = 3000

// It loses one of warmth for each millisecond off the hearth, and gains much more on it.
pub const fully_warm = 36_000
const hearth_heat = 12

pub const spill_radius = 75.0

// Each spill has two chicks' worth, so it takes all three of a day's spills to feed the brood.
pub const grain_in_spill = 2 * full_belly

pub data Spill { place: Vector, grain: Int = grain_in_spill }

pub data Chick {
  body: Body,
  // This is negative while the chick is in its egg.
  awake_ms: Int,
  is_weary: Bool,
  belly: Int = 0,
  warmth: Int = 0,
  is_pecking: Bool = false,
}

pub fn place_in_nest(chick: ChickId) -> Vector {
  nest.center + Vector.at_angle(tau * F64(chick) / F64(brood_size), nest.radius / 2.0)
}

pub fn Chick.is_hatched(self) -> Bool { @awake_ms >= 0 }
pub fn Chick.is_fed(self) -> Bool { @belly == full_belly }
pub fn Chick.is_warm(self) -> Bool { @warmth >= fully_warm / 2 }
pub fn Chick.is_content(self) -> Bool { @is_fed() and @is_warm() }

pub fn Chick.is_outdoors(self) -> Bool {
  claim result == (@body.position.x > wall_x)

  is_outdoors(@body.position)
}

pub fn Chick.eat(edit self, edit spills: [Spill], ms: Int) {
  @is_pecking = false
  for edit spill in spills {
    if spill.place.distance_to(@body.position) > spill_radius { continue }
    bite = min(ms, min(spill.grain, full_belly - @belly))
    spill.grain -= bite
    @belly += bite
    if bite > 0 { @is_pecking = true }
  }
}

pub fn Chick.feel_the_air(edit self, ms: Int) {
  change = if hearth.holds(@body.position) { ms * hearth_heat } else { -ms }
  @warmth = (@warmth + change).clamp(0, fully_warm)
}

const speed = 140.0
const weary_speed = 105.0

// A chick heads for `place`, and stops when it's `gap` away.
pub data Aim { place: Vector, gap: F64 }

pub fn Chick.next_step(self, aim: Aim, room: Room, may_leave: Bool, ms: Int) -> Vector {
  to_go = max(@body.position.distance_to(aim.place) - aim.gap, 0.0)
  longest = stride(if @is_weary { weary_speed } else { speed }, ms)
  room.walk(@body.position, aim.place, min(longest, to_go), may_leave: may_leave)
}
