// Where something stands, and how it has lately been moving.
import ./vector { Vector }

// A thing counts as moving for this long after its last step, so that turning round isn't a stop.
const settling_ms = 300

pub data Body { position: Vector, faces_left: Bool = false, still_ms: Int = settling_ms }

pub fn Body.is_moving(self) -> Bool { @still_ms < settling_ms }

// This is 1 on the move, and falls to 0 as the thing settles.
pub fn Body.liveliness(self) -> F64 { 1.0 - F64(@still_ms) / F64(settling_ms) }

// How far something goes in `ms`, at `speed` units a second.
pub fn stride(speed: F64, ms: Int) -> F64 { speed * F64(ms) / 1000.0 }

// Anything slower is only shuffling.
const slowest_walk = 12.0

pub fn Body.move_to(edit self, next: Vector, ms: Int) {
  step = next - @position
  least = stride(slowest_walk, ms)
  @still_ms = if step.length() > least { 0 } else { min(@still_ms + ms, settling_ms) }
  if step.x.abs() > least { @faces_left = step.x < 0.0 }
  @position = next
}
