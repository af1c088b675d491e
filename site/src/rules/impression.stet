// One part of a chick's picture of its parent, such as her color. It holds how strongly the chick
// remembers each choice, so a parent can be mostly red and a little brown.
import json { Json }

// A trait gains one of these for each millisecond that a rested chick studies it.
pub const full_strength = 10_000

const most_traits = 6

pub type Strength = Int where 0 <= it <= full_strength

// The position of a color, a shape or a motion among the cases of its type.
pub type Trait = Int where 0 <= it < most_traits

pub type Impression { strengths: [Strength; most_traits] }
pub Impression is Json

pub fn Impression.new() -> Impression { Impression { strengths: [0; most_traits] } }

pub fn Impression.of(self, seen: Trait) -> Strength { @strengths[seen] }

pub fn Impression.is_blank(self) -> Bool {
  claim result == every seen in 0..most_traits { @of(seen) == 0 }

  @strengths.all(strength => strength == 0)
}

// Strengthens the trait that was seen, and lets each of the others fade by as much.
pub fn Impression.deepen(edit self, seen: Trait, amount: Strength) {
  claim @of(seen) == min(old @of(seen) + amount, full_strength)
  claim every other in 0..most_traits { other == seen or @of(other) <= (old self).of(other) }

  for i in 0..most_traits {
    change = if i == seen { amount } else { -amount }
    @strengths[i] = (@strengths[i] + change).clamp(0, full_strength)
  }
}
