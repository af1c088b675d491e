// All that a chick can tell about a thing: its color, its shape and the way that it moves.
import json { Json }

pub type Color = red | blue | green | white | yellow | brown
pub type Shape = round | tall | long | feathered
pub type Motion = glide | hop | wobble | strut

pub data Look { color: Color, shape: Shape, motion: Motion }
pub Look is Json

pub fn Look.new(color: Color, shape: Shape, motion: Motion) -> Look {
  Look { color, shape, motion }
}

// In how many of the three ways two looks differ.
pub fn Look.differences(self, other: Look) -> Int {
  [@color != other.color, @shape != other.shape, @motion != other.motion].count(differs => differs)
}
