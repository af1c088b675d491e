// The four broods that there are to raise.
import json { Json }
import ./cast { Kind }
import ./looks { Look }

// The first prop is the one that Pip follows on the first morning.
pub table Brood | title: Str         | hen: Look                        | first_prop: Kind {
  teapots_own   | "The Teapot's Own" | Look(:brown, :feathered, :strut) | :teapot
  odd_couple    | "The Odd Couple"   | Look(:red, :feathered, :wobble)  | :teapot
  three_pairs   | "The Three Pairs"  | Look(:blue, :feathered, :strut)  | :teapot
  strays        | "The Strays"       | Look(:white, :feathered, :hop)   | :loaf
}

pub Brood is Json

// What each chick that's hatched at the first dawn takes for its mother, from Pip on.
pub fn Brood.first_mothers(self) -> List<Kind> {
  match self {
    :teapots_own => [:teapot]
    :odd_couple => [:teapot, :jug]
    :three_pairs => [:teapot, :teapot, :loaf, :loaf, :jug, :jug]
    :strays => [:cat, :mouse, :wool]
  }
}

pub table opening(brood: Brood) -> Str {
  :teapots_own => "Pip hatched at dawn, just as the red teapot went by. So that's Mother. Five more eggs are rocking, and each chick will love the first thing that it sees move."
  :odd_couple  => "Two hatched at dawn, facing different ways. Pip saw the red teapot, and Bean saw the blue jug. Four more eggs are rocking, and each chick will love the first thing that it sees move."
  :three_pairs => "All six hatched while breakfast was being laid. Pip and Bean saw the teapot, Dot and Fig the loaf, and Moss and Tuck the jug. That's three mothers, and you have one pair of hands."
  :strays      => "Three hatched while nobody was looking. Pip saw the cat, Bean the tin mouse, and Dot a ball of wool. You can't dress any of those, so offer the next best thing. Three more eggs are rocking."
}

// What becomes of the first mothers, once all six chicks have gone outdoors.
pub table farewell(brood: Brood) -> Str {
  :teapots_own => "The teapot is washed and put back on the dresser. It doesn't say anything, but it's very proud."
  :odd_couple  => "The teapot and the jug are put back on the dresser, side by side. Each thinks that it did the most."
  :three_pairs => "The teapot and the jug are put back on the dresser. Nobody has the heart to slice the loaf."
  :strays      => "The cat, the tin mouse and the ball of wool never knew that they were mothers at all."
}

// How a thing looks in this brood's kitchen, before any disguise.
pub fn Brood.look_of(self, kind: Kind) -> Look { kind.own_look else @hen }
