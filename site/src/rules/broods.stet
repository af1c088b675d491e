// The four broods that there are to raise.
import json { Json }
import ./cast { Kind }
import ./looks { Look }

// The first prop is the one that Pip follows on the first morning.
pub table Brood | title: Str         | hen: Look                        | first_prop: Kind {
  teapots_own   | "The Teapot's Own" | Look(:brown, :feathered, :strut) | :teapot
  odd_couple    | "The Odd Couple"   | Look(:red, :feathered, :wobble)  | :teapot
  three_pairs   | "The Three Pairs"  | Look(:blue, :feathered, :strut)  | :teapot
  strays        | "The Strays"       | Look(:white, :feathered, :hop)   | :loaf
}

pub Brood is Json

// What each chick that's hatched at the first dawn takes for its mother, from Pip on.
pub fn Brood.first_mothers(self) -> List<Kind> {
  match self {
    :teapots_own => [:teapot]
    :odd_couple => [:teapot, :jug]
    :three_pairs => [:teapot, :teapot, :loaf, :loaf, :jug, :jug]
    :strays => [:cat, :mouse, :wool]
  }
}

// How a thing looks in this brood's kitchen, before any disguise.
pub fn Brood.look_of(self, kind: Kind) -> Look {
  if kind == :hen { @hen } else { kind.own_look }
}
