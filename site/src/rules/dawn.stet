// All that lasts from one day to the next.
import json { Json }
import ./cast { Kind, PerChick, brood_size }
import ./days { DayNumber }
import ./looks { Look }
import ./mind { Mind }

pub data Outfit { prop: Kind, look: Look }

pub data Dawn {
  day: DayNumber,
  minds: PerChick<Mind>,
  weary: PerChick<Bool>,
  outfits: List<Outfit> = [],
  // How many nights the whole brood has gone to bed fed and warm.
  snug_nights: Int = 0,
} where 0 <= snug_nights < day

pub Dawn is Json

// Pip has already met the teapot, and the rest haven't hatched.
pub fn Dawn.first() -> Dawn {
  minds = List.filled_by(brood_size, chick => {
    if chick == 0 { Mind.attached_to(Kind.teapot.own_look) } else { Mind() }
  })

  Dawn { day: 1, minds, weary: List.filled(brood_size, false) }
}

pub fn Dawn.look_of(self, kind: Kind) -> Look {
  @outfits.first_where(outfit => outfit.prop == kind)?.look else kind.own_look
}
