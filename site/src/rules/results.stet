// The most chicks that any ending of each brood has counted.
import json { Json }
import ./broods { Brood }
import ./cast { brood_size }

pub type Headcount = Int where 0 <= it <= brood_size

pub type Results { bests: Map<Brood, Headcount> = Map() }
pub Results is Json

pub fn Results.new() -> Results { Results {} }

// This is none for a brood that has never been finished.
pub fn Results.best(self, brood: Brood) -> Headcount? { @bests.get(brood) }

pub fn Results.record(edit self, brood: Brood, outdoors: Headcount) {
  claim @best(brood) == some(max(outdoors, old @best(brood) else 0))
  claim every other: Brood { other == brood or @best(other) == (old self).best(other) }

  // No best result is ever lost, or falls.
  claim every any_brood: Brood {
    if (old self).best(any_brood) is some(was) { @best(any_brood) is some(now) and now >= was }
  }

  @bests[brood] = max(outdoors, @best(brood) else 0)
}
