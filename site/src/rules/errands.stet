// What the brood most needs of the player, on a day that ends in a night.
import ./cast { ChickId, Kind, brood_size, chick_ids, props }
import ./kitchen { Kitchen }
import ./mind { is_match }

pub type Errand = see_to(ChickId) | grain | walk | rug | bed

// This leaves out any chick that has no mother, since nothing can lead it.
pub fn next_errand(kitchen: Kitchen) -> Errand {
  // No walk is asked for that can teach nobody.
  claim if result == :walk {
    any chick in 0..brood_size { stands_to_learn(kitchen, chick) }
  }

  // The day isn't done while a chick is hungry or cold, or has more to learn of its leader.
  claim if result == :bed {
    every id, mind in kitchen.minds {
      not mind.is_attached()
        or (kitchen.floor.chicks[id].is_fed()
          and kitchen.floor.chicks[id].is_warm()
          and kitchen.lines.leaders[id] is some(leader)
          and (not mind.is_learning() or is_match(mind, kitchen.look_of(leader), 100)))
    }
  }

  followers = chick_ids.filter(chick => kitchen.minds[chick].is_attached())
  if followers.first_where(chick => is_astray(kitchen, chick)) is some(stray) {
    :see_to(stray)
  } else if not followers.all(chick => kitchen.floor.chicks[chick].is_fed()) {
    :grain
  } else if followers.any(chick => has_more_to_learn(kitchen, chick)) {
    :walk
  } else if not followers.all(chick => kitchen.floor.chicks[chick].is_warm()) {
    :rug
  } else {
    :bed
  }
}

// The chick's line is behind a prop or the hen that it has something to learn from, and likes as
// much as its own leader. So it learns as soon as it sees that move.
spec fn stands_to_learn(kitchen: Kitchen, chick: ChickId) -> Bool {
  mind = kitchen.minds[chick]
  (some(leader), some(head)) =
    (kitchen.lines.leaders[chick], kitchen.lines.head(chick)) else return false
  look = kitchen.look_of(:thing(head))
  (head.is_prop or head == :hen)
    and mind.is_learning()
    and is_match(mind, look, 50)
    and not is_match(mind, look, 100)
    and mind.likeness(look) >= mind.likeness(kitchen.look_of(leader))
}

// How like its remembered parent a chick finds its leader.
pub fn leader_percent(kitchen: Kitchen, chick: ChickId) -> Int? {
  kitchen.minds[chick].percent(kitchen.look_of(try kitchen.lines.leaders[chick]))
}

// A chick that's this sure of its leader is ready for the next change.
pub const by_heart_percent = 95

pub fn knows_by_heart(kitchen: Kitchen, chick: ChickId) -> Bool {
  leader_percent(kitchen, chick) is some(percent) and percent >= by_heart_percent
}

fn has_more_to_learn(kitchen: Kitchen, chick: ChickId) -> Bool {
  kitchen.minds[chick].is_learning() and not knows_by_heart(kitchen, chick)
}

// Whether a chick isn't in a line behind a prop that it trusts, or behind the hen if it trusts her.
pub fn is_astray(kitchen: Kitchen, chick: ChickId) -> Bool {
  head = kitchen.lines.head(chick) else return true
  not (head.is_prop or head == :hen)
    or not kitchen.minds[chick].trusts(kitchen.look_of(:thing(head)))
}

pub fn likest_prop(kitchen: Kitchen, chick: ChickId) -> Kind {
  props.max_by(prop => kitchen.minds[chick].likeness(kitchen.look_of(:thing(prop))))
    else panic("there are four props")
}
