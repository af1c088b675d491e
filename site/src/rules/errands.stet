// What the brood most needs of the player, on a day that ends in a night.
import ./cast { ChickId, Kind, brood_size, chick_ids, chick_look, props }
import ./kitchen { Kitchen }
import ./mind { is_match }

// `let_be` stands in for `bed` when a chick keeps to another, whatever the props do.
pub type Errand = see_to(ChickId) | grain | walk | rug | let_be(ChickId) | bed

// This leaves out any chick that has no mother, since nothing can lead it.
pub fn next_errand(kitchen: Kitchen) -> Errand {
  // No walk is asked for that can teach nobody.
  claim if result == :walk {
    any chick in 0..brood_size { stands_to_learn(kitchen, chick) }
  }

  // Nor is a trip to the grain or the rug that nobody needs.
  claim if result == :grain { kitchen.floor.chicks.any(chick => not chick.is_fed()) }
  claim if result == :rug { kitchen.floor.chicks.any(chick => not chick.is_warm()) }

  // The day isn't done while a chick is hungry or cold, or has more to learn of its leader.
  claim if result == :bed {
    every id, mind in kitchen.minds {
      not mind.is_attached()
        or (kitchen.floor.chicks[id].is_fed()
          and kitchen.floor.chicks[id].is_warm()
          and kitchen.lines.leaders[id] is some(leader)
          and (not mind.is_learning() or is_match(mind, kitchen.look_of(leader), 100)))
    }
  }

  followers = chick_ids.filter(chick => kitchen.minds[chick].is_attached())
  if followers.first_where(chick => needs_fetching(kitchen, chick)) is some(stray) {
    return :see_to(stray)
  }

  led = followers.filter(chick => is_led(kitchen, chick))
  if not led.all(chick => kitchen.floor.chicks[chick].is_fed()) {
    :grain
  } else if followers.any(chick => needs_a_walk(kitchen, chick)) {
    :walk
  } else if not led.all(chick => kitchen.floor.chicks[chick].is_warm()) {
    :rug
  } else if followers.first_where(chick => is_left_out(kitchen, chick)) is some(straggler) {
    :see_to(straggler)
  } else if followers.first_where(chick => playmate(kitchen, chick) is not none) is some(smitten) {
    :let_be(smitten)
  } else {
    prove every chick in 0..brood_size {
      not kitchen.minds[chick].is_attached() or followers.has(chick)
    }

    prove every chick in followers { led.has(chick) }
    :bed
  }
}

// The chick's line is behind a prop or the hen that it has something to learn from, and likes as
// much as its own leader. So it learns as soon as it sees that move.
spec fn stands_to_learn(kitchen: Kitchen, chick: ChickId) -> Bool {
  mind = kitchen.minds[chick]
  (some(leader), some(head)) =
    (kitchen.lines.leaders[chick], kitchen.lines.head(chick)) else return false
  look = kitchen.look_of(:thing(head))
  (head.is_prop or head == :hen)
    and mind.is_learning()
    and is_match(mind, look, 50)
    and not is_match(mind, look, 100)
    and mind.likeness(look) >= mind.likeness(kitchen.look_of(leader))
}

// How like its remembered parent a chick finds its leader.
pub fn leader_percent(kitchen: Kitchen, chick: ChickId) -> Int? {
  kitchen.minds[chick].percent(kitchen.look_of(try kitchen.lines.leaders[chick]))
}

// Any less, and the next change can leave its leader a worse match than another chick is.
pub const by_heart_percent = 100

pub fn knows_by_heart(kitchen: Kitchen, chick: ChickId) -> Bool {
  leader_percent(kitchen, chick) is some(percent) and percent >= by_heart_percent
}

// Whether a chick isn't in a line behind a prop that it trusts, or behind the hen if it trusts her.
pub fn is_astray(kitchen: Kitchen, chick: ChickId) -> Bool {
  head = kitchen.lines.head(chick) else return true
  not (head.is_prop or head == :hen)
    or not kitchen.minds[chick].trusts(kitchen.look_of(:thing(head)))
}

pub fn likest_prop(kitchen: Kitchen, chick: ChickId) -> Kind {
  props.max_by(prop => kitchen.minds[chick].likeness(kitchen.look_of(:thing(prop))))
    else panic("there are four props")
}

fn prefers_chicks(kitchen: Kitchen, chick: ChickId) -> Bool {
  mind = kitchen.minds[chick]
  props.all(prop => mind.likeness(kitchen.look_of(:thing(prop))) < mind.likeness(chick_look))
}

// The chick that this one follows, if it prefers that to every prop.
pub fn playmate(kitchen: Kitchen, chick: ChickId) -> ChickId? {
  some(:chick(other)) = kitchen.lines.leaders[chick] else return none
  if prefers_chicks(kitchen, chick) { other } else { none }
}

// A stray comes before all else, unless it prefers other chicks and no prop could win it back.
fn needs_fetching(kitchen: Kitchen, chick: ChickId) -> Bool {
  likest = kitchen.look_of(:thing(likest_prop(kitchen, chick)))
  is_astray(kitchen, chick)
    and playmate(kitchen, chick) is none
    and (kitchen.minds[chick].trusts(likest) or not prefers_chicks(kitchen, chick))
}

// A chick goes wherever the one at the front of its line does.
fn is_led(kitchen: Kitchen, chick: ChickId) -> Bool {
  claim if result { kitchen.lines.leaders[chick] is not none }

  match kitchen.lines.leaders[chick] {
    some(:chick(next)) => is_led(kitchen, next)
    else => not is_astray(kitchen, chick)
  }
}

// One that's behind another chick counts, if it would turn to the head of its line as that moved.
fn needs_a_walk(kitchen: Kitchen, chick: ChickId) -> Bool {
  mind = kitchen.minds[chick]
  (some(leader), some(head)) =
    (kitchen.lines.leaders[chick], kitchen.lines.head(chick)) else return false
  look = kitchen.look_of(:thing(head))
  mind.is_learning()
    and not is_astray(kitchen, chick)
    and playmate(kitchen, chick) is none
    and mind.percent(look) < by_heart_percent
    and mind.likeness(look) >= mind.likeness(kitchen.look_of(leader))
}

// Whether a chick can't be led, or is missing a lesson that some prop could give it.
fn is_left_out(kitchen: Kitchen, chick: ChickId) -> Bool {
  not is_led(kitchen, chick)
    or (kitchen.minds[chick].is_learning()
      and not knows_by_heart(kitchen, chick)
      and playmate(kitchen, chick) is none)
}
