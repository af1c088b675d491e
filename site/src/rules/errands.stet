// Chooses the advice, which is the most useful thing to do next. narration.stet only words it.
import ./cast { ChickId, brood_size, chick_ids }
import ./game { Game }
import ./kitchen { Kitchen }
import ./mind { is_match }
import ./plights { Trouble, able_to_go, can_be_led, guide_of, plight_of, trouble_of }

pub type Errand =
  // These are for a day that ends in a night, with the most pressing first.
  | greet_hatchlings
  | fetch(Trouble)
  | grain
  | walk
  | rug
  // The chick can't be led, or is missing a lesson that some prop could give it.
  | left_out(Trouble)
  // The day's work is done, though this chick keeps to another, whatever the props do.
  | let_be(Trouble)
  | bed
  // The last day has these, and `fetch`.
  | none_can_go
  | lead_to_the_hen
  | open_the_door(going: Int)

pub fn next_errand(game: Game) -> Errand {
  spec kitchen = game.kitchen

  // No walk is asked for that can teach nobody.
  claim if result == :walk {
    any chick in 0..brood_size { stands_to_learn(kitchen, chick) }
  }

  // Nor is a trip to the grain or the rug that nobody needs.
  claim if result == :grain { kitchen.floor.chicks.any(chick => not chick.is_fed()) }
  claim if result == :rug { kitchen.floor.chicks.any(chick => not chick.is_warm()) }

  // The day isn't done while a chick is hungry or cold, or has more to learn of its leader.
  claim if result == :bed {
    every id, mind in kitchen.minds {
      not mind.is_attached()
        or (kitchen.floor.chicks[id].is_fed()
          and kitchen.floor.chicks[id].is_warm()
          and kitchen.lines.leaders[id] is some(leader)
          and (not mind.is_learning() or is_match(mind, kitchen.look_of(leader), 100)))
    }
  }

  if game.is_last_day() {
    doorstep_errand(game)
  } else if game.can_learn() and game.kitchen.minds.any(mind => not mind.is_attached()) {
    :greet_hatchlings
  } else {
    errand_before_bed(game.kitchen)
  }
}

// Only the chicks that are able to go out matter now.
fn doorstep_errand(game: Game) -> Errand {
  kitchen = game.kitchen
  able = able_to_go(kitchen)
  if able.is_empty() {
    :none_can_go
  } else if able.first_where(chick => guide_of(kitchen, chick) is none) is some(stray) {
    :fetch(trouble_of(kitchen, stray, plight_of(kitchen, stray)))
  } else if game.hens_chicks() != able {
    :lead_to_the_hen
  } else {
    :open_the_door(able.size)
  }
}

// This leaves out any motherless chick, since nothing can lead it.
fn errand_before_bed(kitchen: Kitchen) -> Errand {
  plights = chick_ids.map(chick => plight_of(kitchen, chick))
  if plights.find(:astray) is some(stray) { return :fetch(trouble_of(kitchen, stray, :astray)) }

  (chicks, led) = (kitchen.floor.chicks, chick_ids.filter(chick => can_be_led(kitchen, chick)))
  if led.any(chick => not chicks[chick].is_fed()) { return :grain }
  if plights.has(:needs_a_walk) { return :walk }
  if led.any(chick => not chicks[chick].is_warm()) { return :rug }

  for chick, plight in plights {
    if plight == :distracted or (plight != :motherless and not led.has(chick)) {
      return :left_out(trouble_of(kitchen, chick, plight))
    }
  }

  if plights.find(:smitten) is some(chick) { return :let_be(trouble_of(kitchen, chick, :smitten)) }
  :bed
}

// The chick's line is behind a prop or the hen that it has something to learn from, and likes as
// much as its own leader. So it learns as soon as it sees that move. This checks the plight
// `needs_a_walk`, and so shares no working with it.
spec fn stands_to_learn(kitchen: Kitchen, chick: ChickId) -> Bool {
  mind = kitchen.minds[chick]
  (some(leader), some(head)) =
    (kitchen.lines.leaders[chick], kitchen.lines.head(chick)) else return false
  look = kitchen.look_of(:thing(head))
  (head.is_prop or head == :hen)
    and mind.is_learning()
    and is_match(mind, look, 50)
    and not is_match(mind, look, 100)
    and mind.likeness(look) >= mind.likeness(kitchen.look_of(leader))
}
