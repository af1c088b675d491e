// The states that a chick can be in, as far as the player's help goes. errands.stet chooses the
// advice from these.
import ./cast { ChickId, Kind, Who, chick_ids, chick_look, props }
import ./kitchen { Kitchen }
import ./looks { Look }

// A chick is in the first of these that fits it. Its guide is the prop or the hen at the head of
// its line, if it trusts that.
pub type Plight =
  // Its first picture isn't finished, so it follows nothing.
  | motherless
  // It follows another chick, and prefers that to every prop.
  | smitten
  // It has no guide, and no prop could win it back: it trusts none, and prefers chicks to them all.
  | out_of_reach
  // It has no guide.
  | astray
  // It has more to learn of its guide, and will as soon as it sees that move.
  | needs_a_walk
  // It has more to learn, but keeps to a chick that it doesn't know by heart, and not to its guide.
  | distracted
  // It knows its leader by heart, or its learning is over.
  | settled

pub fn plight_of(kitchen: Kitchen, chick: ChickId) -> Plight {
  mind = kitchen.minds[chick]
  if not mind.is_attached() { return :motherless }
  leader = kitchen.lines.leaders[chick]
  if leader is some(:chick(_)) and prefers_chicks(kitchen, chick) { return :smitten }

  (some(guide), some(followed)) = (guide_of(kitchen, chick), leader) else {
    is_out_of_reach = prefers_chicks(kitchen, chick)
      and not mind.trusts(kitchen.look_of(:thing(likest_prop(kitchen, chick))))
    return if is_out_of_reach { :out_of_reach } else { :astray }
  }

  if not mind.is_learning() or knows_by_heart(kitchen, chick) {
    :settled
  } else if mind.percent(guide) < by_heart_percent
      and mind.likeness(guide) >= mind.likeness(kitchen.look_of(followed)) {
    :needs_a_walk
  } else {
    :distracted
  }
}

// How a chick's guide looks, if it has one.
pub fn guide_of(kitchen: Kitchen, chick: ChickId) -> Look? {
  head = try kitchen.lines.head(chick)
  if is_a_lure(head) { return none }
  look = kitchen.look_of(:thing(head))
  if kitchen.minds[chick].trusts(look) { look } else { none }
}

// Whatever its own plight, a chick goes wherever the one at the front of its line does.
pub fn can_be_led(kitchen: Kitchen, chick: ChickId) -> Bool {
  claim if result { kitchen.lines.leaders[chick] is not none }

  match kitchen.lines.leaders[chick] {
    some(:chick(next)) => can_be_led(kitchen, next)
    else => guide_of(kitchen, chick) is not none
  }
}

// Every visitor but the hen leads chicks astray.
fn is_a_lure(kind: Kind) -> Bool { not kind.is_prop and kind != :hen }

fn prefers_chicks(kitchen: Kitchen, chick: ChickId) -> Bool {
  mind = kitchen.minds[chick]
  props.all(prop => mind.likeness(kitchen.look_of(:thing(prop))) < mind.likeness(chick_look))
}

fn likest_prop(kitchen: Kitchen, chick: ChickId) -> Kind {
  props.max_by(prop => kitchen.minds[chick].likeness(kitchen.look_of(:thing(prop))))
    else panic("there are four props")
}

// How like its remembered parent a chick finds its leader.
pub fn leader_percent(kitchen: Kitchen, chick: ChickId) -> Int? {
  kitchen.minds[chick].percent(kitchen.look_of(try kitchen.lines.leaders[chick]))
}

// Any less, and the next change can leave its leader a worse match than another chick is.
pub const by_heart_percent = 100

pub fn knows_by_heart(kitchen: Kitchen, chick: ChickId) -> Bool {
  leader_percent(kitchen, chick) is some(percent) and percent >= by_heart_percent
}

// All that the player is told of a chick that the advice names. It's lost if it has gone after
// nobody.
pub data Trouble { chick: ChickId, gone_after: Who?, remedy: Remedy }

pub type Remedy =
  | trusts_no_prop
  | prefers(ChickId)
  // It has to lose sight of a leader that it likes better, before the prop can fetch it.
  | wait_and_fetch(Kind)
  | fetch(Kind)

pub fn trouble_of(kitchen: Kitchen, chick: ChickId, plight: Plight) -> Trouble {
  (mind, leader) = (kitchen.minds[chick], kitchen.lines.leaders[chick])
  gone_after: Who? = if kitchen.lines.head(chick) is some(head) and is_a_lure(head) {
    some(:thing(head))
  } else if leader is some(:chick(_)) and (plight == :smitten or mind.trusts(chick_look)) {
    leader
  } else {
    none
  }

  prop = likest_prop(kitchen, chick)
  look = kitchen.look_of(:thing(prop))
  remedy: Remedy = if not mind.trusts(look) {
    :trusts_no_prop
  } else if plight == :smitten and leader is some(:chick(other)) {
    :prefers(other)
  } else if leader_percent(kitchen, chick) is some(rival) and rival > mind.percent(look) {
    :wait_and_fetch(prop)
  } else {
    :fetch(prop)
  }

  Trouble { chick, gone_after, remedy }
}

// What keeps a chick in on the last day, wherever it's led.
pub type Hindrance = weak | not_fond | weak_and_not_fond

table hindrance(is_strong: Bool, is_fond: Bool) -> Hindrance? {
  true  | true  => none
  false | true  => :weak
  true  | false => :not_fond
  false | false => :weak_and_not_fond
}

pub fn hindrance_of(kitchen: Kitchen, chick: ChickId) -> Hindrance? {
  doorstep = kitchen.doorstep
  hindrance(doorstep.is_strong_enough(chick), kitchen.minds[chick].is_devoted_to(doorstep.hen))
}

pub fn able_to_go(kitchen: Kitchen) -> List<ChickId> {
  chick_ids.filter(chick => hindrance_of(kitchen, chick) is none)
}
