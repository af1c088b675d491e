// The sentences that tell the player how things stand.
import ./rules/broods { Brood, farewell }
import ./rules/cast { ChickId, Kind, Who, brood_size, chick_ids, chick_look, chick_names }
import ./rules/errands {
  by_heart_percent, is_astray, knows_by_heart, leader_percent, likest_prop, next_errand, playmate,
}
import ./rules/game { Game }
import ./rules/kitchen { Kitchen }
import ./rules/mind { Picture, trusting_percent }
import ./rules/procession { nights_to_grow_strong }

pub fn names_of(chicks: [ChickId]) -> Text {
  names = chicks.map(chick => chick_names[chick])
  match names.size {
    0 => "Nobody"
    1 => names[0]
    size if size == brood_size => "All six"
    else => "{names[..names.size - 1].join(", ")} and {names[names.size - 1]}"
  }
}

fn subject(chicks: [ChickId]) -> Text {
  "{names_of(chicks)} {if chicks.size == 1 { "is" } else { "are" }}"
}

pub fn hen_words(brood: Brood) -> Text {
  "The hen is {brood.hen.color.name} and {brood.hen.shape.name}, and she {brood.hen.motion.name}s."
}

pub fn first_mothers_words(brood: Brood) -> Text {
  var smitten = Map<Kind, List<ChickId>>()
  for chick, mother in brood.first_mothers() { smitten.get_or_insert(mother, []).push(chick) }
  smitten.map((mother, chicks) => "{names_of(chicks)} saw the {mother.label}.").join(" ")
}

// The wardrobe opens on the second morning, whatever work that day brings.
pub fn morning_story(game: Game) -> Text {
  story = game.dawn.plan().story
  if game.is_last_day() {
    doorstep_story(game.kitchen, story)
  } else if game.dawn.day == 2 {
    "{hen_words(game.dawn.brood)} Dress the props that they follow a little more like her. {story}"
  } else {
    story
  }
}

fn doorstep_story(kitchen: Kitchen, story: Str) -> Text {
  match able_to_go(kitchen).size {
    0 => "Their minds are made up for good, and none of them can go out. {hindrances(kitchen)}"
    able if able == brood_size => story
    else => "{story} Not all of them can go out. {hindrances(kitchen)}"
  }
}

pub fn spare_day_offer(game: Game) -> Text {
  "{subject(game.one_night_short())} one good night short."
}

// What keeps a chick in, wherever it's led.
table hindrance(is_strong: Bool, is_fond: Bool) -> Str? {
  true  | true  => none
  false | true  => "too weak"
  true  | false => "not fond enough of the hen"
  false | false => "too weak, and not fond enough of the hen"
}

fn hindrance_of(kitchen: Kitchen, chick: ChickId) -> Str? {
  doorstep = kitchen.doorstep
  hindrance(doorstep.is_strong_enough(chick), kitchen.minds[chick].is_devoted_to(doorstep.hen))
}

fn able_to_go(kitchen: Kitchen) -> List<ChickId> {
  chick_ids.filter(chick => hindrance_of(kitchen, chick) is none)
}

// A sentence for each hindrance, which names the chicks that have it.
fn hindrances(kitchen: Kitchen) -> Text {
  var hindered = Map<Text, List<ChickId>>()
  for chick in chick_ids {
    hindered.get_or_insert(hindrance_of(kitchen, chick) else continue, []).push(chick)
  }

  hindered.map((why, chicks) => "{subject(chicks)} {why}.").join(" ")
}

// `is_too_late` drops the hope that an unfinished picture will be finished.
pub fn parent_words(picture: Picture, is_too_late: Bool = false) -> Text {
  color = picture.main_color() else return if is_too_late { "No mother" } else { "No mother yet" }
  shape = picture.main_shape() else return "Mother is {color.name}…"
  motion = picture.main_motion() else return "Mother is {color.name}, {shape.name}…"
  "Mother is {color.name}, {shape.name}, and {motion.name}s"
}

pub fn strength_words(good_nights: Int) -> Text {
  if good_nights <= nights_to_grow_strong {
    "{good_nights} of {nights_to_grow_strong} good nights"
  } else {
    "{good_nights} good nights, {nights_to_grow_strong} needed"
  }
}

pub fn leader_words(kitchen: Kitchen, chick: ChickId, is_too_late: Bool = false) -> Text {
  if not kitchen.floor.chicks[chick].is_hatched() { return "Still in the egg" }
  if not kitchen.minds[chick].is_attached() and not is_too_late { return "Watching for what moves" }
  (some(leader), some(percent)) = (kitchen.lines.leaders[chick], leader_percent(kitchen, chick))
    else return "Has nobody to follow"
  name = match leader {
    :thing(kind) => "the {kind.label}"
    :chick(other) => chick_names[other]
  }

  verb = if percent >= trusting_percent { "Follows" } else { "Doubtfully trails" }
  "{verb} {name} ({percent}% match)"
}

pub data Chore { key label: Text, done: Int }

pub fn chores(game: Game) -> List<Chore> {
  if game.is_last_day() {
    return [Chore { label: "Ready to follow the hen", done: game.hens_chicks().size }]
  }

  kitchen = game.kitchen
  needs: List<Chore> = [
    Chore { label: "Fed", done: kitchen.floor.chicks.count(chick => chick.is_fed()) },
    Chore { label: "Warm", done: kitchen.floor.chicks.count(chick => chick.is_warm()) },
  ]
  if game.dawn.is_spare_day() { return needs }

  lesson = if game.dawn.day == 1 {
    Chore { label: "Have found a mother", done: kitchen.minds.count(mind => mind.is_attached()) }
  } else {
    Chore {
      label: "Know their leader by heart",
      done: chick_ids.count(chick => knows_by_heart(kitchen, chick)),
    }
  }

  [lesson] + needs
}

const grain_advice = "Lead them to each spill of grain, and wait while they peck."
const rug_advice = "Lead them onto the rug by the stove to warm up."

// The most useful thing to do next.
pub fn advice(game: Game) -> Text {
  kitchen = game.kitchen
  if game.is_last_day() { return doorstep_advice(game) }
  if game.dawn.is_spare_day() { return spare_day_advice(kitchen) }
  if not kitchen.minds.all(mind => mind.is_attached()) {
    return "Keep the {kitchen.brood.first_prop.label} moving beside the nest. A hatchling watches the nearest thing that moves."
  }

  errand_advice(kitchen, "Full, warm and sure of their mother. Time for bed.")
}

// Nobody learns on the spare day, so a chick with no mother by now will never follow anything.
fn spare_day_advice(kitchen: Kitchen) -> Text {
  motherless = chick_ids.filter(chick => not kitchen.minds[chick].is_attached())
  bedtime = if motherless.is_empty() {
    "Full and warm. Time for bed."
  } else {
    "{names_of(motherless)} never found a mother, and can't be led. Time for bed."
  }

  errand_advice(kitchen, bedtime)
}

fn errand_advice(kitchen: Kitchen, bedtime: Str) -> Text {
  match next_errand(kitchen) {
    :see_to(chick) => whereabouts(kitchen, chick)
    :grain => grain_advice
    :walk => "Walk them about a little longer. They only learn while their leader is moving."
    :rug => rug_advice
    :let_be(chick) if kitchen.minds[chick].is_learning() =>
      "{whereabouts(kitchen, chick)} A chick learns nothing from another chick."
    :let_be(chick) => "{whereabouts(kitchen, chick)} {bedtime}"
    :bed => bedtime
  }
}

fn stray_advice(kitchen: Kitchen, chick: ChickId) -> Text? {
  if is_astray(kitchen, chick) { whereabouts(kitchen, chick) } else { none }
}

fn whereabouts(kitchen: Kitchen, chick: ChickId) -> Text {
  mind = kitchen.minds[chick]
  trouble = match (kitchen.lines.head(chick), kitchen.lines.leaders[chick]) {
    (some(kind), _) if not kind.is_prop and kind != :hen => "has gone after the {kind.label}"
    (_, some(:chick(other))) if mind.trusts(chick_look) or playmate(kitchen, chick) is not none =>
      "has gone after {chick_names[other]}"
    else => "is lost"
  }

  likest = likest_prop(kitchen, chick)
  percent = mind.percent(kitchen.look_of(:thing(likest)))
  remedy = if not mind.trusts(kitchen.look_of(:thing(likest))) {
    "Nothing of yours looks enough like its mother today."
  } else if playmate(kitchen, chick) is some(other) {
    "It prefers {chick_names[other]} to every prop."
  } else if leader_percent(kitchen, chick) is some(rival) and rival > percent {
    "Once that's out of sight, fetch it with the {likest.label}."
  } else {
    "Fetch it with the {likest.label}."
  }

  "{chick_names[chick]} {trouble}. {remedy}"
}

fn doorstep_advice(game: Game) -> Text {
  kitchen = game.kitchen
  able = able_to_go(kitchen)
  if able.is_empty() {
    "None of them can go out. {hindrances(kitchen)}"
  } else if able.filter_map(chick => stray_advice(kitchen, chick)).first() is some(rescue) {
    rescue
  } else if game.hens_chicks() != able {
    "Lead them close to the hen. Then keep still, or slip out of their sight."
  } else if able.size == brood_size {
    "All six are hers. Open the door!"
  } else {
    "No other chick can go out with her. Open the door."
  }
}

pub fn bedtime_report(kitchen: Kitchen) -> Text {
  hungry = chick_ids.filter(chick => not kitchen.floor.chicks[chick].is_fed())
  cold = chick_ids.filter(chick => not kitchen.floor.chicks[chick].is_warm())
  if hungry.is_empty() and cold.is_empty() { return "All six fell asleep full and warm." }

  var report = ""
  if not hungry.is_empty() { report += "{names_of(hungry)} went to bed hungry. " }
  if not cold.is_empty() { report += "{names_of(cold)} went to bed cold. " }
  slowed = if kitchen.minds[0].days_left > 1 { "walks and learns" } else { "walks" }
  report + "That isn't a good night, and a weary chick {slowed} more slowly the next day."
}

// What the brood will make of a prop as it's dressed now.
pub fn fitting_report(kitchen: Kitchen, prop: Kind) -> Text {
  look = kitchen.look_of(:thing(prop))
  trusting = chick_ids.filter(chick => kitchen.minds[chick].trusts(look))
  doubting = chick_ids.filter(chick => not trusting.has(chick))
  if trusting.is_empty() {
    lesson = if kitchen.minds[0].is_learning() { ", and learn nothing from it" } else { "" }
    "The {prop.label} looks too strange for all of them. They'll hang back{lesson}."
  } else if not doubting.is_empty() {
    "{names_of(trusting)} will trust the {prop.label} like this, but {names_of(doubting)} won't."
  } else if kitchen.minds.any(
    mind => mind.percent(look) < by_heart_percent or not mind.is_learning()
  ) {
    "All six will trust the {prop.label} like this."
  } else if look == kitchen.brood.hen {
    "No {prop.label} could look more like a hen."
  } else {
    "They know this look by heart. Change one thing, to make it more like the hen."
  }
}

// What the player should know before letting the night pass.
pub fn outlook(kitchen: Kitchen) -> Text {
  unready = chick_ids.filter(chick => not kitchen.minds[chick].is_devoted_to(kitchen.brood.hen))
  if unready.is_empty() {
    return "Every one of them is dreaming of something very like a hen."
  }

  match kitchen.minds[0].days_left {
    0 => "Their learning is over. {names_of(unready)} won't go outdoors with the hen."
    1 =>
      "Their learning ends tonight, for good. {names_of(unready)} won't go outdoors with the hen."
    2 => "There's one more day to teach them what a hen is."
    days => "There are {days - 1} more days to teach them what a hen is."
  }
}

pub fn weakness_warning(game: Game) -> Text? {
  weak = game.past_growing_strong()
  if weak.is_empty() { return none }
  "{names_of(weak)} can no longer reach the {nights_to_grow_strong} good nights that it takes to go outdoors."
}

// Why each chick that's still indoors stayed there.
fn reasons_for_staying(kitchen: Kitchen, outdoors: [ChickId]) -> Text {
  left_behind = able_to_go(kitchen).filter(chick => not outdoors.has(chick))
  if left_behind.is_empty() { return hindrances(kitchen) }
  "{hindrances(kitchen)} {names_of(left_behind)} could have gone, but didn't keep up with the hen.".trim()
}

pub fn epilogue(kitchen: Kitchen, outdoors: [ChickId]) -> Text {
  indoors = chick_ids.filter(chick => not outdoors.has(chick))
  if indoors.is_empty() {
    "Out they go, all six in a line, as if they'd never had any other mother. {farewell(kitchen.brood)}"
  } else if outdoors.is_empty() {
    "The hen has the yard to herself. Indoors, six young chickens are settling down to a life among the crockery. {reasons_for_staying(kitchen, outdoors)}"
  } else {
    "{names_of(outdoors)} followed the hen into the sun. {names_of(indoors)} stayed behind, and will be kept as company for the crockery. {reasons_for_staying(kitchen, outdoors)}"
  }
}
