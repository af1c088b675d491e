// The sentences that tell the player how things stand.
import ./rules/broods { Brood, farewell }
import ./rules/cast { ChickId, Kind, Who, brood_size, chick_ids, chick_names }
import ./rules/errands { next_errand }
import ./rules/game { Game }
import ./rules/kitchen { Kitchen }
import ./rules/mind { Mind, trusting_percent }
import ./rules/plights {
  Hindrance, Trouble, able_to_go, by_heart_percent, hindrance_of, knows_by_heart, leader_percent,
}
import ./rules/procession { nights_to_grow_strong }

pub fn names_of(chicks: [ChickId]) -> Text {
  names = chicks.map(chick => chick_names[chick])
  match names.size {
    0 => "Nobody"
    1 => names[0]
    size if size == brood_size => "All six"
    else => "{names[..names.size - 1].join(", ")} and {names[names.size - 1]}"
  }
}

fn name_of(who: Who) -> Text {
  match who {
    :thing(kind) => "the {kind.label}"
    :chick(chick) => chick_names[chick]
  }
}

fn subject(chicks: [ChickId]) -> Text {
  "{names_of(chicks)} {if chicks.size == 1 { "is" } else { "are" }}"
}

pub fn hen_words(brood: Brood) -> Text {
  "The hen is {brood.hen.color.name} and {brood.hen.shape.name}, and she {brood.hen.motion.name}s."
}

pub fn first_mothers_words(brood: Brood) -> Text {
  var smitten = Map<Kind, List<ChickId>>()
  for chick, mother in brood.first_mothers() { smitten.get_or_insert(mother, []).push(chick) }
  smitten.map((mother, chicks) => "{names_of(chicks)} saw the {mother.label}.").join(" ")
}

// The wardrobe opens on the second morning, whatever work that day brings.
pub fn morning_story(game: Game) -> Text {
  story = game.dawn.plan().story
  if game.is_last_day() {
    doorstep_story(game.kitchen, story)
  } else if game.dawn.day == 2 {
    "{hen_words(game.dawn.brood)} Dress the props that they follow a little more like her. {story}"
  } else {
    story
  }
}

fn doorstep_story(kitchen: Kitchen, story: Str) -> Text {
  match able_to_go(kitchen).size {
    0 => "Their minds are made up for good, and none of them can go out. {hindrances(kitchen)}"
    able if able == brood_size => story
    else => "{story} Not all of them can go out. {hindrances(kitchen)}"
  }
}

pub fn spare_day_offer(game: Game) -> Text {
  "{subject(game.one_night_short())} one good night short."
}

table hindrance_words(hindrance: Hindrance) -> Str {
  :weak              => "too weak"
  :not_fond          => "not fond enough of the hen"
  :weak_and_not_fond => "too weak, and not fond enough of the hen"
}

// A sentence for each hindrance, which names the chicks that have it.
fn hindrances(kitchen: Kitchen) -> Text {
  var hindered = Map<Hindrance, List<ChickId>>()
  for chick in chick_ids {
    hindered.get_or_insert(hindrance_of(kitchen, chick) else continue, []).push(chick)
  }

  hindered.map((why, chicks) => "{subject(chicks)} {hindrance_words(why)}.").join(" ")
}

pub fn parent_words(mind: Mind) -> Text {
  picture = mind.picture
  color = picture.main_color()
    else return if mind.is_learning() { "No mother yet" } else { "No mother" }
  shape = picture.main_shape() else return "Mother is {color.name}…"
  motion = picture.main_motion() else return "Mother is {color.name}, {shape.name}…"
  "Mother is {color.name}, {shape.name}, and {motion.name}s"
}

pub fn strength_words(good_nights: Int) -> Text {
  if good_nights <= nights_to_grow_strong {
    "{good_nights} of {nights_to_grow_strong} good nights"
  } else {
    "{good_nights} good nights, {nights_to_grow_strong} needed"
  }
}

pub fn leader_words(kitchen: Kitchen, chick: ChickId) -> Text {
  if not kitchen.floor.chicks[chick].is_hatched() { return "Still in the egg" }
  mind = kitchen.minds[chick]
  if mind.is_learning() and not mind.is_attached() { return "Watching for what moves" }
  (some(leader), some(percent)) = (kitchen.lines.leaders[chick], leader_percent(kitchen, chick))
    else return "Has nobody to follow"
  verb = if percent >= trusting_percent { "Follows" } else { "Doubtfully trails" }
  "{verb} {name_of(leader)} ({percent}% match)"
}

pub data Chore { key label: Text, done: Int }

pub fn chores(game: Game) -> List<Chore> {
  if game.is_last_day() {
    return [Chore { label: "Ready to follow the hen", done: game.hens_chicks().size }]
  }

  kitchen = game.kitchen
  needs: List<Chore> = [
    Chore { label: "Fed", done: kitchen.floor.chicks.count(chick => chick.is_fed()) },
    Chore { label: "Warm", done: kitchen.floor.chicks.count(chick => chick.is_warm()) },
  ]
  if not game.can_learn() { return needs }

  lesson = if game.dawn.day == 1 {
    Chore { label: "Have found a mother", done: kitchen.minds.count(mind => mind.is_attached()) }
  } else {
    Chore {
      label: "Know their leader by heart",
      done: chick_ids.count(chick => knows_by_heart(kitchen, chick)),
    }
  }

  [lesson] + needs
}

pub fn advice(game: Game) -> Text {
  match next_errand(game) {
    :greet_hatchlings => "Keep the {game.dawn.brood.first_prop.label} moving beside the nest. A hatchling watches the nearest thing that moves."
    :fetch(trouble) | :left_out(trouble) => trouble_words(trouble)
    :grain => "Lead them to each spill of grain, and wait while they peck."
    :walk => "Walk them about a little longer. They only learn while their leader is moving."
    :rug => "Lead them onto the rug by the stove to warm up."
    :let_be(trouble) if game.can_learn() =>
      "{trouble_words(trouble)} A chick learns nothing from another chick."
    :let_be(trouble) => "{trouble_words(trouble)} {bedtime_words(game)}"
    :bed => bedtime_words(game)
    :none_can_go => "None of them can go out. {hindrances(game.kitchen)}"
    :lead_to_the_hen => "Lead them close to the hen. Then keep still, or slip out of their sight."
    :open_the_door(going) if going == brood_size => "All six are hers. Open the door!"
    :open_the_door(_) => "No other chick can go out with her. Open the door."
  }
}

fn trouble_words(trouble: Trouble) -> Text {
  whereabouts = match trouble.gone_after {
    some(who) => "has gone after {name_of(who)}"
    none => "is lost"
  }

  remedy = match trouble.remedy {
    :trusts_no_prop => "Nothing of yours looks enough like its mother today."
    :prefers(other) => "It prefers {chick_names[other]} to every prop."
    :wait_and_fetch(prop) => "Once that's out of sight, fetch it with the {prop.label}."
    :fetch(prop) => "Fetch it with the {prop.label}."
  }

  "{chick_names[trouble.chick]} {whereabouts}. {remedy}"
}

fn bedtime_words(game: Game) -> Text {
  if game.can_learn() { return "Full, warm and sure of their mother. Time for bed." }
  motherless = chick_ids.filter(chick => not game.kitchen.minds[chick].is_attached())
  if motherless.is_empty() { return "Full and warm. Time for bed." }
  "{names_of(motherless)} never found a mother, and can't be led. Time for bed."
}

// Why the player might not want to end the day yet.
pub fn early_night_warning(game: Game) -> Text {
  if game.can_learn() {
    "Some of the chicks are still hungry, cold or unsure of their leader."
  } else {
    "Some of the chicks are still hungry or cold."
  }
}

pub fn bedtime_report(game: Game) -> Text {
  kitchen = game.kitchen
  hungry = chick_ids.filter(chick => not kitchen.floor.chicks[chick].is_fed())
  cold = chick_ids.filter(chick => not kitchen.floor.chicks[chick].is_warm())
  if hungry.is_empty() and cold.is_empty() { return "All six fell asleep full and warm." }

  var report = ""
  if not hungry.is_empty() { report += "{names_of(hungry)} went to bed hungry. " }
  if not cold.is_empty() { report += "{names_of(cold)} went to bed cold. " }
  slowed = if game.days_of_learning_left() > 1 { "walks and learns" } else { "walks" }
  report + "That isn't a good night, and a weary chick {slowed} more slowly the next day."
}

// What the brood will make of a prop as it's dressed now.
pub fn fitting_report(game: Game, prop: Kind) -> Text {
  kitchen = game.kitchen
  look = kitchen.look_of(:thing(prop))
  trusting = chick_ids.filter(chick => kitchen.minds[chick].trusts(look))
  doubting = chick_ids.filter(chick => not trusting.has(chick))
  if trusting.is_empty() {
    lesson = if game.can_learn() { ", and learn nothing from it" } else { "" }
    "The {prop.label} looks too strange for all of them. They'll hang back{lesson}."
  } else if not doubting.is_empty() {
    "{names_of(trusting)} will trust the {prop.label} like this, but {names_of(doubting)} won't."
  } else if not game.can_learn()
      or kitchen.minds.any(mind => mind.percent(look) < by_heart_percent) {
    "All six will trust the {prop.label} like this."
  } else if look == kitchen.brood.hen {
    "No {prop.label} could look more like a hen."
  } else {
    "They know this look by heart. Change one thing, to make it more like the hen."
  }
}

// What the player should know before letting the night pass.
pub fn outlook(game: Game) -> Text {
  kitchen = game.kitchen
  unready = chick_ids.filter(chick => not kitchen.minds[chick].is_devoted_to(kitchen.brood.hen))
  if unready.is_empty() {
    return "Every one of them is dreaming of something very like a hen."
  }

  match game.days_of_learning_left() {
    0 => "Their learning is over. {names_of(unready)} won't go outdoors with the hen."
    1 =>
      "Their learning ends tonight, for good. {names_of(unready)} won't go outdoors with the hen."
    2 => "There's one more day to teach them what a hen is."
    days => "There are {days - 1} more days to teach them what a hen is."
  }
}

pub fn weakness_warning(game: Game) -> Text? {
  weak = game.past_growing_strong()
  if weak.is_empty() { return none }
  "{names_of(weak)} can no longer reach the {nights_to_grow_strong} good nights that it takes to go outdoors."
}

// Why each chick that's still indoors stayed there.
fn reasons_for_staying(kitchen: Kitchen, outdoors: [ChickId]) -> Text {
  left_behind = able_to_go(kitchen).filter(chick => not outdoors.has(chick))
  if left_behind.is_empty() { return hindrances(kitchen) }
  "{hindrances(kitchen)} {names_of(left_behind)} could have gone, but didn't keep up with the hen.".trim()
}

pub fn epilogue(kitchen: Kitchen, outdoors: [ChickId]) -> Text {
  indoors = chick_ids.filter(chick => not outdoors.has(chick))
  if indoors.is_empty() {
    "Out they go, all six in a line, as if they'd never had any other mother. {farewell(kitchen.brood)}"
  } else if outdoors.is_empty() {
    "The hen has the yard to herself. Indoors, six young chickens are settling down to a life among the crockery. {reasons_for_staying(kitchen, outdoors)}"
  } else {
    "{names_of(outdoors)} followed the hen into the sun. {names_of(indoors)} stayed behind, and will be kept as company for the crockery. {reasons_for_staying(kitchen, outdoors)}"
  }
}
