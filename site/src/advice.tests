// The advice, as it's read by a player who does what it says.
import ./narration { advice, chores, fitting_report }
import ./rules/cast { ChickId, chick_ids, chick_look, chick_names, plain, props }
import ./rules/dawn { Dawn, all_attached_to, dawn_of, spare_if_sixth }
import ./rules/days { DayNumber }
import ./rules/farmer { pass_time, percent, place_of, walk_round }
import ./rules/game { Game, feed_and_warm }
import ./rules/looks { Color, Look, Motion, Shape }
import ./rules/mind { Mind }
import ./rules/nursemaid { look_after, make_changes, strays_changes }
import ./rules/plights { leader_percent }
import ./rules/vector { Vector }

const walk = "Walk them about a little longer. They only learn while their leader is moving."
pub const grain = "Lead them to each spill of grain, and wait while they peck."
pub const rug = "Lead them onto the rug by the stove to warm up."
const bed = "Full, warm and sure of their mother. Time for bed."

const bean: ChickId = 1
const dot: ChickId = 2
const fig: ChickId = 3

test "a chick knows its leader by heart only at a 100% match" {
  (match_percent, by_heart, words) = each((95, 5, walk), (99, 5, walk), (100, 6, bed))
  brown = Look(:brown, :round, :glide)
  var minds = all_attached_to(brown)
  minds[dot] = Mind.attached_to(plain(:teapot))
  while minds[dot].percent(brown) < match_percent { minds[dot].watch(brown, 50) }
  var game = Game(dawn_of(3, minds: minds, teapot: brown))
  expect fitting_report(game, :teapot).starts_with("They know this look by heart")
    == (by_heart == 6)

  game.play(:wake)
  feed_and_warm(edit game)
  expect leader_percent(game.kitchen, dot) == some(match_percent)
  expect chores(game).map(chore => chore.done) == [by_heart, 6, 6] and advice(game) == words
}

// Plays a day, with walks for just as long as the panel asks for them, up to its "Time for bed".
fn do_as_told(edit game: Game) {
  make_changes(edit game, strays_changes)
  look_after(edit game, now => advice(now) == rug or advice(now) == bed)
  expect advice(game) == bed
}

fn strays_on_day_3() -> Game {
  var game = Game(Dawn.first(:strays))
  for _ in 1..3 {
    do_as_told(edit game)
    game.play(:sleep)
  }

  game
}

test "the strays all come round to the hen if each day ends as soon as the panel says" {
  set_time_limit(120s)
  var game = strays_on_day_3()
  do_as_told(edit game)
  expect leader_percent(game.kitchen, dot) == some(100)
  game.play(:sleep)

  make_changes(edit game, strays_changes)
  expect percent(game, dot, :teapot) == 66
  do_as_told(edit game)
  expect game.kitchen.minds[dot] != game.dawn.minds[dot]
  game.play(:sleep)

  do_as_told(edit game)
  expect game.dawn.day == 5 and chick_ids.all(chick => percent(game, chick, :hen) == 100)
}

test "a chick that prefers another to every prop is named, once the rest are seen to" {
  set_time_limit(120s)
  var game = strays_on_day_3()
  make_changes(edit game, strays_changes)
  look_after(edit game, now => percent(now, dot, :teapot) >= 95)
  expect leader_percent(game.kitchen, dot) == some(95)
  game.play(:sleep)

  make_changes(edit game, strays_changes)
  game.play(:wake)
  pass_time(edit game, 50s)
  walk_round(edit game, :loaf, place_of(game, :loaf), 15s)
  expect chick_ids.map(chick => leader_percent(game.kitchen, chick) else 0)
    == [100, 100, 66, 100, 100, 100]
  expect props.map(prop => percent(game, dot, prop)) == [62, 62, 62, 0]
  expect game.kitchen.lines.leaders[dot] == some(:chick(fig))
  expect game.kitchen.lines.head(dot) == some(:loaf)

  feed_and_warm(edit game, cold: [bean])
  expect advice(game) == rug
  feed_and_warm(edit game)
  expect advice(game)
    == "Dot has gone after Fig. It prefers Fig to every prop. A chick learns nothing from another chick."
}

// Dot knows a white, round, hopping mother, and the rest follow the loaf.
fn dot_among_the_loafs(day: DayNumber, teapot: Look) -> Game {
  var minds = all_attached_to(plain(:loaf))
  minds[dot] = Mind.attached_to(Look(:white, :round, :hop))
  var game = Game(dawn_of(day, minds: minds, teapot: teapot, spare_day: spare_if_sixth(day)))
  game.play(:wake)
  feed_and_warm(edit game)
  game
}

test "a chick that's behind another is taken to the rug with it, and named even on the spare day" {
  (day, ending) =
    each((3, "A chick learns nothing from another chick."), (6, "Full and warm. Time for bed."))
  var game = dot_among_the_loafs(day, plain(:teapot))
  expect advice(game)
    == "Dot has gone after Fig. Nothing of yours looks enough like its mother today. {ending}"
  feed_and_warm(edit game, cold: [dot])
  expect advice(game) == rug
}

test "a chick that would turn to a prop outside its line is fetched with that, and not walked" {
  game = dot_among_the_loafs(3, Look(:white, :feathered, :hop))
  expect game.kitchen.lines.head(dot) == some(:loaf)
  expect advice(game) == "Dot has gone after Fig. Fetch it with the teapot."
}

test "a chick that likes the head of its line as much as it does another chick gets its walk" {
  teapot = Look(:white, :feathered, :hop)
  var minds = all_attached_to(teapot)
  minds[dot] = Mind.attached_to(Look(:white, :round, :hop))
  var game = Game(dawn_of(3, minds: minds, teapot: teapot))
  game.play(:wake)
  feed_and_warm(edit game)
  expect game.kitchen.lines.leaders[dot] is some(:chick(_)) and advice(game) == walk
  walk_round(edit game, :teapot, place_of(game, :teapot), 11s)
  expect percent(game, dot, :teapot) == 100
}

// These looks are close to a chick's own and to each other, so there are many ties and near ties.
const close_looks: List<Look> = [Color.yellow, Color.white, Color.brown].flat_map(color => {
  [Shape.round, Shape.feathered].flat_map(
    shape => [Motion.hop, Motion.glide].map(motion => Look(color, shape, motion))
  )
})

type CloseLook = Int where 0 <= it < 12

// A chick with a mother of its own, which has then studied another look for a number of steps.
data Oddity { chick: ChickId, mother: CloseLook, lesson: CloseLook, steps: u8 }
type Oddities = List<Oddity> where it.size <= 4

// The other chicks know the teapot or the loaf by heart. The teapot then hurries off for a while.
data Setup { teapot: CloseLook, is_the_loafs: Bool, steps_away: Int where 0 <= it <= 50 }

fn drawn_game(day: DayNumber, setup: Setup, oddities: [Oddity]) -> Game {
  teapot = close_looks[setup.teapot]
  var minds = all_attached_to(if setup.is_the_loafs { plain(:loaf) } else { teapot })
  for odd in oddities {
    minds[odd.chick] = Mind.attached_to(close_looks[odd.mother])
    for _ in 0..odd.steps { minds[odd.chick].watch(close_looks[odd.lesson], 50) }
  }

  var game = Game(dawn_of(day, minds: minds, teapot: teapot, spare_day: spare_if_sixth(day)))
  game.play(:wake)
  game.play(:send(:teapot, Vector(560.0, 250.0)))
  pass_time(edit game, 50ms * setup.steps_away)
  feed_and_warm(edit game)
  game
}

test "whenever the advice asks for a walk, walking a prop that leads a line teaches somebody" (
  day: DayNumber,
  setup: Setup,
  oddities: Oddities,
) {
  game = drawn_game(day, setup, oddities)
  if advice(game) != walk { return }
  heads = props.filter(prop => chick_ids.any(chick => game.kitchen.lines.head(chick) == some(prop)))
  expect heads.any(prop => {
    var walked = copy game
    walk_round(edit walked, prop, place_of(game, prop), 2s)
    walked.kitchen.minds != game.kitchen.minds
  })
}

test "a chick that prefers another to every prop is named, and keeps nobody from the grain or the rug" (
  day: DayNumber,
  setup: Setup,
  odd: Oddity,
) {
  var game = drawn_game(day, Setup { ..setup, steps_away: 0 }, [odd])
  some(:chick(other)) = game.kitchen.lines.leaders[odd.chick] else return
  mind = copy game.kitchen.minds[odd.chick]
  looks = props.map(prop => game.kitchen.look_of(:thing(prop)))
  if looks.any(look => mind.likeness(look) >= mind.likeness(chick_look)) { return }

  expect advice(game).starts_with("{chick_names[odd.chick]} has gone after {chick_names[other]}.")
  for needy in chick_ids.filter(chick => chick != odd.chick) {
    feed_and_warm(edit game, hungry: [needy])
    expect advice(game) == grain
    feed_and_warm(edit game, cold: [needy])
    expect advice(game) == rug
  }
}
