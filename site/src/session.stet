// The game that's being played on this page, and the clock that drives it.
import storage
import widgets/dialog
import ./rules/body { stride }
import ./rules/broods { Brood }
import ./rules/cast { ChickId, Kind }
import ./rules/dawn { Dawn }
import ./rules/game { Game, Move }
import ./rules/mind { longest_step_ms }
import ./rules/results { Headcount, Results }
import ./rules/thing { prop_speed }
import ./rules/vector { Vector }

// Each dawn is saved, so a reload goes back to the start of the day. Every tab moves on to a dawn
// that's saved, or one that was left behind would later save an earlier day, and reopen learning.
live saved = storage.slot("dawn", Dawn.first(:teapots_own), on.outside_change: catch_up())

// These are saved apart from the dawn, so that recording one restarts no tab's day.
live saved_results = storage.slot("results", Results())
pub live results = @saved_results.value

pub var game = resumed()

fn resumed() -> Game { Game(@saved.value) }

pub live brood = @game.dawn.brood

// The prop that the pointer, the arrow keys and the wardrobe act on.
pub var in_hand = @brood.first_prop
pub live worn = @game.kitchen.look_of(:thing(@in_hand))

// The chick whose thoughts and sight are being shown.
pub var watched: ChickId? = none

pub var is_paused = false
pub var shows_help = false
pub var shows_offer = false

live is_interrupted = @is_paused or @shows_help or @shows_offer or tuck_in.running
pub live is_playing = @game.is_running() and not @is_interrupted

var held_arrows = Set<Text>()
var is_hurrying = false

pub fn play(move: Move) {
  phase = @game.phase
  @game.play(move)
  if @game.phase == phase { return }

  // The panel's buttons work during a pause, and moving the story on ends it.
  @is_paused = false

  // A straggler changes the ending, so that's recorded again.
  if @game.phase is :ended(outdoors) { record(@brood, outdoors.size) }
}

fn record(raised: Brood, outdoors: Headcount) {
  @saved_results.change(all => all.record(raised, outdoors))
}

pub fn sleep_until_morning() {
  // Another tab may have saved a dawn that this one hasn't heard of, and then that one stands.
  @saved.read_again()
  if @game.phase != :evening { return }
  play(:sleep)
  @saved.set(@game.dawn)
}

pub fn stay_in() {
  // As at night, a dawn that another tab has saved stands, or a spare day could be taken twice.
  offered = copy @game.dawn
  @saved.read_again()
  if @game.dawn != offered or not @game.can_stay_in() { return }
  play(:stay_in)
  @saved.set(@game.dawn)
}

pub fn toggle_pause() { @is_paused = @game.is_running() and not @is_paused }

pub fn show_help(is_shown: Bool) { @shows_help = is_shown }

pub fn show_offer(is_shown: Bool) { @shows_offer = is_shown }

pub fn replay_day() {
  // Another tab may have replaced this game, and then it isn't begun again.
  @saved.read_again()
  begin_at(@game.dawn)
}

fn catch_up() {
  begin_at(@saved.value)
  if @game.dawn.day == 1 { greet_new_eggs() }
}

fn begin_at(take dawn: Dawn) {
  @game = Game(dawn)
  @is_paused = false
}

pub fn start_over(chosen: Brood) {
  // The new game has to differ from the latest that was saved, or other tabs would see no change.
  @saved.read_again()
  begin_at(@saved.value.new_eggs(chosen))
  @saved.set(@game.dawn)
  greet_new_eggs()
  @shows_offer = false
}

fn greet_new_eggs() {
  @in_hand = @brood.first_prop
  @watched = none
  tuck_in.stop()
}

pub action tuck_in(is_all_done: Bool) {
  skip if running

  detail = if @game.dawn.is_spare_day() {
    "Some of the chicks are still hungry or cold."
  } else {
    "Some of the chicks are still hungry, cold or unsure of their leader."
  }

  if is_all_done
      or await dialog.confirm("End the day already?", detail: detail, accept: "End the day") {
    play(:tuck_in)
  }
}

pub fn pick_up(prop: Kind) { @in_hand = prop }

pub fn toggle_watching(chick: ChickId) {
  @watched = if @watched == some(chick) { none } else { some(chick) }
}

// The first morning has no wardrobe to linger in, so steering a prop begins the day.
pub fn stir() {
  if @game.dawn.day == 1 { play(:wake) }
}

pub live can_steer = @game.is_running() or (@game.phase == :morning and @game.dawn.day == 1)

pub table direction_of(key: Str) -> Vector? {
  "ArrowLeft"  => Vector(-1.0, 0.0)
  "ArrowRight" => Vector(1.0, 0.0)
  "ArrowUp"    => Vector(0.0, -1.0)
  "ArrowDown"  => Vector(0.0, 1.0)
  else         => none
}

// Returns false if there's nothing to steer just now.
pub fn hold_arrow(key: Str) -> Bool {
  stir()
  @held_arrows.add(key)
  @game.is_running()
}

pub fn release_arrow(key: Str) { @held_arrows.swap_remove(key) }

pub fn hurry(is_on: Bool) { @is_hurrying = is_on }

// A key that's let go in another window is never reported.
task release_arrows_on_blur {
  loop {
    await Window.wait_for(["blur"])
    @held_arrows = Set<Text>()
  }
}

// A hidden tab gets no frames, and the day shouldn't slip by while nobody's looking.
const longest_frame_ms = 250

task keep_time {
  run while @is_playing

  var last_frame = (await Window.next_frame()).round()
  loop {
    now = (await Window.next_frame()).round()
    advance((now - last_frame).to_int_clamped(0, longest_frame_ms))
    last_frame = now
  }
}

fn advance(ms: Int) {
  for done in 0..ms by longest_step_ms {
    step = min(ms - done, longest_step_ms)
    steer_by_arrows(step)
    play(:pass(step))
  }
}

// The keys can't be eased off as a pointer can, so they go at a pace that a chick can match
// unless the player hurries.
const arrow_speed = 135.0

fn steer_by_arrows(ms: Int) {
  if @held_arrows.is_empty() { return }
  var heading = Vector(0.0, 0.0)
  for key in @held_arrows { heading += direction_of(key) else continue }
  here = @game.kitchen.thing(@in_hand)?.body.position else return
  speed = if @is_hurrying { prop_speed } else { arrow_speed }
  play(:send(@in_hand, here + heading.resized(stride(speed, ms))))
}
