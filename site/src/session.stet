// The game that's being played on this page, and what the player has picked out in it.
import ./bests
import ./rules/cast { ChickId, Kind }
import ./rules/dawn { Dawn }
import ./rules/game { Game, Move }
import ./saves

pub var game = resumed()

fn resumed() -> Game { Game(saves.latest_dawn) }

pub live brood = @game.dawn.brood

// The prop that the pointer, the arrow keys and the wardrobe act on.
pub var in_hand = @brood.first_prop
pub live worn = @game.kitchen.look_of(:thing(@in_hand))

// The chick whose thoughts and sight are being shown.
pub var watched: ChickId? = none

pub var is_paused = false

pub fn play(move: Move) {
  phase = @game.phase
  @game.play(move)
  if @game.phase == phase { return }

  // The panel's buttons work during a pause, and moving the story on ends it.
  @is_paused = false

  // A straggler changes the ending, so that's recorded again.
  if @game.phase is :ended(outdoors) { bests.record(@brood, outdoors.size) }
}

// Replaces the game. That could reopen learning, so a claim in app.stet says who may call this.
pub fn begin_at(take dawn: Dawn) {
  @game = Game(dawn)
  @is_paused = false
}

pub fn toggle_pause() { @is_paused = @game.is_running() and not @is_paused }

pub fn pick_up(prop: Kind) { @in_hand = prop }

pub fn toggle_watching(chick: ChickId) {
  @watched = if @watched == some(chick) { none } else { some(chick) }
}

pub fn stop_watching() { @watched = none }

// The first morning has no wardrobe to linger in, so steering a prop begins the day.
pub fn stir() {
  if @game.dawn.day == 1 { play(:wake) }
}

pub live can_steer = @game.is_running() or (@game.phase == :morning and @game.dawn.day == 1)
