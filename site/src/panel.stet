// The panel beside the kitchen, which tells the story and says what to do.
import ./dialogs
import ./narration {
  advice, bedtime_report, chores, epilogue, morning_story, outlook, spare_day_offer,
  weakness_warning,
}
import ./portrait { Portrait }
import ./rules/cast { ChickId, brood_size, props }
import ./rules/days { last_day }
import ./rules/game { day_ms }
import ./rules/procession { nights_to_grow_strong }
import ./saves
import ./session
import ./wardrobe { Wardrobe }

live today = session.game.dawn

pub view Panel() {
  <section class="panel" aria-label="Today">
    <hgroup>
      <p>
        if @today.is_spare_day() { "A spare day" } else { "Day {@today.day} of {last_day}" }
      </p>
      <h2>{@today.plan().title}</h2>
    </hgroup>
    match session.game.phase {
      :morning => <Morning/>
      :evening => <Evening/>
      :daytime => <Daytime/>
      :leaving => <p class="story">"The door swings open. The hen clucks once, and sets off…"</p>
      :ended(outdoors) => <Ending outdoors={outdoors}/>
    }
  </section>
}

view Morning() {
  <p class="story">{morning_story(session.game)}</p>
  if session.game.is_wardrobe_open() {
    <PropPicker/>
    <Wardrobe/>
  } else {
    <Portrait/>
    <p class="advice">
      "You have five days to talk them round to a real hen, and each needs {nights_to_grow_strong} nights fed and warm. "
      <b>"Drag the {session.brood.first_prop.label} to begin."</b>
    </p>
  }
  <footer>
    if session.game.can_stay_in() {
      <p class="advice caution">{spare_day_offer(session.game)}</p>
      <button on.click={saves.stay_in()}>"Stay in one more day"</button>
    }
    <button class="primary" on.click={session.play(:wake)}>"Begin the day"</button>
  </footer>
}

view PropPicker() {
  <div class="segmented" role="group" aria-label="In your hand">
    for prop in props {
      <button aria-pressed={prop == session.in_hand} on.click={session.pick_up(prop)}>
        {prop.label}
      </button>
    }
  </div>
}

view Daytime() {
  live seconds_left = (day_ms - session.game.elapsed_ms).ceil_div(1000)
  live tasks = chores(session.game)
  live is_all_done = @tasks.all(chore => chore.done == brood_size)

  <div class="daylight">
    <progress aria-label="Daylight" max={day_ms / 1000} value={@seconds_left}></progress>
    <small>"{@seconds_left} s to dusk"</small>
  </div>
  <PropPicker/>
  <ul class="chores">
    for chore in @tasks {
      <Tally label={chore.label} done={chore.done} total={brood_size}/>
    }
  </ul>
  <Advice/>
  <footer>
    if session.game.is_last_day() {
      <button class.primary={@is_all_done} on.click={session.play(:open_door)}>
        "Open the door"
      </button>
    } else {
      <button
        class.primary={@is_all_done}
        disabled={not session.game.can_tuck_in()}
        on.click={dialogs.tuck_in(@is_all_done)}
      >
        "Tuck them in"
      </button>
    }
  </footer>
}

view Evening() {
  <p class="story">{bedtime_report(session.game)}</p>
  <Portrait/>
  <p class="advice">{outlook(session.game)}</p>
  if weakness_warning(session.game) is some(warning) { <p class="advice caution">{warning}</p> }
  <footer>
    <button on.click={saves.replay_day()}>"Try this day again"</button>
    <button class="primary" on.click={saves.sleep_until_morning()}>"On to morning"</button>
  </footer>
}

view Ending(outdoors: [ChickId]) {
  <p class="story" role="status">{epilogue(session.game.kitchen, outdoors)}</p>
  <Portrait/>
  <ul class="chores">
    <Tally label="Outdoors with the hen" done={outdoors.size} total={brood_size}/>
    <Tally
      label="Nights all fed and warm"
      done={session.game.dawn.snug_nights}
      total={session.game.dawn.nights()}
    />
  </ul>
  <footer>
    <button on.click={saves.replay_day()}>"Try this day again"</button>
    <button class="primary" on.click={dialogs.show_offer(true)}>"Hatch another brood"</button>
  </footer>
}

view Tally(label: Str, done: Int, total: Int) {
  <li class.done={done == total}><span>{label}</span><b>"{done} of {total}"</b></li>
}

// A chick may lose sight of its leader for just a moment, so each piece of advice is held for long
// enough to be read.
view Advice() {
  live latest = advice(session.game)
  var shown = @latest

  task keep_up {
    loop {
      await until @latest != @shown
      @shown = @latest
      await sleep(1.5s)
    }
  }

  <p class="advice" role="status">{@shown}</p>
}
