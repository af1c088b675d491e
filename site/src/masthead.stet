// The top of the page: the title, how long the chicks can still learn, and the game's own buttons.
import icons { Icon }
import ./dialogs
import ./rules/mind { learning_days }
import ./session
import ./sound

pub view Masthead() {
  <header>
    <h1>"Whatever They Saw First"</h1>
    <p class="raising">{session.brood.title}</p>
    <LearningPeriod/>
    <div class="tools">
      <Tool
        icon={if sound.is_on { icons.volume_2 } else { icons.volume_x }}
        label={if sound.is_on { "Turn the sound off" } else { "Turn the sound on" }}
        on.click={sound.toggle()}
      />
      <Tool
        icon={icons.pause}
        label="Pause"
        disabled={not session.game.is_running()}
        on.click={session.toggle_pause()}
      />
      <Tool
        icon={icons.circle_question_mark}
        label="How to play"
        on.click={dialogs.show_help(true)}
      />
      <Tool icon={icons.rotate_ccw} label="Start over" on.click={dialogs.show_offer(true)}/>
    </div>
  </header>
}

view LearningPeriod() {
  live days_left = session.game.days_of_learning_left()

  <p class="learning">
    for day in 0..learning_days { <i class.spent={day < learning_days - @days_left}></i> }
    <span>
      match @days_left {
        0 => "Their learning is over"
        1 => "The last day of learning"
        else => "{@days_left} days of learning left"
      }
    </span>
  </p>
}

view Tool(icon: icons.Drawing, label: Str, ...button) {
  <button class="ghost icon" aria-label={label} data-tip={label} ...>
    <Icon name={icon}/>
  </button>
}
