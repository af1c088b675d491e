// A card for each chick, which says what it remembers, whom it follows and what it needs.
import icons { Icon }
import ./art/daydream { face, parent_paint, silhouette }
import ./art/dyes { tuft_colors }
import ./narration { leader_words, parent_words, strength_words }
import ./rules/cast { ChickId, chick_ids, chick_names }
import ./rules/chick { Chick }
import ./rules/mind { devoted_percent }
import ./session

pub view Cards() {
  <ul class="brood" aria-label="The brood">
    for id in chick_ids { <li><ChickCard id={id}/></li> }
  </ul>
}

view ChickCard(id: ChickId) {
  live chick = session.game.kitchen.floor.chicks[id]
  live memory = session.game.kitchen.minds[id]
  live hen_percent = @memory.percent(session.brood.hen)
  live doorstep = session.game.kitchen.doorstep
  live needs = if @chick.is_hatched() and not session.game.is_last_day() {
    needs_of(@chick)
  } else {
    []
  }

  <button
    class="chick plain"
    aria-pressed={session.watched == some(id)}
    data-tip={
      if @needs.is_empty() { none } else { some(@needs.map(need => need.words).join(", ")) }
    }
    on.click={session.toggle_watching(id)}
  >
    <span class="name">
      <i style.background-color={tuft_colors[id]}></i>
      <b>{chick_names[id]}</b>
      for need in @needs {
        <span
          class="need"
          class.met={need.is_met}
          role="img"
          aria-label={need.words}
          data-tip={need.words}
        >
          <Icon name={need.icon}/>
        </span>
      }
    </span>
    <span class="parent">
      <svg viewBox="-32 -52 64 64" aria-hidden="true">
        <path d={silhouette(@memory.picture.main_shape())} fill={parent_paint(@memory.picture)}/>
        <path d={face(@memory.picture.main_shape())} fill="none"/>
      </svg>
      <span>{parent_words(@memory)}</span>
    </span>
    <span class="leader">{leader_words(session.game.kitchen, id)}</span>
    <span class="strength" class.strong={@doorstep.is_strong_enough(id)}>
      {strength_words(@doorstep.good_nights[id])}
    </span>
    <span class="likeness" class.devoted={@hen_percent >= devoted_percent}>
      <span>"{@hen_percent}% hen"</span>
      <span class="bar">
        <span style.width="{@hen_percent}%"></span><i style.left="{devoted_percent}%"></i>
      </span>
    </span>
  </button>
}

data Need { key words: Text, icon: icons.Drawing, is_met: Bool }

fn needs_of(chick: Chick) -> List<Need> {
  var needs = List<Need>()
  (is_fed, is_warm) = (chick.is_fed(), chick.is_warm())
  if chick.is_weary {
    needs.push(Need { words: "Weary", icon: icons.snail, is_met: true })
  }

  needs.push(Need {
    words: if is_fed { "Fed" } else { "Hungry" },
    icon: icons.wheat,
    is_met: is_fed,
  })

  needs.push(Need {
    words: if is_warm { "Warm" } else { "Cold" },
    icon: icons.flame,
    is_met: is_warm,
  })

  needs
}
