// A card for each chick, which says what it remembers, whom it follows and what it needs.
import icons { Icon }
import ./art/daydream { face, parent_paint, silhouette }
import ./art/dyes { tuft_colors }
import ./narration { leader_words, parent_words }
import ./rules/cast { ChickId, Kind, chick_ids, chick_names }
import ./rules/mind { devoted_percent }
import ./session

pub view Brood() {
  <ul class="brood" aria-label="The brood">
    for id in chick_ids { <li><ChickCard id={id}/></li> }
  </ul>
}

view ChickCard(id: ChickId) {
  live chick = session.game.kitchen.floor.chicks[id]
  live memory = session.game.kitchen.minds[id]
  live hen_percent = @memory.percent(Kind.hen.own_look)

  <button
    class="chick plain"
    aria-pressed={session.watched == some(id)}
    on.click={session.toggle_watching(id)}
  >
    <span class="name">
      <i style.background-color={tuft_colors[id]}></i>
      <b>{chick_names[id]}</b>
      if @chick.is_hatched() and not session.game.is_last_day() {
        if @chick.is_weary { <Need icon={icons.snail} words="Weary" is_met={true}/> }
        <Need
          icon={icons.wheat}
          words={if @chick.is_fed() { "Fed" } else { "Hungry" }}
          is_met={@chick.is_fed()}
        />
        <Need
          icon={icons.flame}
          words={if @chick.is_warm() { "Warm" } else { "Cold" }}
          is_met={@chick.is_warm()}
        />
      }
    </span>
    <span class="parent">
      <svg viewBox="-32 -52 64 64" aria-hidden="true">
        <path d={silhouette(@memory.picture.main_shape())} fill={parent_paint(@memory.picture)}/>
        <path d={face(@memory.picture.main_shape())} fill="none"/>
      </svg>
      <span>{parent_words(@memory.picture)}</span>
    </span>
    <span class="leader">{leader_words(session.game.kitchen, id)}</span>
    <span class="likeness" class.devoted={@hen_percent >= devoted_percent}>
      <span>"{@hen_percent}% hen"</span>
      <span class="bar">
        <span style.width="{@hen_percent}%"></span><i style.left="{devoted_percent}%"></i>
      </span>
    </span>
  </button>
}

view Need(icon: icons.Drawing, words: Str, is_met: Bool) {
  <span class="need" class.met={is_met} role="img" aria-label={words} data-tip={words}>
    <Icon name={icon}/>
  </span>
}
