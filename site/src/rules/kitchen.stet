// One day in the kitchen, a step at a time.
import ./attention { Figure, Scene, is_best_leader, learned_by_sight }
import ./body { Body }
import ./broods { Brood }
import ./cast { ChickId, Kind, PerChick, Who, brood_size, chick_ids, chick_look, props }
import ./chick { Chick, Spill, place_in_nest }
import ./dawn { Dawn }
import ./days { home_of }
import ./following { Following }
import ./impression { full_strength }
import ./looks { Look }
import ./mind { Mind, StepMs }
import ./procession { Doorstep, march, only_hers_went_out }
import ./room { Room }
import ./thing { Thing }
import ./vector { Vector }

const ms_between_hatchings = 4500
const awake_before_dawn_ms = 60_000

pub data Floor { room: Room, things: List<Thing>, chicks: PerChick<Chick>, spills: List<Spill> }

pub fn Floor.scene(self) -> Scene {
  claim identical(result.room, @room)

  // A chick looks out from where it stands, once it has hatched.
  claim every id, chick in @chicks {
    identical(result.eyes[id], if chick.awake_ms < 0 { none } else { some(chick.body.position) })
  }

  // The scene has every thing and every hatched chick, and nothing else.
  claim every thing in @things {
    any figure in result.figures { shows_thing(figure, thing) }
  }

  claim every id in 0..brood_size {
    @chicks[id].awake_ms < 0
      or any figure in result.figures { shows_chick(figure, id, @chicks[id]) }
  }

  claim every figure in result.figures {
    match figure.who {
      :thing(_) => any thing in @things { shows_thing(figure, thing) }
      :chick(id) => @chicks[id].awake_ms >= 0 and shows_chick(figure, id, @chicks[id])
    }
  }

  var figures = @things.map(thing => thing.figure())
  for id, chick in @chicks {
    if not chick.is_hatched() { continue }
    Body { position, .. } = chick.body
    figures.push(Figure {
      who: :chick(id),
      position,
      look: chick_look,
      is_moving: chick.body.is_moving(),
    })
  }

  eyes = @chicks.map(chick => if chick.is_hatched() { some(chick.body.position) } else { none })
  Scene { room: @room, figures, eyes }
}

spec fn shows_thing(figure: Figure, thing: Thing) -> Bool {
  figure.who == :thing(thing.kind) and figure.look == thing.look and shows_body(figure, thing.body)
}

spec fn shows_chick(figure: Figure, id: ChickId, chick: Chick) -> Bool {
  figure.who == :chick(id) and figure.look == chick_look and shows_body(figure, chick.body)
}

spec fn shows_body(figure: Figure, body: Body) -> Bool {
  identical(figure.position, body.position) and figure.is_moving == body.is_moving()
}

// Other files may move things about the floor, but only this one can touch the minds and the lines.
pub type Kitchen {
  pub floor: Floor,
  pub readonly doorstep: Doorstep,
  pub readonly brood: Brood,
  pub readonly minds: PerChick<Mind>,
  pub readonly lines: Following,
}

pub fn Kitchen.new(dawn: Dawn) -> Kitchen {
  claim is_as_at(result, dawn)
  claim all_follow_their_best(result)
  claim not result.floor.room.is_door_open
  claim every chick in result.floor.chicks { not chick.is_outdoors() }

  floor = floor_at(dawn)
  lines = floor.scene().choose_leaders(dawn.minds, Following())
  doorstep = Doorstep { hen: dawn.brood.hen, good_nights: dawn.good_nights }
  Kitchen { floor, doorstep, brood: dawn.brood, minds: dawn.minds, lines }
}

// The brood, the minds, the outfits, the good nights and the weary chicks are the dawn's.
pub spec fn is_as_at(kitchen: Kitchen, dawn: Dawn) -> Bool {
  kitchen.brood == dawn.brood
    and kitchen.doorstep.good_nights == dawn.good_nights
    and identical(kitchen.minds, dawn.minds)
    and (every kind: Kind {
      not kind.is_prop or kitchen.look_of(:thing(kind)) == dawn.look_of(kind)
    })
    and every id, chick in kitchen.floor.chicks { chick.is_weary == dawn.weary[id] }
}

fn floor_at(dawn: Dawn) -> Floor {
  plan = dawn.plan()
  at_home = props.map(kind => Thing {
    kind,
    look: dawn.look_of(kind),
    body: Body { position: home_of(kind) },
  })

  visitors = plan.visitors.map(visitor => visitor.arrive(dawn.brood))
  chicks = List.filled_by(brood_size, id => Chick {
    body: Body { position: place_in_nest(id) },
    awake_ms: if dawn.day == 1 and id >= dawn.brood.first_mothers().size {
      -id * ms_between_hatchings
    } else {
      awake_before_dawn_ms
    },
    is_weary: dawn.weary[id],
  })

  Floor {
    room: Room { furniture: plan.furniture },
    things: at_home + visitors,
    chicks,
    spills: plan.spills.map(place => Spill { place }),
  }
}

pub fn Kitchen.step(edit self, ms: StepMs) {
  // A chick learns only from things in its line of sight.
  claim every chick in 0..brood_size {
    learned_by_sight(
      @floor.scene(),
      chick,
      (old @lines).leaders[chick],
      (old @minds)[chick],
      @minds[chick],
    )
  }

  // A chick that's ready for a lesson gets it, at half the pace if not more.
  claim every chick, was in old @minds {
    if @floor.scene().teacher(chick, was, (old @lines).leaders[chick]) is some(figure)
        and was.is_learning()
        and was.is_attached()
        and was.trusts(figure.look) {
      @minds[chick].likeness(figure.look)
        >= min(was.likeness(figure.look) + ms / 2, 3 * full_strength)
    }
  }

  claim all_follow_their_best(self)

  claim never_reopened(old @minds, @minds)

  claim only_hers_went_out(
    old @floor.chicks,
    @floor.chicks,
    @floor.room,
    old @minds,
    old @lines,
    @doorstep,
  )

  @floor.step(@minds, @lines, @doorstep, ms)
  scene = @floor.scene()
  @minds = List.filled_by(brood_size, chick => @after_lesson(chick, scene, ms))
  @lines = scene.choose_leaders(@minds, @lines)
}

// Each chick follows the visible thing that's closest to its remembered parent.
pub spec fn all_follow_their_best(kitchen: Kitchen) -> Bool {
  every chick in 0..brood_size {
    is_best_leader(
      kitchen.floor.scene(),
      chick,
      kitchen.minds[chick],
      kitchen.lines,
      kitchen.lines.leaders[chick],
    )
  }
}

// No chick has more days of learning left than it had, and a mind that had closed is unchanged.
pub spec fn never_reopened(before: PerChick<Mind>, after: PerChick<Mind>) -> Bool {
  every chick in 0..brood_size {
    after[chick].days_left <= before[chick].days_left
      and (before[chick].days_left > 0 or identical(after[chick], before[chick]))
  }
}

fn Floor.step(edit self, minds: PerChick<Mind>, lines: Following, doorstep: Doorstep, ms: StepMs) {
  for edit thing in @things { thing.step(@room, ms) }
  @things.retain(thing => thing.presence() > 0.0)
  march(edit @chicks, @scene(), minds, lines, doorstep, ms)
  for edit chick in @chicks {
    chick.awake_ms += ms
    chick.eat(edit @spills, ms)
    chick.feel_the_air(ms)
  }
}

// A weary chick takes in half as much. An odd millisecond is carried over to the next step.
fn Kitchen.after_lesson(self, chick: ChickId, scene: Scene, ms: StepMs) -> Mind {
  var mind = @minds[chick]
  Chick { is_weary, awake_ms, .. } = @floor.chicks[chick]
  carried_ms = (awake_ms - ms).floor_mod(2)
  attention_ms = if is_weary { (carried_ms + ms) / 2 } else { ms }
  scene.teach(chick, edit mind, @lines.leaders[chick], attention_ms)
  mind
}

pub fn Kitchen.chicks_outdoors(self) -> List<ChickId> {
  chick_ids.filter(chick => @floor.chicks[chick].is_outdoors())
}

pub fn Kitchen.thing(self, kind: Kind) -> edit Thing? {
  index = try @floor.things.find_where(thing => thing.kind == kind)
  @floor.things[index]
}

pub fn Kitchen.send(edit self, prop: Kind, place: Vector) {
  // A pointer on a canvas with no width is at NaN, which would spread from the prop to the chicks.
  if place.x.is_nan() or place.y.is_nan() { return }
  goal = @floor.room.nearest_free(place)
  if prop.is_prop and edit @thing(prop) is some(thing) { thing.send_to(goal) }
}

pub fn Kitchen.look_of(self, who: Who) -> Look {
  match who {
    :thing(kind) => @thing(kind)?.look else @brood.look_of(kind)
    :chick(_) => chick_look
  }
}

// The chicks then choose as if they'd just woken, so trying on an outfit leaves no trace.
pub fn Kitchen.dress(edit self, prop: Kind, look: Look) {
  claim all_follow_their_best(self)
  claim identical(@minds, old @minds)

  if edit @thing(prop) is some(thing) { thing.look = look }
  @lines = @floor.scene().choose_leaders(@minds, Following())
}
