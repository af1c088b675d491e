// The story from the first morning to the open door, and what the player may do at each point.
import ./attention { learned_by_sight }
import ./cast { ChickId, Kind, brood_size, chick_ids, props }
import ./dawn { Dawn, Outfit }
import ./days { last_day, parade, way_out }
import ./kitchen { Kitchen, all_follow_their_best, is_as_at, never_reopened }
import ./looks { Look }
import ./mind { DaysLeft, StepMs }
import ./procession { loves_the_hen, nights_to_grow_strong, only_hers_went_out, would_go_outdoors }
import ./vector { Vector }

pub const day_ms = 120_000
pub const changes_each_morning = 2

// A night follows each day but the last, and one follows the spare day.
const most_nights = last_day

// The ending holds the chicks that followed the hen outdoors.
pub type Phase = morning | daytime | evening | leaving | ended(List<ChickId>)

pub type Move =
  | dress(Kind, Look)
  | stay_in
  | wake
  | send(Kind, Vector)
  | pass(StepMs)
  | tuck_in
  | sleep
  | open_door

pub type Game {
  // How things stood when this day began.
  pub readonly dawn: Dawn,
  pub readonly kitchen: Kitchen,
  pub readonly phase: Phase = :morning,
  pub readonly elapsed_ms: Int = 0,
}
  // The hen that the chicks see, and are judged by, is this brood's.
  claim @kitchen.brood == @dawn.brood and @kitchen.doorstep.hen == @dawn.brood.hen
  claim every thing in @kitchen.floor.things { thing.kind != :hen or thing.look == @dawn.brood.hen }
  // No good night is counted during a day.
  claim @kitchen.doorstep.good_nights == @dawn.good_nights
  // Wherever a game started from, the day's number says how much learning is left.
  claim every chick in 0..brood_size { @kitchen.minds[chick].days_left == 6 - @dawn.day }
  // Going back to dawn wouldn't add any.
  claim never_reopened(@kitchen.minds, @dawn.minds)
  // Nor does the spare day.
  claim if @dawn.spare_day != :unused { @kitchen.minds.all(mind => not mind.is_learning()) }
  // The last day has an open door in place of an evening.
  claim if @phase == :evening { @dawn.day < last_day or @dawn.spare_day == :today }
  claim @kitchen.floor.room.is_door_open == (@phase is :leaving | :ended(_))
  claim if @kitchen.floor.room.is_door_open { @dawn.day == last_day and @dawn.spare_day != :today }
  // No chick that doubts the hen, or has had fewer than three good nights, is ever in the yard.
  claim every id, chick in @kitchen.floor.chicks {
    if chick.is_outdoors() {
      @kitchen.floor.room.is_door_open
        and loves_the_hen(@kitchen.minds[id], @dawn.brood.hen)
        and @dawn.good_nights[id] >= 3
    }
  }
  // For as long as the ending shows, it counts each chick that's outdoors once, and no other.
  claim if @phase is :ended(counted) {
    every id in 0..brood_size {
      counted.count_of(id) == if @kitchen.floor.chicks[id].is_outdoors() { 1 } else { 0 }
    }
  }

pub fn Game.new(take dawn: Dawn) -> Game {
  claim identical(result.dawn, old dawn) and is_as_at(result.kitchen, old dawn)
  claim result.phase == :morning and all_follow_their_best(result.kitchen)

  Game { kitchen: Kitchen(dawn), dawn }
}

// Trying a day again and reloading both start a game from the dawn of the one being played.
pub proof fn going_back_never_reopens(game: Game) {
  claim if Game(game.dawn) returns again { never_reopened(game.kitchen.minds, again.kitchen.minds) }
}

// This is the only way to change a game. A move that doesn't fit the moment does nothing.
pub fn Game.play(edit self, move: Move) {
  spec was = old @kitchen
  spec is_a_step = move is :pass(_) and old @is_running()

  // The early learning period never reopens.
  claim never_reopened(was.minds, @kitchen.minds)

  // Nothing is learned or forgotten except in a step, where it takes a line of sight.
  claim every chick in 0..brood_size {
    if is_a_step {
      learned_by_sight(
        @kitchen.floor.scene(),
        chick,
        was.lines.leaders[chick],
        was.minds[chick],
        @kitchen.minds[chick],
      )
    } else {
      identical(@kitchen.minds[chick].picture, was.minds[chick].picture)
    }
  }

  // If the door swings open at the end of a step, the chicks look through it in the next.
  claim if is_a_step and not (old @phase == :daytime and @phase == :leaving) {
    all_follow_their_best(@kitchen)
  }

  claim if move is :dress(_, _) { identical(@kitchen, was) or all_follow_their_best(@kitchen) }

  // A chick goes outdoors only behind the hen, at 75% or more, and after three good nights.
  claim only_hers_went_out(
    was.floor.chicks, @kitchen.floor.chicks, was.floor.room, was.minds, was.lines, was.doorstep,
  )

  // A game has at most one spare day. Once it's taken it's never unused again, and once it's over
  // there's no other dawn.
  claim if old @dawn.spare_day != :unused { @dawn.spare_day != :unused }
  claim if old @dawn.spare_day == :used { identical(@dawn, old @dawn) }

  // No move passes a game off as another.
  claim @dawn.game_number == old @dawn.game_number

  // No night counts twice, and none is taken back.
  claim 0 <= @dawn.nights() - old @dawn.nights() <= (if old @phase == :evening { 1 } else { 0 })
  claim every chick in 0..brood_size {
    0
      <= @dawn.good_nights[chick] - old @dawn.good_nights[chick]
      <= @dawn.nights() - old @dawn.nights()
  }

  claim if move == :sleep and old @phase == :evening {
    is_the_morning_after(old self, self)
  } else if move == :stay_in and old @can_stay_in() {
    is_the_spare_morning(old @dawn, self)
  } else {
    identical(@dawn, old @dawn)
  }

  match move {
    :dress(prop, look) => if @can_dress(prop, look) { @kitchen.dress(prop, look) }
    :stay_in => if @can_stay_in() { self = @spare_morning() }
    :wake => if @phase == :morning { @phase = :daytime }
    :send(prop, place) => if @is_running() { @kitchen.send(prop, place) }
    :pass(ms) => if @is_running() { @pass(ms) }
    :tuck_in => if @can_tuck_in() { @phase = :evening }
    :sleep => if @phase == :evening { self = @next_morning() }
    :open_door => if @phase == :daytime and @is_last_day() { @open_door() }
  }
}

// Every prop has kept its outfit. The weary chicks are those that went to bed hungry or cold, and
// each of the others has one more good night.
spec fn is_the_morning_after(evening: Game, morning: Game) -> Bool {
  (if evening.dawn.spare_day == :today {
    morning.dawn.day == 6 and morning.dawn.spare_day == :used
  } else {
    morning.dawn.day == evening.dawn.day + 1 and morning.dawn.spare_day == :unused
  })
    and morning.dawn.brood == evening.dawn.brood
    and (every kind: Kind {
      if kind.is_prop {
        morning.kitchen.look_of(:thing(kind)) == evening.kitchen.look_of(:thing(kind))
      }
    })
    and every id, chick in evening.kitchen.floor.chicks {
      morning.kitchen.floor.chicks[id].is_weary == (not chick.is_fed() or not chick.is_warm())
        and morning.dawn.good_nights[id]
          == evening.dawn.good_nights[id] + (if chick.is_fed() and chick.is_warm() { 1 } else { 0 })
    }
}

// No night has passed since the dawn of day 6, and the props and the chicks are as they were then.
spec fn is_the_spare_morning(dawn: Dawn, morning: Game) -> Bool {
  morning.phase == :morning
    and morning.dawn.spare_day == :today
    and morning.dawn.snug_nights == dawn.snug_nights
    and is_as_at(morning.kitchen, dawn)
}

pub fn Game.is_last_day(self) -> Bool { @dawn.is_last_day() }

// This counts today. The chicks all hatch on one day, so Pip speaks for the rest.
pub fn Game.days_of_learning_left(self) -> DaysLeft {
  claim @kitchen.minds.all(mind => mind.days_left == result)

  @kitchen.minds[0].days_left
}

pub fn Game.can_learn(self) -> Bool {
  claim @kitchen.minds.all(mind => mind.is_learning() == result)
  claim result == (@dawn.day <= 5 and not @dawn.is_spare_day())

  @days_of_learning_left() > 0
}

pub fn Game.one_night_short(self) -> List<ChickId> {
  chick_ids.filter(chick => @dawn.good_nights[chick] == nights_to_grow_strong - 1)
}

pub fn Game.can_stay_in(self) -> Bool {
  claim result
    == (@phase == :morning
      and @dawn.day == 6
      and @dawn.spare_day == :unused
      and any chick in 0..brood_size { @dawn.good_nights[chick] == 2 })

  @phase == :morning
    and @is_last_day()
    and @dawn.spare_day == :unused
    and not @one_night_short().is_empty()
}

pub fn Game.is_running(self) -> Bool { @phase is not :morning | :evening }

pub fn Game.is_wardrobe_open(self) -> Bool { @phase == :morning and @dawn.day > 1 }

// Changes are counted from how the props looked at dawn, so putting one back is free.
pub fn Game.changes_made(self) -> Int {
  @kitchen.floor.things.sum(thing => thing.look.differences(@dawn.look_of(thing.kind)))
}

pub fn Game.can_dress(self, prop: Kind, look: Look) -> Bool {
  at_dawn = @dawn.look_of(prop)
  more = look.differences(at_dawn) - @kitchen.look_of(:thing(prop)).differences(at_dawn)
  @is_wardrobe_open() and prop.is_prop and @changes_made() + more <= changes_each_morning
}

pub fn Game.can_tuck_in(self) -> Bool {
  @phase == :daytime
    and not @is_last_day()
    and @kitchen.floor.chicks.all(chick => chick.is_hatched())
}

// The chicks that would go out after the hen right now.
pub fn Game.hens_chicks(self) -> List<ChickId> {
  chick_ids.filter(
    chick => would_go_outdoors(chick, @kitchen.minds[chick], @kitchen.lines, @kitchen.doorstep)
  )
}

// At bedtime, the chicks that can't reach three good nights, even if all those to come are good.
// The spare night is one of those until it's taken, since a chick that needs it gets the offer.
pub fn Game.past_growing_strong(self) -> List<ChickId> {
  nights_to_come = most_nights - @dawn.nights() - 1
  chick_ids.filter(chick => {
    tonight = if @kitchen.floor.chicks[chick].is_content() { 1 } else { 0 }
    @dawn.good_nights[chick] + tonight + nights_to_come < nights_to_grow_strong
  })
}

fn Game.pass(edit self, ms: StepMs) {
  claim (old @phase == :daytime and @phase == :leaving) or all_follow_their_best(@kitchen)
  claim never_reopened(old @kitchen.minds, @kitchen.minds)

  @kitchen.step(ms)
  @elapsed_ms += ms
  if @phase == :daytime and @elapsed_ms >= day_ms {
    if @is_last_day() { @open_door() } else { @phase = :evening }
  } else if @phase is :ended(_) or (@phase == :leaving and has_hen_left(@kitchen)) {
    // The chicks go on walking after the ending, so they're counted again at each step.
    @phase = :ended(@kitchen.chicks_outdoors())
  }
}

fn has_hen_left(kitchen: Kitchen) -> Bool {
  kitchen.thing(:hen) is some(hen) and hen.ahead.is_empty()
}

fn Game.open_door(edit self) {
  proved require @is_last_day()

  @phase = :leaving
  @kitchen.floor.room.is_door_open = true
  edit hen = @kitchen.thing(:hen) else panic("the hen is always there on the last day")
  hen.ahead = way_out
  hen.route = parade
}

fn Game.next_morning(self) -> Game {
  proved require @phase == :evening

  claim is_the_morning_after(self, result)
  claim never_reopened(@kitchen.minds, result.kitchen.minds)

  weary = @kitchen.floor.chicks.map(chick => not chick.is_content())
  outfits = props.map(prop => Outfit { prop, look: @kitchen.look_of(:thing(prop)) })
  Game(@dawn.next(copy @kitchen.minds, weary, outfits))
}

fn Game.spare_morning(self) -> Game {
  proved require @can_stay_in()

  claim is_the_spare_morning(@dawn, result)
  claim never_reopened(@kitchen.minds, result.kitchen.minds)

  Game(@dawn.as_spare_day())
}
