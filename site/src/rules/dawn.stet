// All that lasts from one day to the next.
import json { Json }
import ./broods { Brood }
import ./cast { Kind, PerChick, brood_size }
import ./days { Day, DayNumber, day_indoors, last_day }
import ./looks { Look }
import ./mind { Mind }

pub data Outfit { prop: Kind, look: Look }

// The spare day is put in before the last. It shares that day's number, since the number says how
// much learning is left, and there's none on either.
pub type SpareDay = unused | today | used

// How many nights a game has had by a dawn.
fn nights_before(day: DayNumber, spare_day: SpareDay) -> Int {
  if spare_day == :used { day } else { day - 1 }
}

// A save that breaks one of these claims isn't read.
pub type Dawn {
  pub readonly brood: Brood,
  pub readonly day: DayNumber,
  pub readonly minds: PerChick<Mind>,
  pub readonly weary: PerChick<Bool>,
  // How many nights each chick has gone to bed fed and warm.
  pub readonly good_nights: PerChick<Int>,
  pub readonly outfits: List<Outfit> = [],
  // How many nights the whole brood has gone to bed fed and warm.
  pub readonly snug_nights: Int = 0,
  pub readonly spare_day: SpareDay = :unused,
  // This tells a game from those that it replaced, whose dawns may be alike in every other way.
  pub readonly game_number: Int = 0,
} where 0 <= snug_nights <= nights_before(day, spare_day)
  claim @minds.all(mind => mind.days_left == last_day - @day)
  claim @outfits.all(outfit => outfit.prop.is_prop)
  claim @good_nights.all(nights => 0 <= nights <= nights_before(@day, @spare_day))
  claim @spare_day == :unused or @day == last_day

pub Dawn is Json {
  is_saved = true
  version = 2

  fn upgrade(take old: DawnV1) -> Dawn {
    DawnV1 { day, minds, weary, outfits, snug_nights } = take old
    good_nights = List.filled(brood_size, day - 1)
    Dawn { brood: :teapots_own, day, minds, weary, good_nights, outfits, snug_nights }
  }
}

// A save from when there was one brood, and no count of good nights.
type DawnV1 {
  day: DayNumber,
  minds: PerChick<Mind>,
  weary: PerChick<Bool>,
  outfits: List<Outfit> = [],
  snug_nights: Int = 0,
} where 0 <= snug_nights < day
  claim @minds.all(mind => mind.days_left == last_day - @day)
  claim @outfits.all(outfit => outfit.prop.is_prop)

pub DawnV1 is Json

// The chicks that have hatched have already met their first mothers.
pub fn Dawn.first(brood: Brood) -> Dawn {
  mothers = brood.first_mothers().map(mother => brood.look_of(mother))
  minds = List.filled_by(brood_size, chick => {
    if mothers.get(chick) is some(mother) { Mind.attached_to(mother) } else { Mind() }
  })

  Dawn {
    brood,
    day: 1,
    minds,
    weary: List.filled(brood_size, false),
    good_nights: List.filled(brood_size, 0),
  }
}

// The first dawn of the game that replaces this one. Its number only has to differ, so it may wrap.
pub fn Dawn.new_eggs(self, brood: Brood) -> Dawn {
  claim result.game_number != @game_number
  claim result.day == 1 and result.brood == brood

  Dawn { ..Dawn.first(brood), game_number: @game_number +% 1 }
}

// The morning after this one, given how things stood at bedtime.
pub fn Dawn.next(
  self,
  take minds: PerChick<Mind>,
  take weary: PerChick<Bool>,
  take outfits: List<Outfit>,
) -> Dawn {
  proved require not @is_last_day()
  proved require minds.all(mind => mind.days_left == last_day - @day)
  proved require outfits.all(outfit => outfit.prop.is_prop)

  claim result.brood == @brood and result.game_number == @game_number
  claim result.nights() == @nights() + 1
  claim result.weary == old weary and result.outfits == old outfits
  claim every chick in 0..brood_size {
    identical(result.minds[chick].picture, (old minds)[chick].picture)
  }

  for edit mind in minds { mind.sleep() }
  snug_nights = @snug_nights + (if weary.has(true) { 0 } else { 1 })
  good_nights =
    List.filled_by(brood_size, chick => @good_nights[chick] + (if weary[chick] { 0 } else { 1 }))
  (day, spare_day) = if @is_spare_day() { (@day, SpareDay.used) } else { (@day + 1, @spare_day) }
  Dawn { ..copy self, day, minds, weary, good_nights, outfits, snug_nights, spare_day }
}

// The last day's dawn over again, as that of the spare day.
pub fn Dawn.as_spare_day(self) -> Dawn {
  proved require @day == last_day and @spare_day == :unused

  Dawn { ..copy self, spare_day: :today }
}

pub fn Dawn.is_spare_day(self) -> Bool { @spare_day == :today }

pub fn Dawn.is_last_day(self) -> Bool { @day == last_day and not @is_spare_day() }

pub fn Dawn.nights(self) -> Int {
  claim result == match @spare_day {
    :unused => @day - 1
    :today => 5
    :used => 6
  }

  nights_before(@day, @spare_day)
}

pub fn Dawn.plan(self) -> read Day {
  if @is_spare_day() { day_indoors } else { days.day(@brood, @day) }
}

pub fn Dawn.look_of(self, kind: Kind) -> Look {
  @outfits.first_where(outfit => outfit.prop == kind)?.look else @brood.look_of(kind)
}
