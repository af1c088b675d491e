import ./cast { ChickId, brown_hen, chick_ids, plain }

// The dawn of any day, for a brood whose minds were like this on the first. Every night so far was
// good, unless `good_nights` says otherwise.
pub fn dawn_of(
  day: DayNumber,
  take minds: PerChick<Mind> = Dawn.first(:teapots_own).minds,
  is_weary: Bool = false,
  teapot: Look = plain(:teapot),
  brood: Brood = :teapots_own,
  good_nights: [Int; brood_size]? = none,
  spare_day: SpareDay = :unused,
) -> Dawn {
  for edit mind in minds {
    for _ in 1..day { mind.sleep() }
  }

  Dawn {
    brood,
    day,
    minds,
    weary: List.filled(brood_size, is_weary),
    good_nights: List.filled_by(
      brood_size,
      chick => good_nights.map(all => all[chick]) else day - 1,
    ),
    outfits: [Outfit { prop: :teapot, look: teapot }],
    snug_nights: day / 2,
    spare_day,
  }
}

// The sixth day ends in a night only if it's the spare one.
pub fn spare_if_sixth(day: DayNumber) -> SpareDay {
  if day == 6 { :today } else { :unused }
}

pub fn all_attached_to(mother: Look) -> PerChick<Mind> {
  List.filled(brood_size, Mind.attached_to(mother))
}

// Day 6, for six chicks that love the hen and a teapot that's dressed as her. Unless `good_nights`
// says otherwise, Pip and Bean are one good night short.
pub fn sixth_dawn(
  good_nights: [Int; brood_size] = [2, 2, 3, 3, 4, 5],
  spare_day: SpareDay = :unused,
  is_weary: Bool = false,
) -> Dawn {
  dawn_of(
    6,
    minds: all_attached_to(brown_hen),
    is_weary: is_weary,
    teapot: brown_hen,
    good_nights: good_nights,
    spare_day: spare_day,
  )
}

test "a saved dawn reads back as it was" (
  day: DayNumber,
  lessons: List<(ChickId, Look)>,
  is_weary: Bool,
  teapot: Look,
  brood: Brood,
  nights: [u8; brood_size],
) {
  var minds = Dawn.first(:teapots_own).minds
  for (chick, look) in lessons {
    for _ in 0..15 { minds[chick].watch(look, 50) }
  }

  var good_nights = [0; brood_size]
  for chick in chick_ids { good_nights[chick] = Int(nights[chick]) % day }
  dawn = dawn_of(
    day,
    minds: minds,
    is_weary: is_weary,
    teapot: teapot,
    brood: brood,
    good_nights: good_nights,
  )
  expect json.try_decode<Dawn>(json.encode(dawn)) == some(dawn)
}

test "a save is read only if every chick has the days of learning that its day leaves" {
  (day, odd_one, odd_day) = (each(1..=6), each(0, 5), each(1..=6))
  minds = chick_ids.map(chick => dawn_of(if chick == odd_one { odd_day } else { day }).minds[chick])
  text = json.encode(dawn_of(day)).replace(json.encode(dawn_of(day).minds), json.encode(minds))
  expect (json.try_decode<Dawn>(text) is not none) == (odd_day == day)
}

test "a save can't dress the hen" {
  expect json.try_decode<Dawn>(json.encode(dawn_of(6)).replace(`"teapot"`, `"jug"`)) is not none
  expect json.try_decode<Dawn>(json.encode(dawn_of(6)).replace(`"teapot"`, `"hen"`)) is none
}

test "a save that the first release wrote is still read" {
  mind = `{"picture":{"color":{"strengths":[0,0,0,0,0,10000]},`
    + `"shape":{"strengths":[10000,0,0,0,0,0]},"motion":{"strengths":[10000,0,0,0,0,0]}},`
    + `"days_left":3,"stared_ms":2000}`
  text = `{"day":3,"minds":[`
    + List.filled(6, mind).join(",")
    + `],"weary":[false,false,false,false,false,false],"outfits":[`
    + `{"prop":"teapot","look":{"color":"brown","shape":"round","motion":"glide"}},`
    + `{"prop":"jug","look":{"color":"blue","shape":"tall","motion":"wobble"}},`
    + `{"prop":"loaf","look":{"color":"brown","shape":"long","motion":"hop"}},`
    + `{"prop":"boot","look":{"color":"green","shape":"tall","motion":"strut"}}],"snug_nights":2}`
  brown = Look(:brown, :round, :glide)
  dawn = json.decode<Dawn>(text)
  expect dawn.day == 3 and dawn.snug_nights == 2 and dawn.look_of(:teapot) == brown
  expect dawn.minds == dawn_of(3, minds: all_attached_to(brown)).minds
  expect dawn.brood == :teapots_own and dawn.good_nights == [2, 2, 2, 2, 2, 2]
}

test "a save is read only if no chick has more good nights than there have been nights" {
  (day, nights) = (each(1..=6), each(-1..=6))
  text = json.encode(dawn_of(day, good_nights: [0; brood_size]))
    .replace(`"good_nights":[0,0,0,0,0,0]`, `"good_nights":` + "[0,0,0,0,{nights},0]")
  expect (json.try_decode<Dawn>(text) is not none) == (0 <= nights <= day - 1)
}

// The release before the four broods wrote this, at dawn on day 4. Bean and Tuck are weary.
pub fn old_save() -> Text {
  mind = `{"picture":{"color":{"strengths":[0,0,0,0,0,10000]},`
    + `"shape":{"strengths":[2500,0,0,7500,0,0]},"motion":{"strengths":[10000,0,0,0,0,0]}},`
    + `"days_left":2,"stared_ms":2000}`
  `{"day":4,"minds":[`
    + List.filled(6, mind).join(",")
    + `],"weary":[false,true,false,false,false,true],"outfits":[`
    + `{"prop":"teapot","look":{"color":"brown","shape":"feathered","motion":"glide"}},`
    + `{"prop":"jug","look":{"color":"blue","shape":"tall","motion":"wobble"}},`
    + `{"prop":"loaf","look":{"color":"brown","shape":"long","motion":"hop"}},`
    + `{"prop":"boot","look":{"color":"green","shape":"tall","motion":"strut"}}],"snug_nights":0}`
}

test "an old save opens as the first brood, with every past night counted as good" {
  dawn = json.decode<Dawn>(old_save())
  expect dawn.brood == :teapots_own and dawn.day == 4 and dawn.good_nights == [3, 3, 3, 3, 3, 3]
  expect dawn.weary == [false, true, false, false, false, true] and dawn.snug_nights == 0
  expect dawn.look_of(:teapot) == Look(:brown, :feathered, :glide)
  expect old_save().contains(json.encode(dawn.minds))
}

test "an old save that breaks the old rules is still refused" {
  (right, wrong) = each((`"day":4`, `"day":6`), (`"teapot"`, `"hen"`))
  expect json.try_decode<Dawn>(old_save().replace(right, wrong)) is none
}

test "a save says whether the spare day has been taken" (spare_day: SpareDay) {
  dawn = sixth_dawn(spare_day: spare_day)
  expect json.try_decode<Dawn>(json.encode(dawn)) == some(dawn)
}

test "a save has six good nights, or six snug ones, only once the spare day is over" {
  (spare_day, most) = each((SpareDay.unused, 5), (SpareDay.today, 5), (SpareDay.used, 6))
  nights = each(5..=7)
  (right, wrong) = each(("4,5]", "4,{nights}]"), ("snug_nights\":3", "snug_nights\":{nights}"))
  text = json.encode(sixth_dawn(spare_day: spare_day))
  expect text.contains(right)
  expect (json.try_decode<Dawn>(text.replace(right, wrong)) is not none) == (nights <= most)
}

test "a save can't have taken the spare day before day 6" {
  (day, spare_day) = (each(1..=6), each("today", "used"))
  text = json.encode(dawn_of(day)).replace("unused", spare_day)
  expect (json.try_decode<Dawn>(text) is not none) == (day == 6)
}

// The release before the spare day wrote this, at dawn on day 6.
pub fn save_without_a_spare_day() -> Text {
  mind = `{"picture":{"color":{"strengths":[0,0,0,0,0,10000]},`
    + `"shape":{"strengths":[0,0,0,10000,0,0]},"motion":{"strengths":[0,0,0,10000,0,0]}},`
    + `"days_left":0,"stared_ms":2000}`
  `{"stet_version":2,"brood":"teapots_own","day":6,"minds":[`
    + List.filled(6, mind).join(",")
    + `],"weary":[false,false,false,false,false,false],"good_nights":[2,2,3,3,4,5],"outfits":[`
    + `{"prop":"teapot","look":{"color":"brown","shape":"feathered","motion":"strut"}}],`
    + `"snug_nights":3}`
}

test "a save from before the spare day opens with that day unused" {
  expect json.decode<Dawn>(save_without_a_spare_day()) == sixth_dawn()
  expect json.decode<Dawn>(old_save()).spare_day == :unused
  expect json.try_decode<Dawn>(save_without_a_spare_day().replace("4,5]", "4,6]")) is none
}

test "a save from before games had numbers opens as it was, and new eggs never look like it" {
  dawn = each(Dawn.first(:three_pairs), dawn_of(3), sixth_dawn(spare_day: :today))
  unnumbered = json.encode(dawn).replace(`,"game_number":0`, "")
  expect not unnumbered.contains("game_number") and json.decode<Dawn>(unnumbered) == dawn
  expect json.encode(dawn.new_eggs(dawn.brood)) != json.encode(dawn)
}
