import ./cast { ChickId, chick_ids }

// The dawn of any day, for a brood whose minds were like this on the first. Every night so far was
// good, unless `good_nights` says otherwise.
pub fn dawn_of(
  day: DayNumber,
  take minds: PerChick<Mind> = Dawn.first(:teapots_own).minds,
  is_weary: Bool = false,
  teapot: Look = Kind.teapot.own_look,
  brood: Brood = :teapots_own,
  good_nights: [Int; brood_size]? = none,
) -> Dawn {
  for edit mind in minds {
    for _ in 1..day { mind.sleep() }
  }

  Dawn {
    brood,
    day,
    minds,
    weary: List.filled(brood_size, is_weary),
    good_nights: List.filled_by(
      brood_size,
      chick => good_nights.map(all => all[chick]) else day - 1,
    ),
    outfits: [Outfit { prop: :teapot, look: teapot }],
    snug_nights: day / 2,
  }
}

pub fn all_attached_to(mother: Look) -> PerChick<Mind> {
  List.filled(brood_size, Mind.attached_to(mother))
}

test "a saved dawn reads back as it was" (
  day: DayNumber,
  lessons: List<(ChickId, Look)>,
  is_weary: Bool,
  teapot: Look,
  brood: Brood,
  nights: [u8; brood_size],
) {
  var minds = Dawn.first(:teapots_own).minds
  for (chick, look) in lessons {
    for _ in 0..15 { minds[chick].watch(look, 50) }
  }

  var good_nights = [0; brood_size]
  for chick in chick_ids { good_nights[chick] = Int(nights[chick]) % day }
  dawn = dawn_of(
    day,
    minds: minds,
    is_weary: is_weary,
    teapot: teapot,
    brood: brood,
    good_nights: good_nights,
  )
  expect json.try_decode<Dawn>(json.encode(dawn)) == some(dawn)
}

test "a save is read only if every chick has the days of learning that its day leaves" {
  (day, odd_one, odd_day) = (each(1..=6), each(0, 5), each(1..=6))
  minds = chick_ids.map(chick => dawn_of(if chick == odd_one { odd_day } else { day }).minds[chick])
  text = json.encode(dawn_of(day)).replace(json.encode(dawn_of(day).minds), json.encode(minds))
  expect (json.try_decode<Dawn>(text) is not none) == (odd_day == day)
}

test "a save can't dress the hen" {
  expect json.try_decode<Dawn>(json.encode(dawn_of(6)).replace(`"teapot"`, `"jug"`)) is not none
  expect json.try_decode<Dawn>(json.encode(dawn_of(6)).replace(`"teapot"`, `"hen"`)) is none
}

test "a save that the first release wrote is still read" {
  mind = `{"picture":{"color":{"strengths":[0,0,0,0,0,10000]},`
    + `"shape":{"strengths":[10000,0,0,0,0,0]},"motion":{"strengths":[10000,0,0,0,0,0]}},`
    + `"days_left":3,"stared_ms":2000}`
  text = `{"day":3,"minds":[`
    + List.filled(6, mind).join(",")
    + `],"weary":[false,false,false,false,false,false],"outfits":[`
    + `{"prop":"teapot","look":{"color":"brown","shape":"round","motion":"glide"}},`
    + `{"prop":"jug","look":{"color":"blue","shape":"tall","motion":"wobble"}},`
    + `{"prop":"loaf","look":{"color":"brown","shape":"long","motion":"hop"}},`
    + `{"prop":"boot","look":{"color":"green","shape":"tall","motion":"strut"}}],"snug_nights":2}`
  brown = Look(:brown, :round, :glide)
  dawn = json.decode<Dawn>(text)
  expect dawn.day == 3 and dawn.snug_nights == 2 and dawn.look_of(:teapot) == brown
  expect dawn.minds == dawn_of(3, minds: all_attached_to(brown)).minds
  expect dawn.brood == :teapots_own and dawn.good_nights == [2, 2, 2, 2, 2, 2]
}

test "a save is read only if no chick has more good nights than there have been nights" {
  (day, nights) = (each(1..=6), each(-1..=6))
  text = json.encode(dawn_of(day, good_nights: [0; brood_size]))
    .replace(`"good_nights":[0,0,0,0,0,0]`, `"good_nights":` + "[0,0,0,0,{nights},0]")
  expect (json.try_decode<Dawn>(text) is not none) == (0 <= nights <= day - 1)
}

// The release before the four broods wrote this, at dawn on day 4. Bean and Tuck are weary.
pub fn old_save() -> Text {
  mind = `{"picture":{"color":{"strengths":[0,0,0,0,0,10000]},`
    + `"shape":{"strengths":[2500,0,0,7500,0,0]},"motion":{"strengths":[10000,0,0,0,0,0]}},`
    + `"days_left":2,"stared_ms":2000}`
  `{"day":4,"minds":[`
    + List.filled(6, mind).join(",")
    + `],"weary":[false,true,false,false,false,true],"outfits":[`
    + `{"prop":"teapot","look":{"color":"brown","shape":"feathered","motion":"glide"}},`
    + `{"prop":"jug","look":{"color":"blue","shape":"tall","motion":"wobble"}},`
    + `{"prop":"loaf","look":{"color":"brown","shape":"long","motion":"hop"}},`
    + `{"prop":"boot","look":{"color":"green","shape":"tall","motion":"strut"}}],"snug_nights":0}`
}

test "an old save opens as the first brood, with every past night counted as good" {
  dawn = json.decode<Dawn>(old_save())
  expect dawn.brood == :teapots_own and dawn.day == 4 and dawn.good_nights == [3, 3, 3, 3, 3, 3]
  expect dawn.weary == [false, true, false, false, false, true] and dawn.snug_nights == 0
  expect dawn.look_of(:teapot) == Look(:brown, :feathered, :glide)
  expect old_save().contains(json.encode(dawn.minds))
}

test "an old save that breaks the old rules is still refused" {
  (right, wrong) = each((`"day":4`, `"day":6`), (`"teapot"`, `"hen"`))
  expect json.try_decode<Dawn>(old_save().replace(right, wrong)) is none
}
