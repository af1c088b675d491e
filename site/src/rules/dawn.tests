import ./cast { ChickId, chick_ids }

// The dawn of any day, for a brood whose minds were like this on the first.
pub fn dawn_of(
  day: DayNumber,
  take minds: PerChick<Mind> = Dawn.first(:teapots_own).minds,
  is_weary: Bool = false,
  teapot: Look = Kind.teapot.own_look,
  brood: Brood = :teapots_own,
) -> Dawn {
  for edit mind in minds {
    for _ in 1..day { mind.sleep() }
  }

  Dawn {
    brood,
    day,
    minds,
    weary: List.filled(brood_size, is_weary),
    outfits: [Outfit { prop: :teapot, look: teapot }],
    snug_nights: day / 2,
  }
}

pub fn all_attached_to(mother: Look) -> PerChick<Mind> {
  List.filled(brood_size, Mind.attached_to(mother))
}

test "a saved dawn reads back as it was" (
  day: DayNumber,
  lessons: List<(ChickId, Look)>,
  is_weary: Bool,
  teapot: Look,
  brood: Brood,
) {
  var minds = Dawn.first(:teapots_own).minds
  for (chick, look) in lessons {
    for _ in 0..15 { minds[chick].watch(look, 50) }
  }

  dawn = dawn_of(day, minds: minds, is_weary: is_weary, teapot: teapot, brood: brood)
  expect json.try_decode<Dawn>(json.encode(dawn)) == some(dawn)
}

test "a save is read only if every chick has the days of learning that its day leaves" {
  (day, odd_one, odd_day) = (each(1..=6), each(0, 5), each(1..=6))
  minds = chick_ids.map(chick => dawn_of(if chick == odd_one { odd_day } else { day }).minds[chick])
  text = json.encode(dawn_of(day)).replace(json.encode(dawn_of(day).minds), json.encode(minds))
  expect (json.try_decode<Dawn>(text) is not none) == (odd_day == day)
}

test "a save can't dress the hen" {
  expect json.try_decode<Dawn>(json.encode(dawn_of(6)).replace(`"teapot"`, `"jug"`)) is not none
  expect json.try_decode<Dawn>(json.encode(dawn_of(6)).replace(`"teapot"`, `"hen"`)) is none
}

test "a save that the first release wrote is still read" {
  mind = `{"picture":{"color":{"strengths":[0,0,0,0,0,10000]},`
    + `"shape":{"strengths":[10000,0,0,0,0,0]},"motion":{"strengths":[10000,0,0,0,0,0]}},`
    + `"days_left":3,"stared_ms":2000}`
  text = `{"day":3,"minds":[`
    + List.filled(6, mind).join(",")
    + `],"weary":[false,false,false,false,false,false],"outfits":[`
    + `{"prop":"teapot","look":{"color":"brown","shape":"round","motion":"glide"}},`
    + `{"prop":"jug","look":{"color":"blue","shape":"tall","motion":"wobble"}},`
    + `{"prop":"loaf","look":{"color":"brown","shape":"long","motion":"hop"}},`
    + `{"prop":"boot","look":{"color":"green","shape":"tall","motion":"strut"}}],"snug_nights":2}`
  brown = Look(:brown, :round, :glide)
  dawn = json.decode<Dawn>(text)
  expect dawn.day == 3 and dawn.snug_nights == 2 and dawn.look_of(:teapot) == brown
  expect dawn.minds == dawn_of(3, minds: all_attached_to(brown)).minds
}
