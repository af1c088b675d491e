import ./cast { brown_hen }

const teapot = Look(:red, :round, :glide)
const brown_teapot = Look(:brown, :round, :glide)
const mouse = Look(:blue, :long, :wobble)

fn study(edit mind: Mind, look: Look, ms: Int) {
  for _ in 0..ms / 50 { mind.watch(look, 50) }
}

test "a hatchling takes a color, a shape and a motion from what it sees in turn" {
  var mind = Mind()
  expect mind.picture.main_color() is none
  study(edit mind, teapot, 500)
  expect mind.picture.main_color() == some(:red) and mind.picture.main_shape() is none
  study(edit mind, mouse, 1000)
  expect not mind.is_attached()
  study(edit mind, brown_hen, 500)
  expect mind.is_attached()
  expect mind.percent(Look(:red, :long, :strut)) == 100
}

test "one change is trusted, and is learned in ten seconds" {
  var mind = Mind.attached_to(teapot)
  expect mind.percent(brown_teapot) == 66 and mind.percent(brown_hen) == 0
  study(edit mind, brown_teapot, 4000)
  expect mind.percent(brown_teapot) == 80 and mind.picture.main_color() == some(:red)
  study(edit mind, brown_teapot, 6000)
  expect mind.picture.main_color() == some(:brown)
  expect [brown_teapot, teapot, brown_hen].map(look => mind.percent(look)) == [100, 66, 33]
}

test "two changes at once teach nothing" {
  var mind = Mind.attached_to(teapot)
  study(edit mind, Look(:brown, :feathered, :glide), 20_000)
  expect mind == Mind.attached_to(teapot)
}

test "learning lasts for five days, and no number of nights brings it back" {
  var mind = Mind.attached_to(teapot)
  nights = each(0..12)
  for _ in 0..nights { mind.sleep() }
  study(edit mind, brown_teapot, 10_000)
  expect mind.percent(brown_teapot) == (if nights < 5 { 100 } else { 66 })
}

// The mind of a chick on its first day, which finds the hen just this good a match, from 34% up.
pub fn percent_hen(percent: Int) -> Mind {
  var mind = Mind.attached_to(brown_teapot)
  for look in [Look(:brown, :feathered, :glide), brown_hen] {
    while mind.percent(brown_hen) < percent and mind.percent(look) < 100 { mind.watch(look, 50) }
  }

  mind
}

test "trust begins at a 50% match, and devotion at 75%" {
  percent = each(34..=100)
  mind = percent_hen(percent)
  expect mind.percent(brown_hen) == percent
  expect mind.trusts(brown_hen) == (percent >= 50)
  expect mind.is_devoted_to(brown_hen) == (percent >= 75)
}

test "a 49% match teaches nothing, and a 50% match is learned by heart" {
  (before, after) = each((49, 49), (50, 100))
  var mind = percent_hen(before)
  study(edit mind, brown_hen, 10_000)
  expect mind.percent(brown_hen) == after
}

test "a first look at just one thing leaves a picture of just that thing" (
  parent: Look,
  look: Look,
) {
  expect Mind.attached_to(parent).percent(look) == [100, 66, 33, 0][look.differences(parent)]
}
