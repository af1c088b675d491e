import ./broods { any_brood }
import ./room { Room, hearth, nest }

test "the grain, the props, the nest and the hearth are all on open floor" {
  plan = day(any_brood(), each(1..=last_day))
  room = Room { furniture: plan.furniture }
  for place in plan.spills + Kind.all.map(kind => home_of(kind)) + [nest.center, hearth.center] {
    expect room.nearest_free(place) == place
  }
}

test "each visitor reaches all of its stops, and then leaves or begins again" {
  brood = any_brood()
  plan = day(brood, each(1..=last_day))
  room = Room { furniture: plan.furniture }
  for start in plan.visitors {
    var visitor = start.arrive(brood), expected = start.ahead + start.route + start.route
    for _ in 0..2400 {
      visitor.step(room, 50)
      if expected.first() is some(stop) and stop.place.distance_to(visitor.body.position) <= 1.0 {
        expected.remove(0)
      }
    }

    expect expected == []
    expect (visitor.presence() == 0.0) == start.route.is_empty()
  }
}

test "the furniture stands on the floor, at a size that the proof of sight covers" {
  for item in day(any_brood(), each(1..=last_day)).furniture {
    expect Room { furniture: [] }.nearest_free(item.footprint.center) == item.footprint.center
    expect 1.0 <= item.footprint.radius <= 100.0
  }
}
