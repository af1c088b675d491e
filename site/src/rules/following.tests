test "two lines join, and the front of the line can't follow its tail" {
  var following = Following()
  following.follow(3, :chick(2))
  following.follow(1, :chick(0))
  following.follow(2, :chick(1))
  expect following.would_loop(0, :chick(3)) and following.would_loop(0, :chick(0))
  expect not following.would_loop(0, :chick(4))
  expect following.head(3) is none
  following.follow(0, :thing(:hen))
  expect following.head(3) == some(:hen) and following.head(4) is none
}

fn leads_back(following: Following, from: ChickId, to: ChickId) -> Bool {
  from == to or (following.leaders[from] is some(:chick(next)) and leads_back(following, next, to))
}

test "a leader is refused just when its line leads back" (wishes: List<(ChickId, ChickId)>) {
  var following = Following()
  for (chick, next) in wishes {
    expect following.would_loop(chick, :chick(next)) == leads_back(following, next, chick)
    if following.leaders[chick] is none and not leads_back(following, next, chick) {
      following.follow(chick, :chick(next))
    }
  }
}
