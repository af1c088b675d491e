// Who follows whom. A chick has room for just one leader, and no value of this type holds a loop.
import ./cast { ChickId, Kind, Who, brood_size }

// `behind[a][b]` says that chick a is somewhere in the line behind chick b.
type Behind = List<List<Bool>> where it.size == brood_size and it.all(row => row.size == brood_size)

pub type Following { pub readonly leaders: [Who?; brood_size], behind: Behind }
  // A chick is behind its leader and whoever that one is behind, and nobody else.
  claim every a in 0..brood_size {
    every b in 0..brood_size {
      @behind[a][b] == (@leaders[a] is some(:chick(next)) and (next == b or @behind[next][b]))
    }
  }
  claim every a: ChickId, b: ChickId, c: ChickId {
    if @behind[a][b] and @behind[b][c] { @behind[a][c] }
  }
  claim every a in 0..brood_size { not @behind[a][a] }

pub fn Following.new() -> Following {
  Following {
    leaders: [none; brood_size],
    behind: List.filled(brood_size, List.filled(brood_size, false)),
  }
}

// Whether `leader` is the chick itself, or is already in the line behind it.
pub fn Following.would_loop(self, chick: ChickId, leader: Who) -> Bool {
  leader is :chick(other) and (other == chick or @behind[other][chick])
}

pub fn Following.follow(edit self, chick: ChickId, leader: Who) {
  require @leaders[chick] is none, not @would_loop(chick, leader)

  claim @leaders[chick] == some(leader)
  claim every other in 0..brood_size { other == chick or @leaders[other] == (old @leaders)[other] }
  claim every other: ChickId, who: Who {
    if (old self).would_loop(other, who) { @would_loop(other, who) }
  }

  if leader is :chick(next) { @behind = joined(@behind, chick, next) }
  @leaders[chick] = leader
}

// Puts `chick` and all who are behind it behind `next` and all who are ahead of that one.
fn joined(behind: Behind, chick: ChickId, next: ChickId) -> Behind {
  List.filled_by(brood_size, a => List.filled_by(brood_size, b => {
    behind[a][b] or ((a == chick or behind[a][chick]) and (b == next or behind[next][b]))
  }))
}

// The thing at the front of a chick's line, if there is one.
pub fn Following.head(self, chick: ChickId) -> Kind? {
  claim every kind: Kind {
    (result == some(kind)) == is_in_line_behind(self, chick, kind)
  }

  match try @leaders[chick] {
    :thing(kind) => kind
    :chick(next) => @head(next)
  }
}

// Whether a chick follows a thing, or is somewhere behind a chick that does.
pub spec fn is_in_line_behind(following: Following, chick: ChickId, kind: Kind) -> Bool {
  any front in 0..brood_size {
    (front == chick or following.behind[chick][front])
      and following.leaders[front] == some(:thing(kind))
  }
}

// The chick that's reached by going from leader to leader, `steps` times.
spec fn ahead(following: Following, chick: ChickId, steps: Size) -> ChickId? {
  if steps == 0 { return chick }
  some(:chick(next)) = following.leaders[chick] else return none
  ahead(following, next, steps - 1)
}

// The rule itself, which doesn't mention the table that's used to keep it.
pub proof fn never_loops(following: Following, chick: ChickId, steps: Size) {
  claim steps == 0 or ahead(following, chick, steps) != some(chick)

  is_behind_all_ahead(following, chick, steps)
}

// A leader is ruled out only if going from leader to leader would come back to the chick.
pub proof fn only_a_loop_is_refused(following: Following, chick: ChickId, leader: Who) {
  claim following.would_loop(chick, leader) == match leader {
    :thing(_) => false
    :chick(other) => other == chick
      or (following.leaders[other] is some(next) and following.would_loop(chick, next))
  }
}

proof fn is_behind_all_ahead(following: Following, chick: ChickId, steps: Size) {
  claim if steps > 0 and ahead(following, chick, steps) is some(other) {
    following.behind[chick][other]
  }

  if steps > 0 and following.leaders[chick] is some(:chick(next)) {
    is_behind_all_ahead(following, next, steps - 1)
  }
}
