// What each chick sees, whom it follows, and what it learns from.
import ./cast { ChickId, PerChick, Who, brood_size }
import ./following { Following }
import ./impression { full_strength }
import ./looks { Look }
import ./mind { Mind, StepMs, gained_only_from, is_match }
import ./room { Room }
import ./vector { Vector }

pub data Figure { who: Who, position: Vector, look: Look, is_moving: Bool }

// A chick may tag along behind another chick, but that's too small to be taken for a parent.
pub fn Figure.catches_the_eye(self) -> Bool { @is_moving and @who is :thing(_) }

// The kitchen at one moment. A chick that's still in its egg has no place in `eyes`.
pub data Scene { room: Room, figures: List<Figure>, eyes: PerChick<Vector?> }

pub fn Scene.sees(self, chick: ChickId, figure: Figure) -> Bool {
  @eyes[chick] is some(eye) and @room.has_line_of_sight(eye, figure.position)
}

fn Scene.distance(self, chick: ChickId, figure: Figure) -> Int {
  eye = @eyes[chick] else panic("an egg can't judge a distance")
  eye.distance_to(figure.position).to_int_clamped(0)
}

// A hatchling watches the nearest moving thing. Once it's attached, it only has eyes for its
// leader.
pub fn Scene.teacher(self, chick: ChickId, mind: Mind, leader: Who?) -> Figure? {
  claim if result is some(figure) {
    any seen in @figures {
      identical(seen, figure) and @sees(chick, seen) and seen.is_moving
    }
  }

  claim if result is some(figure) {
    figure.who is :thing(_) and (not mind.is_attached() or leader == some(figure.who))
  }

  // A chick never overlooks a thing that it's following, while that moves in its sight.
  claim every seen in @figures {
    if leader == some(seen.who)
        and seen.who is :thing(_)
        and seen.is_moving
        and @sees(chick, seen) {
      result is not none
    }
  }

  @figures
    .filter(figure => @sees(chick, figure) and figure.catches_the_eye())
    .filter(figure => not mind.is_attached() or leader == some(figure.who))
    .min_by(figure => @distance(chick, figure))
}

// Either the mind is unchanged, or all that it gained is from one moving thing that the chick sees.
// Once it has a parent in mind, that thing is its leader, and at least a 50% match.
pub spec fn learned_by_sight(
  scene: Scene,
  chick: ChickId,
  leader: Who?,
  before: Mind,
  after: Mind,
) -> Bool {
  identical(before, after) or any seen in scene.figures {
    scene.sees(chick, seen)
      and seen.is_moving
      and seen.who is :thing(_)
      and (not before.is_attached()
        or (leader == some(seen.who) and is_match(before, seen.look, 50)))
      and gained_only_from(before.picture, after.picture, seen.look)
  }
}

pub fn Scene.teach(self, chick: ChickId, edit mind: Mind, leader: Who?, ms: StepMs) {
  claim learned_by_sight(self, chick, leader, old mind, mind)
  claim mind.days_left == old mind.days_left
  claim if not old mind.is_learning() { identical(mind, old mind) }

  // A lesson that the chick is ready for isn't skipped.
  spec was = old mind
  claim if @teacher(chick, was, leader) is some(figure)
      and was.is_learning()
      and was.is_attached()
      and was.trusts(figure.look) {
    mind.likeness(figure.look) >= min(was.likeness(figure.look) + ms, 3 * full_strength)
  }

  if @teacher(chick, mind, leader) is some(figure) { mind.watch(figure.look, ms) }
}

fn Scene.could_follow(self, chick: ChickId, mind: Mind, lines: Following, figure: Figure) -> Bool {
  mind.is_attached() and @sees(chick, figure) and not lines.would_loop(chick, figure.who)
}

// Nothing in the chick's sight is closer to its remembered parent than `leader`, apart from itself
// and the line behind it. This doesn't call `could_follow`, so a slip there can't change the rule.
pub spec fn is_best_leader(
  scene: Scene,
  chick: ChickId,
  mind: Mind,
  lines: Following,
  leader: Who?,
) -> Bool {
  match leader {
    none => not mind.is_attached() or every other in scene.figures {
      not scene.sees(chick, other) or lines.would_loop(chick, other.who)
    }
    some(who) => any chosen in scene.figures {
      chosen.who == who
        and mind.is_attached()
        and scene.sees(chick, chosen)
        and every other in scene.figures {
          if scene.sees(chick, other) and not lines.would_loop(chick, other.who) {
            mind.likeness(other.look) <= mind.likeness(chosen.look)
          }
        }
    }
  }
}

// A tie goes to a thing that's moving, then to the chick's last leader, and then to the nearest.
fn Scene.best_leader(self, chick: ChickId, mind: Mind, lines: Following, last: Who?) -> Who? {
  claim is_best_leader(self, chick, mind, lines, result)

  choices = @figures.filter(figure => @could_follow(chick, mind, lines, figure))
  best = try choices.max_by(figure => {
    (
      mind.likeness(figure.look),
      figure.catches_the_eye(),
      last == some(figure.who),
      -@distance(chick, figure),
    )
  })

  best.who
}

// The chicks choose afresh at each step, the oldest first.
pub fn Scene.choose_leaders(self, minds: PerChick<Mind>, last: Following) -> Following {
  claim every chick in 0..brood_size {
    is_best_leader(self, chick, minds[chick], result, result.leaders[chick])
  }

  var lines = Following()
  for chick in 0..brood_size {
    invariant every later in chick..brood_size { lines.leaders[later] is none }

    // A later choice can only rule out more leaders, so an earlier one stays the best.
    invariant every earlier in 0..chick {
      is_best_leader(self, earlier, minds[earlier], lines, lines.leaders[earlier])
    }

    if @best_leader(chick, minds[chick], lines, last.leaders[chick]) is some(leader) {
      lines.follow(chick, leader)
    }
  }

  lines
}
