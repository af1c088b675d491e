// What a chick remembers of its parent, and how that changes. The fields can't be written from
// outside, so `watch` and `sleep` are the only ways to change a mind.
import json { Json }
import ./impression { Impression, Trait, full_strength }
import ./looks { Color, Look, Motion, Shape }

pub const learning_days = 5

// A chick keeps its distance from anything less like its parent than this, and learns nothing
// from it. One change of disguise stays above the line, and two at once fall below it.
pub const trusting_percent = 50

// A chick only crosses the doorstep for someone at least this much like its parent.
pub const devoted_percent = 75

const perfect_likeness = 3 * full_strength

// A hatchling takes in a color at once, then a shape after this long, and then a motion.
const glance_ms = 1000

pub const longest_step_ms = 50
pub type StepMs = Int where 0 <= it <= longest_step_ms

pub type DaysLeft = Int where 0 <= it <= learning_days
type StaredMs = Int where 0 <= it <= 2 * glance_ms

pub data Picture { color: Impression, shape: Impression, motion: Impression }

pub type Mind {
  pub readonly picture: Picture,
  pub readonly days_left: DaysLeft = learning_days,
  stared_ms: StaredMs = 0,
}

pub Mind is Json

pub fn Mind.new() -> Mind {
  Mind { picture: Picture { color: Impression(), shape: Impression(), motion: Impression() } }
}

// The mind of a chick that has already had its first good look at something.
pub fn Mind.attached_to(look: Look) -> Mind {
  var mind = Mind()
  while not mind.is_attached() { mind.watch(look, longest_step_ms) }
  mind
}

pub fn Mind.is_learning(self) -> Bool { @days_left > 0 }

// Whether the first picture is finished. Its motion is the last part to be filled in.
pub fn Mind.is_attached(self) -> Bool {
  claim result == any motion: Trait { @picture.motion.of(motion) > 0 }

  not @picture.motion.is_blank()
}

// How close a look is to the remembered parent. Color, shape and motion count equally.
pub fn Mind.likeness(self, look: Look) -> Int {
  claim result == remembered_of(@picture, look).sum()

  @picture.color.of(Int(look.color))
    + @picture.shape.of(Int(look.shape))
    + @picture.motion.of(Int(look.motion))
}

spec fn remembered_of(picture: Picture, look: Look) -> [Int] {
  [
    picture.color.of(Int(look.color)),
    picture.shape.of(Int(look.shape)),
    picture.motion.of(Int(look.motion)),
  ]
}

// Whether a picture is of this one look, with no trace of another.
spec fn is_just(picture: Picture, parent: Look) -> Bool {
  (every c: Color {
    picture.color.of(Int(c)) == if c == parent.color { full_strength } else { 0 }
  })
    and (every s: Shape {
      picture.shape.of(Int(s)) == if s == parent.shape { full_strength } else { 0 }
    })
    and (every m: Motion {
      picture.motion.of(Int(m)) == if m == parent.motion { full_strength } else { 0 }
    })
}

// Nothing outscores the parent itself, and each way in which a look differs costs a third.
pub proof fn each_difference_costs_a_third(mind: Mind, parent: Look, look: Look) {
  require is_just(mind.picture, parent)

  claim mind.percent(look) == [100, 66, 33, 0][look.differences(parent)]
  claim mind.trusts(look) == (look.differences(parent) <= 1)
  claim mind.is_devoted_to(look) == (look == parent)
}

// This rounds down, so that a figure on the page never promises more than the chick will do.
pub fn Mind.percent(self, look: Look) -> Int {
  claim 0 <= result <= 100
  claim is_match(self, look, result) and not is_match(self, look, result + 1)

  @likeness(look) * 100 / perfect_likeness
}

// Whether a look is at least this good a match, with no rounding. Claims spell out the figure that
// the player is promised, so that a slip in a constant can't change both.
pub spec fn is_match(mind: Mind, look: Look, percent: Int) -> Bool {
  100 * remembered_of(mind.picture, look).sum() >= percent * 3 * full_strength
}

pub fn Mind.trusts(self, look: Look) -> Bool {
  claim result == is_match(self, look, 50)

  @percent(look) >= trusting_percent
}

pub fn Mind.is_devoted_to(self, look: Look) -> Bool {
  claim result == is_match(self, look, 75)

  @percent(look) >= devoted_percent
}

pub fn Picture.main_color(self) -> Color? {
  if @color.is_blank() { none } else { Color.all.max_by(color => @color.of(Int(color))) }
}

pub fn Picture.main_shape(self) -> Shape? {
  if @shape.is_blank() { none } else { Shape.all.max_by(shape => @shape.of(Int(shape))) }
}

pub fn Picture.main_motion(self) -> Motion? {
  if @motion.is_blank() { none } else { Motion.all.max_by(motion => @motion.of(Int(motion))) }
}

// Whether every trait that's stronger in `after` is one that `look` has.
pub spec fn gained_only_from(before: Picture, after: Picture, look: Look) -> Bool {
  (every c: Color {
    c == look.color or after.color.of(Int(c)) <= before.color.of(Int(c))
  })
    and (every s: Shape {
      s == look.shape or after.shape.of(Int(s)) <= before.shape.of(Int(s))
    })
    and (every m: Motion {
      m == look.motion or after.motion.of(Int(m)) <= before.motion.of(Int(m))
    })
}

// Has the chick watch something move for `ms`.
pub fn Mind.watch(edit self, look: Look, ms: StepMs) {
  claim @days_left == old @days_left
  claim if not old @is_learning() { identical(self, old self) }
  claim if old @is_attached() and not old @trusts(look) { identical(self, old self) }
  claim gained_only_from(old @picture, @picture, look)

  // A chick never loses its parent, and a look that it trusts grows on it until it's a full match.
  claim if old @is_attached() { @is_attached() }
  claim if old @is_learning() and old @is_attached() and old @trusts(look) {
    @likeness(look) >= min(old @likeness(look) + ms, 3 * full_strength)
  }

  if not @is_learning() { return }
  if not @is_attached() {
    @take_first_look(look, ms)
  } else if @trusts(look) {
    @picture.color.deepen(Int(look.color), ms)
    @picture.shape.deepen(Int(look.shape), ms)
    @picture.motion.deepen(Int(look.motion), ms)
  }
}

// Each part comes from whatever is being watched at its moment. So a hatchling in a busy room can
// end up with one thing's color and another's shape.
fn Mind.take_first_look(edit self, look: Look, ms: StepMs) {
  @stared_ms = min(@stared_ms + ms, 2 * glance_ms)
  if @picture.color.is_blank() {
    @picture.color.deepen(Int(look.color), full_strength)
  } else if @picture.shape.is_blank() {
    if @stared_ms >= glance_ms { @picture.shape.deepen(Int(look.shape), full_strength) }
  } else if @stared_ms == 2 * glance_ms {
    @picture.motion.deepen(Int(look.motion), full_strength)
  }
}

pub fn Mind.sleep(edit self) {
  claim @days_left == max(old @days_left - 1, 0)
  claim identical(@picture, old @picture)

  if @is_learning() { @days_left -= 1 }
}
