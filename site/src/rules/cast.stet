// Everyone and everything that a chick might follow.
import ./looks { Look }

pub const brood_size = 6
pub type ChickId = Int where 0 <= it < brood_size
pub type PerChick<T> = List<T> where it.size == brood_size

pub const chick_ids: List<ChickId> = [0, 1, 2, 3, 4, 5]
pub const chick_names: List<Text> = ["Pip", "Bean", "Dot", "Fig", "Moss", "Tuck"]
pub const chick_look = Look(:yellow, :round, :hop)

// The player moves and dresses the props. The rest go their own way. The hen has no look of her
// own, since each brood has a different one.
pub table Kind | label: Str     | is_prop: Bool | own_look: Look? {
  teapot       | "teapot"       | true          | Look(:red, :round, :glide)
  jug          | "jug"          | true          | Look(:blue, :tall, :wobble)
  loaf         | "loaf"         | true          | Look(:brown, :long, :hop)
  boot         | "boot"         | true          | Look(:green, :tall, :strut)
  cat          | "cat"          | false         | Look(:brown, :long, :glide)
  mouse        | "tin mouse"    | false         | Look(:blue, :round, :wobble)
  wool         | "ball of wool" | false         | Look(:red, :round, :hop)
  goose        | "goose"        | false         | Look(:white, :feathered, :strut)
  hen          | "hen"          | false         | none
}

pub const props: List<Kind> = Kind.all.filter(kind => kind.is_prop)

pub type Who = thing(Kind) | chick(ChickId)
