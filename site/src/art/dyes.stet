// The paint for each of the colors that a chick can tell apart.
import ../rules/looks { Color }

pub table paint(color: Color) -> Literal {
  :red    => "#d8402f"
  :blue   => "#4f86c6"
  :green  => "#4f9a5b"
  :white  => "#fbf8f1"
  :yellow => "#ffd84d"
  :brown  => "#a9652f"
}

pub table shade(color: Color) -> Literal {
  :red    => "#a52a20"
  :blue   => "#35629a"
  :green  => "#357242"
  :white  => "#d3cec4"
  :yellow => "#e5ae25"
  :brown  => "#7a431d"
}

// Each chick has a tuft of its own color, to tell it from the rest.
pub const tuft_colors: List<Literal> = [
  "#d8402f", "#3f9a4f", "#3d7fd0", "#8b4fb5", "#14a39a", "#e8709f",
]
