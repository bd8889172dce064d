// The reasons that a call is refused. Corners and edges are numbered as the caller gave them.

pub type Problem =
  | too_few_corners
  | bad_coordinate(Size)
  | no_such_corner(Int)
  | crosses_itself(Size, Size)

pub Problem is Shown {
  fn text(self) -> Text {
    match self {
      :too_few_corners => "an outline needs at least three different corners"
      :bad_coordinate(corner) => "corner {corner} needs coordinates from -1e150 to 1e150"
      :no_such_corner(pin) => "there's no corner {pin} to pin"
      :crosses_itself(first, second) => "edges {first} and {second} cross or touch"
    }
  }
}
