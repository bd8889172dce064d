// The reasons that a call is refused. Corners and edges are numbered as the caller gave them.

pub type Problem =
  | too_few_corners
  | bad_coordinate(Size)
  | no_such_corner(Int)
  | crosses_itself(Size, Size)
  | bad_tolerance
  | bad_max_move
  | bad_max_jog
  | bad_direction
  | bad_wobble
  | bad_grid

pub Problem is Shown {
  fn text(self) -> Text {
    match self {
      :too_few_corners => "an outline needs at least three different corners"
      :bad_coordinate(corner) => "corner {corner} needs coordinates from -1e150 to 1e150"
      :no_such_corner(pin) => "there's no corner {pin} to pin"
      :crosses_itself(first, second) => "edges {first} and {second} cross or touch"
      :bad_tolerance => "tolerance has to be from 0 to 45 degrees"
      :bad_max_move => "max_move has to be a finite number, 0 or more"
      :bad_max_jog => "max_jog has to be a finite number, 0 or more"
      :bad_direction => "direction has to be from -360 to 360 degrees"
      :bad_wobble => "wobble has to be from 0 to max_move"
      :bad_grid => "grid has to be a finite number, 0 or more"
    }
  }
}
