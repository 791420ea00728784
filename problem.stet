// The reasons to refuse a room, and their sentences.

import ./geometry { Wall }

// Why an outline isn't a room.
pub type Problem =
  | too_few_corners
  // They cross, touch or overlap, other than at the corner that joins them.
  | walls_meet(Wall, Wall)

Problem is Shown {
  fn text(self) -> Text {
    match self {
      :too_few_corners => "a room needs at least three different corners"
      :walls_meet(a, b) => "the wall from {a.from} to {a.to} meets the wall from {b.from} to {b.to}"
    }
  }
}

// Why a pillar can't be in a room, with its index in the caller's list. These aren't cases of
// Problem, since a caller of `Room.new` would then have to match them too.
pub type PillarProblem =
  | pillar_has_too_few_corners(Int)
  // It's outside the outline, or inside another pillar.
  | pillar_out_of_place(Int)

PillarProblem is Shown {
  fn text(self) -> Text {
    match self {
      :pillar_has_too_few_corners(index) =>
        "the {ordinal(index + 1)} pillar needs at least three different corners"
      :pillar_out_of_place(index) =>
        "the {ordinal(index + 1)} pillar is outside the outline or inside another pillar"
    }
  }
}

fn ordinal(number: Int) -> Text {
  if number % 100 is 11..=13 { return "{number}th" }
  match number % 10 {
    1 => "{number}st"
    2 => "{number}nd"
    3 => "{number}rd"
    else => "{number}th"
  }
}
