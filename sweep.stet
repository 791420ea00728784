// Sweeps across a room's walls from left to right, to find any two that meet, and otherwise what's
// below and above each corner.

import ./boundary { Boundary }
import ./geometry { Point, Wall, turn }
import ./lineup { Lineup }

// A corner that the sweep came to, and the nearest walls straight below and above it.
pub data Stop { corner: Int, below: Int?, above: Int? }

// Two walls that meet where they shouldn't.
pub data Clash { walls: [Int; 2] }

// Shamos and Hoey's sweep. Corners with the same x are taken from the bottom up, as if the sweep
// line leaned a little, so an upright wall is no special case.
pub fn find_stops(boundary: Boundary) -> List<Stop> fails Clash {
  corners = boundary.corners[..]
  var order = List.filled_by(corners.size, corner => corner)
  order.sort_by(corner => corners[corner])

  var stops = List<Stop>()
  var crossed = Lineup()
  for rank, corner in order {
    if order.get(rank + 1) is some(twin) and corners[twin] == corners[corner] {
      fail Clash { walls: [corner, twin] }
    }

    stops.push(pass_corner(boundary, corner, edit crossed))
  }

  stops
}

// Replaces the walls that end at a corner with those that start there.
fn pass_corner(boundary: Boundary, corner: Int, edit crossed: Lineup) -> Stop fails Clash {
  point = boundary.corners[corner]
  crossed.move_above(number => level(boundary, number, point) == :above)
  while crossed.above() is some(number) and level(boundary, number, point) == :on {
    if number != corner and number != boundary.previous(corner) {
      fail Clash { walls: [number, corner] }
    }

    crossed.remove_above()
  }

  stop = Stop { corner, below: crossed.below(), above: crossed.above() }
  starting = walls_starting_at(boundary, corner)
  for number in starting { crossed.insert_below(number) }

  // Two walls are always neighbors on the sweep line before it reaches their crossing.
  for pair in [(stop.below, starting.first()), (crossed.below(), stop.above)] {
    if pair is (some(lower), some(upper))
        and straddles(boundary, lower, upper)
        and straddles(boundary, upper, lower) {
      fail Clash { walls: [lower, upper] }
    }
  }

  stop
}

// The walls whose left end is this corner, from the bottom up.
fn walls_starting_at(boundary: Boundary, corner: Int) -> List<Int> fails Clash {
  corners = boundary.corners[..]
  before = boundary.previous(corner)
  point = corners[corner]
  after = corners[boundary.next(corner)]
  match (corners[before] > point, after > point) {
    (false, false) => []
    (true, false) => [before]
    (false, true) => [corner]
    (true, true) => match level(boundary, before, after) {
      :above => [before, corner]
      :below => [corner, before]
      :on => fail Clash { walls: [before, corner] }
    }
  }
}

type Level = above | on | below

// Whether a point is above a wall's line, on it or below it.
fn level(boundary: Boundary, number: Int, point: Point) -> Level {
  Wall { from, to } = boundary.wall(number)
  match if from < to { turn(from, to, point) } else { turn(to, from, point) } {
    :left => :above
    :straight => :on
    :right => :below
  }
}

// Whether one wall has an end on each side of another wall's line.
fn straddles(boundary: Boundary, number: Int, other: Int) -> Bool {
  Wall { from, to } = boundary.wall(number)
  (level(boundary, other, from), level(boundary, other, to)) is (:above, :below) | (:below, :above)
}
