// Which of two lamps is nearer to a triangle, exactly, whatever their coordinates.

import ./geometry { Point, Triangle }

spec fn squared_distance(from: Point, to: Point) -> Int {
  opaque
  (to.x - from.x) * (to.x - from.x) + (to.y - from.y) * (to.y - from.y)
}

// A lamp has to reach the triangle's farthest corner.
spec fn squared_reach(lamp: Point, triangle: Triangle) -> Int {
  max(
    squared_distance(lamp, triangle.a),
    max(squared_distance(lamp, triangle.b), squared_distance(lamp, triangle.c)),
  )
}

// A tie goes to the smaller x, and then to the smaller y.
pub spec fn is_nearer(lamp: Point, other: Point, triangle: Triangle) -> Bool {
  (squared_reach(lamp, triangle), lamp.x, lamp.y)
    < (squared_reach(other, triangle), other.x, other.y)
}

spec fn is_in_box(point: Point, low: Point, high: Point) -> Bool {
  low.x <= point.x <= high.x and low.y <= point.y <= high.y
}

// A lamp's bid for a triangle. The lowest wins.
pub type Bid { reach: Square, lamp: Point }

pub spec fn Bid.is_from(self, lamp: Point, triangle: Triangle) -> Bool {
  @lamp == lamp and @reach.stands_for(squared_reach(lamp, triangle))
}

spec fn Bid.is_at_most(self, lamp: Point, triangle: Triangle) -> Bool {
  @reach.value() <= squared_reach(lamp, triangle) and @lamp <= lamp
}

pub inline fn Bid.new(lamp: Point, triangle: Triangle) -> Bid {
  claim result.is_from(lamp, triangle)

  reach = Square.between(lamp, triangle.a)
    .larger(Square.between(lamp, triangle.b))
    .larger(Square.between(lamp, triangle.c))
  Bid { reach, lamp }
}

// No lamp in the box between these two corners has a better bid than this.
pub inline fn Bid.best_within(low: Point, high: Point, triangle: Triangle) -> Bid {
  claim if low == high { result.is_from(low, triangle) }
  claim every lamp: Point {
    if is_in_box(lamp, low, high) { result.is_at_most(lamp, triangle) }
  }

  reach = Square.to_box(triangle.a, low, high)
    .larger(Square.to_box(triangle.b, low, high))
    .larger(Square.to_box(triangle.c, low, high))
  Bid { reach, lamp: low }
}

pub inline fn Bid.beats(self, other: Bid) -> Bool {
  claim every triangle: Triangle {
    if @is_from(@lamp, triangle) and other.is_from(other.lamp, triangle) {
      result == is_nearer(@lamp, other.lamp, triangle)
    }
  }

  if @reach == other.reach { @lamp < other.lamp } else { @reach.is_under(other.reach) }
}

// The square of a distance. That may be nearly 2^129, so it's kept as a quarter, which fits an
// i128, and what's left over.
data Square { quarter: i128, rest: Int }

spec fn Square.value(self) -> Int { 4 * @quarter + @rest }

spec fn Square.stands_for(self, number: Int) -> Bool { @value() == number and 0 <= @rest < 4 }

inline fn Square.between(from: Point, to: Point) -> Square {
  claim result.stands_for(squared_distance(from, to))

  run = Square.along(from.x, to.x)
  rise = Square.along(from.y, to.y)
  Square { quarter: run.quarter + rise.quarter, rest: run.rest + rise.rest }
}

inline fn Square.to_box(from: Point, low: Point, high: Point) -> Square {
  claim 0 <= result.rest < 4
  claim if low == high { result.value() == squared_distance(from, low) }
  claim every point: Point {
    if is_in_box(point, low, high) { result.value() <= squared_distance(from, point) }
  }

  closest = Point { x: from.x.clamp(low.x, high.x), y: from.y.clamp(low.y, high.y) }

  // No other point of the box is closer along either axis.
  prove every point: Point {
    if is_in_box(point, low, high) {
      squared_distance(from, closest) <= squared_distance(from, point)
    }
  } by {
    squaring(closest.x - from.x, point.x - from.x)
    squaring(closest.y - from.y, point.y - from.y)
  }

  Square.between(from, closest)
}

proof fn squaring(near: Int, far: Int) {
  require 0 <= near <= far or far <= near <= 0
  claim near * near <= far * far
}

// The square of 2h + r is 4h(h + r) + r, if r is 0 or 1.
inline fn Square.along(from: Int, to: Int) -> Square {
  claim result.stands_for((to - from) * (to - from)) and result.rest <= 1

  gap = u64(i128(max(from, to)) - min(from, to))
  half = gap / 2
  Square { quarter: i128(half) *% i128(gap - half), rest: Int(gap % 2) }
}

inline fn Square.is_under(self, other: Square) -> Bool {
  @quarter < other.quarter or (@quarter == other.quarter and @rest < other.rest)
}

inline fn Square.larger(self, other: Square) -> Square {
  if @is_under(other) { other } else { self }
}
