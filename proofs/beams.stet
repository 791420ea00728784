// Why light that's followed from tile to tile stays in the room. Only claims and proofs use this.
//
// Light enters a tile through its side from `a` to `b`, so `b` is on its right, and `c` is the far
// corner.

import ../cover { holds, is_proper }
import ../geometry { Place, Point, Triangle, Wall, cross, leftness }
import ../visibility { Weights, average, is_in_room, sees, sees_whole }

// What lies between two rays from a lamp, which go through `right` and `left`.
pub spec data Wedge { lamp: Point, right: Point, left: Point }

// Positive if the ray through `second` is left of the ray through `first`.
spec fn bend(lamp: Point, first: Point, second: Point) -> Int {
  opaque
  cross(Wall { from: lamp, to: first }, Wall { from: lamp, to: second })
}

// The same as `leftness`. Its algebra is kept out of the proofs that only need its sign.
spec fn side(from: Point, to: Point, place: Place) -> Int {
  opaque
  leftness(from, to, place)
}

spec fn Wedge.has(self, place: Place) -> Bool {
  side(@lamp, @right, place) >= 0 and side(@lamp, @left, place) <= 0
}

// Neither is flat, and both of this one's rays are within the other.
spec fn Wedge.is_part_of(self, outer: Wedge) -> Bool {
  @lamp == outer.lamp
    and bend(@lamp, @right, @left) > 0
    and bend(@lamp, outer.right, outer.left) > 0
    and bend(@lamp, outer.right, @right) >= 0
    and bend(@lamp, outer.right, @left) >= 0
    and bend(@lamp, outer.left, @right) <= 0
    and bend(@lamp, outer.left, @left) <= 0
}

// All of the wedge falls on a side, which leads from its right to its left, and up to there it's in
// the room.
pub spec fn Wedge.reaches(self, tiles: [Triangle], from: Point, to: Point) -> Bool {
  opaque
  @is_part_of(Wedge { lamp: @lamp, right: from, left: to }) and every place: Place {
    if place.scale > 0 and @has(place) and side(from, to, place) >= 0 { is_in_room(tiles, place) }
  }
}

// It's one of the tiles, though perhaps starting from another corner.
pub spec fn is_tile(tiles: [Triangle], tile: Triangle) -> Bool {
  opaque
  bend(tile.a, tile.b, tile.c) > 0 and every place: Place {
    if is_inside(tile, place) { is_in_room(tiles, place) }
  }
}

spec fn is_inside(tile: Triangle, place: Place) -> Bool {
  side(tile.a, tile.b, place) >= 0
    and side(tile.b, tile.c, place) >= 0
    and side(tile.c, tile.a, place) >= 0
}

pub spec fn turned(tile: Triangle, start: Int) -> Triangle {
  if start == 0 { return tile }
  if start == 1 {
    Triangle { a: tile.b, b: tile.c, c: tile.a }
  } else {
    Triangle { a: tile.c, b: tile.a, c: tile.b }
  }
}

pub proof fn turning(tiles: [Triangle], number: Int, start: Int, lamp: Place) {
  require 0 <= number < tiles.size, is_proper(tiles[number])

  spec tile = turned(tiles[number], start)
  claim is_tile(tiles, tile)
  claim tile.a != tile.b and tile.b != tile.c and tile.c != tile.a
  claim if sees_whole(tiles, lamp, tile) { sees_whole(tiles, lamp, tiles[number]) }
}

// A lamp at a tile's first corner sees all of it, and its light reaches the opposite side.
pub proof fn starting_out(tiles: [Triangle], tile: Triangle) {
  require is_tile(tiles, tile)
  claim sees_whole(tiles, tile.a.place(), tile)
  claim Wedge { lamp: tile.a, right: tile.b, left: tile.c }.reaches(tiles, tile.b, tile.c)

  lamp = tile.a.place()
  prove bend(tile.a, tile.b, tile.c) > 0
  prove bend(tile.a, tile.b, tile.b) == 0 and bend(tile.a, tile.c, tile.c) == 0
  prove side(tile.a, tile.b, lamp) == 0 and side(tile.c, tile.a, lamp) == 0
  prove side(tile.b, tile.c, lamp) == bend(tile.a, tile.b, tile.c)
  prove every target: Place {
    if target.scale > 0 and holds(tile, target) { sees(tiles, lamp, target) }
  } by {
    prove every weights: Weights {
      if weights.are_valid() { is_in_room(tiles, average(lamp, target, weights)) }
    } by {
      staying_on_one_side(tile.a, tile.b, lamp, target, weights)
      staying_on_one_side(tile.b, tile.c, lamp, target, weights)
      staying_on_one_side(tile.c, tile.a, lamp, target, weights)
    }
  }
}

// The light that passes right of the far corner reaches the tile's right side.
pub proof fn leaving_on_the_right(tiles: [Triangle], tile: Triangle, light: Wedge) {
  require is_tile(tiles, tile), light.reaches(tiles, tile.b, tile.a)
  require bend(light.lamp, light.right, tile.c) > 0

  spec left = if bend(light.lamp, light.left, tile.c) > 0 { light.left } else { tile.c }
  spec part = Wedge { lamp: light.lamp, right: light.right, left }
  claim part.reaches(tiles, tile.b, tile.c)

  exit = Wedge { lamp: light.lamp, right: tile.b, left: tile.c }
  facing_the_exits(tiles, tile, light)
  prove part.is_part_of(light) and part.is_part_of(exit)
  prove every place: Place {
    if place.scale > 0 and part.has(place) and side(tile.b, tile.c, place) >= 0 {
      is_in_room(tiles, place)
    }
  } by {
    widening(part, exit, place)
    going_through(tiles, tile, light, place)
  }
}

pub proof fn leaving_on_the_left(tiles: [Triangle], tile: Triangle, light: Wedge) {
  require is_tile(tiles, tile), light.reaches(tiles, tile.b, tile.a)
  require bend(light.lamp, light.left, tile.c) < 0

  spec right = if bend(light.lamp, light.right, tile.c) < 0 { light.right } else { tile.c }
  spec part = Wedge { lamp: light.lamp, right, left: light.left }
  claim part.reaches(tiles, tile.c, tile.a)

  exit = Wedge { lamp: light.lamp, right: tile.c, left: tile.a }
  facing_the_exits(tiles, tile, light)
  prove part.is_part_of(light) and part.is_part_of(exit)
  prove every place: Place {
    if place.scale > 0 and part.has(place) and side(tile.c, tile.a, place) >= 0 {
      is_in_room(tiles, place)
    }
  } by {
    widening(part, exit, place)
    going_through(tiles, tile, light, place)
  }
}

// If the light fills the entrance and takes in the far corner, the lamp sees all of the tile.
pub proof fn filling(tiles: [Triangle], tile: Triangle, lamp: Point) {
  spec light = Wedge { lamp, right: tile.b, left: tile.a }

  require is_tile(tiles, tile), light.reaches(tiles, tile.b, tile.a)
  require bend(lamp, tile.b, tile.c) >= 0, bend(lamp, tile.a, tile.c) <= 0

  claim sees_whole(tiles, lamp.place(), tile)

  prove side(lamp, tile.a, lamp.place()) == 0 and side(lamp, tile.b, lamp.place()) == 0
  prove side(tile.b, tile.c, lamp.place()) == bend(lamp, tile.b, tile.c)
  prove every target: Place {
    if target.scale > 0 and holds(tile, target) { sees(tiles, lamp.place(), target) }
  } by {
    prove is_inside(tile, target)
    weighing_corners(tile, lamp, tile.a, target)
    weighing_corners(tile, lamp, tile.b, target)
    prove every weights: Weights {
      if weights.are_valid() { is_in_room(tiles, average(lamp.place(), target, weights)) }
    } by {
      place = average(lamp.place(), target, weights)
      staying_on_one_side(lamp, tile.a, lamp.place(), target, weights)
      staying_on_one_side(lamp, tile.b, lamp.place(), target, weights)
      staying_on_one_side(tile.b, tile.c, lamp.place(), target, weights)
      staying_on_one_side(tile.c, tile.a, lamp.place(), target, weights)
      prove side(tile.b, tile.a, place) >= 0 or is_inside(tile, place)
    }
  }
}

// Light that leaves through a side does so from the inside.
proof fn facing_the_exits(tiles: [Triangle], tile: Triangle, light: Wedge) {
  require is_tile(tiles, tile), light.reaches(tiles, tile.b, tile.a)

  spec lamp = light.lamp
  claim light.is_part_of(Wedge { lamp, right: tile.b, left: tile.a })
  claim bend(tile.a, tile.b, tile.c) > 0
  claim every one: Point {
    every other: Point { bend(lamp, one, other) == -bend(lamp, other, one) }
  }

  claim if bend(lamp, light.right, tile.c) > 0 { bend(lamp, tile.b, tile.c) > 0 }
  claim if bend(lamp, light.left, tile.c) < 0 { bend(lamp, tile.c, tile.a) > 0 }

  passing_the_far_corner(tile, lamp, light.right)
  passing_the_far_corner(tile, lamp, light.left)
}

proof fn passing_the_far_corner(tile: Triangle, lamp: Point, ray: Point) {
  require bend(tile.a, tile.b, tile.c) > 0, bend(lamp, tile.b, tile.a) > 0
  require bend(lamp, tile.b, ray) >= 0, bend(lamp, tile.a, ray) <= 0
  claim if bend(lamp, ray, tile.c) > 0 { bend(lamp, tile.b, tile.c) > 0 }
  claim if bend(lamp, ray, tile.c) < 0 { bend(lamp, tile.c, tile.a) > 0 }

  entrance = bend(lamp, tile.b, tile.a)
  right_exit = bend(lamp, tile.b, tile.c)
  left_exit = bend(lamp, tile.c, tile.a)
  prove entrance * bend(lamp, ray, tile.c)
    == -right_exit * bend(lamp, tile.a, ray) - left_exit * bend(lamp, tile.b, ray)
}

// A lit place that's short of the side that its light leaves by is before the tile, or in it.
proof fn going_through(tiles: [Triangle], tile: Triangle, light: Wedge, place: Place) {
  require is_tile(tiles, tile), light.reaches(tiles, tile.b, tile.a)
  require place.scale > 0, light.has(place)

  spec lamp = light.lamp
  spec on_the_right = bend(lamp, tile.b, tile.c) > 0
    and side(lamp, tile.c, place) <= 0
    and side(tile.b, tile.c, place) >= 0
  spec on_the_left = bend(lamp, tile.c, tile.a) > 0
    and side(lamp, tile.c, place) >= 0
    and side(tile.c, tile.a, place) >= 0

  require on_the_right or on_the_left

  claim is_in_room(tiles, place)

  facing_the_exits(tiles, tile, light)
  widening(light, Wedge { lamp, right: tile.b, left: tile.a }, place)
  if side(tile.a, tile.b, place) > 0 {
    weighing_corners(tile, lamp, tile.a, place)
    weighing_corners(tile, lamp, tile.b, place)
    weighing_corners(tile, lamp, tile.c, place)
    prove bend(lamp, tile.a, tile.a) == 0
      and bend(lamp, tile.b, tile.b) == 0
      and bend(lamp, tile.c, tile.c) == 0
    prove is_inside(tile, place)
  }
}

proof fn widening(inner: Wedge, outer: Wedge, place: Place) {
  require inner.is_part_of(outer), inner.has(place)
  claim outer.has(place)

  lamp = inner.lamp
  corners = Triangle { a: lamp, b: inner.right, c: inner.left }
  weighing_corners(corners, lamp, outer.right, place)
  weighing_corners(corners, lamp, outer.left, place)
  prove bend(lamp, outer.right, lamp) == 0 and bend(lamp, outer.left, lamp) == 0
  prove side(inner.left, lamp, place) == -side(lamp, inner.left, place)
}

// A place is the average of a triangle's corners, weighted by how far it is from the opposite
// sides. So its distance from any line is that average of theirs.
proof fn weighing_corners(tile: Triangle, from: Point, to: Point, place: Place) {
  claim bend(tile.a, tile.b, tile.c) * side(from, to, place)
    == side(tile.b, tile.c, place) * bend(from, to, tile.a)
      + side(tile.c, tile.a, place) * bend(from, to, tile.b)
      + side(tile.a, tile.b, place) * bend(from, to, tile.c)
}

proof fn staying_on_one_side(
  from: Point,
  to: Point,
  first: Place,
  second: Place,
  weights: Weights,
) {
  require weights.are_valid()

  spec between = side(from, to, average(first, second, weights))
  claim if side(from, to, first) >= 0 and side(from, to, second) >= 0 { between >= 0 }
  claim if side(from, to, first) <= 0 and side(from, to, second) <= 0 { between <= 0 }
}
