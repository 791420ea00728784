// What it means for a lamp to see a triangle. Only claims and proofs use this.
//
// The room is given as the triangles that cover it, which are called tiles here. A line of sight is
// clear if it never leaves them, so it may graze a corner or run along a wall.

import ./cover { holds }
import ./geometry { Place, Point, Triangle, leftness }

// Every straight line from the lamp to a place in the triangle, or on its edge, stays in the room.
pub spec fn sees_whole(tiles: [Triangle], lamp: Place, triangle: Triangle) -> Bool {
  opaque
  lamp.scale > 0 and every target: Place {
    if target.scale > 0 and holds(triangle, target) { sees(tiles, lamp, target) }
  }
}

pub spec fn sees(tiles: [Triangle], lamp: Place, target: Place) -> Bool {
  every weights: Weights {
    if weights.are_valid() { is_in_room(tiles, average(lamp, target, weights)) }
  }
}

pub spec fn is_in_room(tiles: [Triangle], place: Place) -> Bool {
  opaque
  any tile in tiles { holds(tile, place) }
}

pub spec data Weights { first: Int, second: Int }

pub spec fn Weights.are_valid(self) -> Bool {
  @first >= 0 and @second >= 0 and @first + @second > 0
}

// With valid weights, these averages are all the places on the line between two, and its ends.
pub spec fn average(first: Place, second: Place, weights: Weights) -> Place {
  opaque
  Place {
    x: weights.first * first.x + weights.second * second.x,
    y: weights.first * first.y + weights.second * second.y,
    scale: weights.first * first.scale + weights.second * second.scale,
  }
}

pub proof fn averaging(from: Point, to: Point, first: Place, second: Place, weights: Weights) {
  claim leftness(from, to, average(first, second, weights))
    == weights.first * leftness(from, to, first) + weights.second * leftness(from, to, second)
}

pub proof fn reordering(tiles: [Triangle], reordered: [Triangle]) {
  require is_permutation(reordered, tiles)
  claim every lamp: Place {
    every triangle: Triangle {
      if sees_whole(tiles, lamp, triangle) { sees_whole(reordered, lamp, triangle) }
    }
  }
}
