// Why a lamp that's on the inner side of every wall sees the whole room. Only claims and proofs use
// this.
//
// On the way from a target toward such a lamp, walls are only ever crossed inward, so the outline's
// winding never drops.

import ../cover {
  cover_exactly, crossing, crossings, height, holds, is_proper, signed_crossing, surrounds, winding,
}
import ../geometry { Place, Point, Triangle, Wall, cross, leftness }
import ../visibility { Weights, average, averaging, is_in_room, sees, sees_whole }

pub spec fn faces_every_wall(corners: [Point], lamp: Place) -> Bool {
  corners.size > 0 and lamp.scale > 0 and faces_path(corners, corners[0], lamp)
}

spec fn faces_path(path: [Point], end: Point, lamp: Place) -> Bool {
  every i in 0..path.size {
    leftness(path[i], if i + 1 < path.size { path[i + 1] } else { end }, lamp) >= 0
  }
}

pub proof fn seeing_everything(tiles: [Triangle], corners: [Point], lamp: Place) {
  require cover_exactly(tiles, corners), faces_every_wall(corners, lamp)
  claim every tile in tiles { sees_whole(tiles, lamp, tile) }

  prove every tile in tiles { sees_whole(tiles, lamp, tile) } by {
    prove every target: Place {
      if target.scale > 0 and holds(tile, target) { sees(tiles, lamp, target) }
    } by {
      prove every weights: Weights {
        if weights.are_valid() { is_in_room(tiles, average(lamp, target, weights)) }
      } by {
        seeing_a_place(tiles, corners, lamp, tile, target, weights)
      }
    }
  }
}

// The winding says nothing certain about a tile's edge. So this aims a little toward the tile's
// middle, by so little that a line of sight that had left the room would still be out of it.
proof fn seeing_a_place(
  tiles: [Triangle],
  corners: [Point],
  lamp: Place,
  tile: Triangle,
  target: Place,
  weights: Weights,
) {
  require cover_exactly(tiles, corners), faces_every_wall(corners, lamp), tiles.has(tile)
  require target.scale > 0, holds(tile, target), weights.are_valid()
  claim is_in_room(tiles, average(lamp, target, weights))

  place = average(lamp, target, weights)
  middle = middle_of(tile)
  weight = outweighing(tiles, middle)
  toward_middle = Weights { first: weight * weights.second, second: 1 }
  toward_lamp = Weights { first: weight * weights.first, second: 1 }
  inner = average(target, middle, toward_middle)
  nearby = average(lamp, inner, toward_lamp)
  moving_inside(tile, target, toward_middle.first)
  prove winding(corners, inner) > 0
  approaching(corners, corners[0], lamp, inner, toward_lamp.first)
  prove winding(corners, nearby) > 0
  prove is_in_room(tiles, nearby)

  // The place on the new line of sight is the old one, moved a little toward the middle.
  prove nearby == average(place, middle, Weights { first: weight, second: 1 })
  barely_moving(tiles, place, middle)
}

spec fn middle_of(tile: Triangle) -> Place {
  Place { x: tile.a.x + tile.b.x + tile.c.x, y: tile.a.y + tile.b.y + tile.c.y, scale: 3 }
}

proof fn moving_inside(tile: Triangle, target: Place, weight: Int) {
  require is_proper(tile), holds(tile, target), weight >= 0
  claim surrounds(tile, average(target, middle_of(tile), Weights { first: weight, second: 1 }))

  middle = middle_of(tile)
  weights = Weights { first: weight, second: 1 }
  area = cross(Wall { from: tile.a, to: tile.b }, Wall { from: tile.a, to: tile.c })
  prove leftness(tile.a, tile.b, middle) == area
  prove leftness(tile.b, tile.c, middle) == area
  prove leftness(tile.c, tile.a, middle) == area

  // The target is outside no side, and the middle is strictly inside each.
  prove surrounds(tile, average(target, middle, weights)) by {
    averaging(tile.a, tile.b, target, middle, weights)
    averaging(tile.b, tile.c, target, middle, weights)
    averaging(tile.c, tile.a, target, middle, weights)
  }
}

// A weight that's greater than the place's distance from any tile's side.
spec fn outweighing(tiles: [Triangle], place: Place) -> Int {
  claim result > 0
  claim every tile in tiles { result > reach(tile, place) }

  last = tiles.last() else return 1
  max(outweighing(tiles[..tiles.size - 1], place), reach(last, place) + 1)
}

spec fn reach(tile: Triangle, place: Place) -> Int {
  opaque
  max(
    leftness(tile.a, tile.b, place),
    max(leftness(tile.b, tile.c, place), leftness(tile.c, tile.a, place)),
  )
}

proof fn barely_moving(tiles: [Triangle], place: Place, toward: Place) {
  spec weights = Weights { first: outweighing(tiles, toward), second: 1 }
  spec nearby = average(place, toward, weights)

  require is_in_room(tiles, nearby)

  claim is_in_room(tiles, place)

  // A place that's outside one of a tile's sides stays outside that side.
  prove every tile in tiles {
    if holds(tile, nearby) { holds(tile, place) }
  } by {
    staying_outside(tile.a, tile.b, place, toward, weights.first)
    staying_outside(tile.b, tile.c, place, toward, weights.first)
    staying_outside(tile.c, tile.a, place, toward, weights.first)
  }
}

proof fn staying_outside(from: Point, to: Point, place: Place, toward: Place, weight: Int) {
  require weight > 0, weight > leftness(from, to, toward)

  spec weights = Weights { first: weight, second: 1 }
  claim if leftness(from, to, place) < 0 { leftness(from, to, average(place, toward, weights)) < 0 }
}

// The rays from the two places and the line between them fence off a strip. Whatever a path takes
// into the strip through one ray, it takes out through the other, or inward across that line.
proof fn approaching(path: [Point], end: Point, lamp: Place, target: Place, weight: Int) {
  require faces_path(path, end, lamp), lamp.scale > 0, target.scale > 0, weight >= 0
  decreases path.size

  spec weights = Weights { first: weight, second: 1 }
  spec nearer = average(lamp, target, weights)
  claim crossings(path, end, nearer) - crossings(path, end, target)
    >= in_strip(end, target, nearer) - in_strip(path.first() else end, target, nearer)

  if path.last() is some(last) {
    approaching(path[..path.size - 1], last, lamp, target, weight)

    // The lamp is on the wall's inner side, so moving toward it never crosses the wall outward.
    prove leftness(last, end, nearer) >= leftness(last, end, target)
    crossing_the_strip(last, end, target, nearer)
  }
}

// For a point that's in the strip, 1 if the second place is the lower, and -1 if it's the higher.
spec fn in_strip(point: Point, first: Place, second: Place) -> Int {
  opaque
  signed_crossing(height(point, first), height(point, second), offset(point, first, second))
}

// Positive if the point is left of the line from the first place to the second.
spec fn offset(point: Point, first: Place, second: Place) -> Int {
  (point.x * first.scale - first.x) * height(point, second)
    - (point.x * second.scale - second.x) * height(point, first)
}

proof fn crossing_the_strip(from: Point, to: Point, first: Place, second: Place) {
  require first.scale > 0, second.scale > 0
  require leftness(from, to, second) >= leftness(from, to, first)
  claim crossing(from, to, second) - crossing(from, to, first)
    >= in_strip(to, first, second) - in_strip(from, first, second)

  comparing_signs(
    View {
      from: height(from, first),
      to: height(to, first),
      side: leftness(from, to, first),
      scale: first.scale,
    },
    View {
      from: height(from, second),
      to: height(to, second),
      side: leftness(from, to, second),
      scale: second.scale,
    },
    offset(from, first, second),
    offset(to, first, second),
    to.y - from.y,
    second.y * first.scale - first.y * second.scale,
  )
}

// A wall as seen from a place: the heights of its ends, and which side the place is on.
spec data View { from: Int, to: Int, side: Int, scale: Int }

proof fn comparing_signs(
  first: View,
  second: View,
  from_offset: Int,
  to_offset: Int,
  wall_rise: Int,
  rise: Int,
) {
  require first.scale > 0, second.scale > 0, second.side >= first.side
  require first.to - first.from == wall_rise * first.scale
  require second.to - second.from == wall_rise * second.scale
  require first.from * second.scale - second.from * first.scale == rise
  require first.to * second.scale - second.to * first.scale == rise
  require first.side * second.from - second.side * first.from == wall_rise * from_offset
  require first.side * second.to - second.side * first.to == wall_rise * to_offset
  require to_offset * first.from - from_offset * first.to == first.side * rise
  require to_offset * second.from - from_offset * second.to == second.side * rise
  claim signed_crossing(second.from, second.to, second.side)
      - signed_crossing(first.from, first.to, first.side)
    >= signed_crossing(first.to, second.to, to_offset)
      - signed_crossing(first.from, second.from, from_offset)
}
