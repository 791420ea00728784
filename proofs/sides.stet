// Why triangles cover the floor exactly if their sides pair up with each other and with the walls.
// Only claims and proofs use this.
//
// Each triangle's sides wind once round the places in it. A side and its twin cancel out, so all
// the triangles together wind round a place just as often as the walls do.

import ../cover {
  cover_floor, crossing, crossings, cutting_an_ear, is_covered, is_proper, walls_round, winding,
}
import ../geometry { Place, Point, Triangle, Wall }
import ../shape { crossing_backward }

// How often the walls cross the ray that leads right from a place, in whatever order they come.
spec fn flow(walls: [Wall], place: Place) -> Int {
  walls.sum(wall => crossing(wall.from, wall.to, place))
}

pub spec fn sides_of(triangles: [Triangle]) -> [Wall] {
  triangles.flat_map(triangle => triangle.sides())
}

pub spec fn all_backward(walls: [Wall]) -> [Wall] { walls.map(wall => wall.backward()) }

pub spec fn balance(triangles: [Triangle], walls: [Wall]) -> Bool {
  opaque
  every place: Place { flow(sides_of(triangles), place) == flow(walls, place) }
}

pub proof fn pairing_up(triangles: [Triangle], walls: [Wall]) {
  spec sides = sides_of(triangles) + all_backward(walls)

  require is_permutation(sides, all_backward(sides))

  claim balance(triangles, walls)

  // The sides' flow is the same backward, and also its own negative, so it's zero.
  prove every place: Place { flow(sides_of(triangles), place) == flow(walls, place) } by {
    permutation_sum(sides, all_backward(sides), wall => crossing(wall.from, wall.to, place))
    flowing_backward(sides, place)
    flowing_backward(walls, place)
  }
}

pub proof fn balancing(triangles: [Triangle], corners: [Point], pillars: [List<Point>]) {
  require triangles.all(is_proper)
  require balance(triangles, walls_round(corners) + pillars.flat_map(pillar => walls_round(pillar)))
  claim cover_floor(triangles, corners, pillars)

  prove every place: Place {
    if place.scale > 0 {
      is_covered(
        place,
        triangles,
        winding(corners, place) + pillars.sum(pillar => winding(pillar, place)),
      )
    }
  } by {
    flowing_round_triangles(triangles, place)
    flowing_round(corners, place)
    flowing_round_pillars(pillars, place)
  }
}

proof fn flowing_backward(walls: [Wall], place: Place) {
  decreases walls.size
  claim flow(all_backward(walls), place) == -flow(walls, place)

  if walls.last() is some(last) { flowing_backward(walls[..walls.size - 1], place) }
}

proof fn flowing_round_triangles(triangles: [Triangle], place: Place) {
  require triangles.all(is_proper), place.scale > 0
  decreases triangles.size
  claim is_covered(place, triangles, flow(sides_of(triangles), place))

  if triangles.last() is some(last) {
    flowing_round_triangles(triangles[..triangles.size - 1], place)
    cutting_an_ear(last, place)
    crossing_backward(last.a, last.c, place)
  }
}

proof fn flowing_round_pillars(pillars: [List<Point>], place: Place) {
  decreases pillars.size
  claim flow(pillars.flat_map(pillar => walls_round(pillar)), place)
    == pillars.sum(pillar => winding(pillar, place))

  if pillars.last() is some(last) {
    flowing_round_pillars(pillars[..pillars.size - 1], place)
    flowing_round(last, place)
  }
}

proof fn flowing_round(ring: [Point], place: Place) {
  claim flow(walls_round(ring), place) == winding(ring, place)

  if ring.size > 0 { flowing_along(ring, ring.size, place) }
}

proof fn flowing_along(ring: [Point], count: Int, place: Place) {
  require 0 <= count <= ring.size, ring.size > 0
  decreases count
  claim flow(walls_round(ring)[..count], place)
    == crossings(ring[..count], ring[if count == ring.size { 0 } else { count }], place)

  if count > 0 { flowing_along(ring, count - 1, place) }
}
