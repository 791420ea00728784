// What it means for triangles to cover a room exactly, and why cutting off ears achieves it. Only
// claims and proofs use this.

import ./geometry { Place, Point, Triangle, Wall, cross, leftness }

// How many times the outline goes counterclockwise round a place. For a room that's 1 inside and 0
// outside, and it may be either on a wall.
pub spec fn winding(corners: [Point], place: Place) -> Int {
  if corners.size == 0 { 0 } else { crossings(corners, corners[0], place) }
}

// Counts how often a path, continued to `end`, crosses the ray that leads right from a place.
pub spec fn crossings(path: [Point], end: Point, place: Place) -> Int {
  last = path.last() else return 0
  crossings(path[..path.size - 1], last, place) + crossing(last, end, place)
}

// An upward crossing counts as 1, and a downward one as -1.
pub spec fn crossing(from: Point, to: Point, place: Place) -> Int {
  opaque
  signed_crossing(height(from, place), height(to, place), leftness(from, to, place))
}

pub spec fn signed_crossing(from_height: Int, to_height: Int, side: Int) -> Int {
  if from_height <= 0 < to_height and side > 0 { return 1 }
  if to_height <= 0 < from_height and side < 0 { return -1 }
  0
}

pub spec fn height(point: Point, place: Place) -> Int { point.y * place.scale - place.y }

// The place is inside the triangle, and not on its edge.
pub spec fn surrounds(triangle: Triangle, place: Place) -> Bool {
  opaque
  leftness(triangle.a, triangle.b, place) > 0
    and leftness(triangle.b, triangle.c, place) > 0
    and leftness(triangle.c, triangle.a, place) > 0
}

// The place is inside the triangle or on its edge.
pub spec fn holds(triangle: Triangle, place: Place) -> Bool {
  opaque
  leftness(triangle.a, triangle.b, place) >= 0
    and leftness(triangle.b, triangle.c, place) >= 0
    and leftness(triangle.c, triangle.a, place) >= 0
}

// With the room's winding for `count`, this says that a place in the room is in some triangle and
// inside at most one, and that a place outside the room is inside none.
pub spec fn is_covered(place: Place, triangles: [Triangle], count: Int) -> Bool {
  triangles.count(triangle => surrounds(triangle, place)) <= count
    and count <= triangles.count(triangle => holds(triangle, place))
}

// It has area and runs counterclockwise. Otherwise `holds` could be true of places far outside it.
pub spec fn is_proper(triangle: Triangle) -> Bool {
  cross(Wall { from: triangle.a, to: triangle.b }, Wall { from: triangle.a, to: triangle.c }) > 0
}

pub spec fn cover_exactly(triangles: [Triangle], corners: [Point]) -> Bool {
  triangles.all(is_proper) and every place: Place {
    if place.scale > 0 { is_covered(place, triangles, winding(corners, place)) }
  }
}

// The same, for the floor. Pillars run clockwise, so each takes 1 from the winding inside it.
pub spec fn cover_floor(triangles: [Triangle], corners: [Point], pillars: [List<Point>]) -> Bool {
  triangles.all(is_proper) and every place: Place {
    if place.scale > 0 {
      is_covered(
        place,
        triangles,
        winding(corners, place) + pillars.sum(pillar => winding(pillar, place)),
      )
    }
  }
}

// The walls from each corner to the next, and from the last back to the first.
pub spec fn walls_round(ring: [Point]) -> [Wall] {
  range_list(0, ring.size)
    .map(i => Wall { from: ring[i], to: ring[if i + 1 == ring.size { 0 } else { i + 1 }] })
}

// The triangles cover just what lies between the walls and a shortcut, which both lead to `end`.
pub spec fn fill_between(
  triangles: [Triangle],
  walls: [Point],
  shortcut: [Point],
  end: Point,
) -> Bool {
  opaque
  every place: Place {
    if place.scale > 0 {
      is_covered(place, triangles, crossings(walls, end, place) - crossings(shortcut, end, place))
    }
  }
}

// The shortcut skips its last corner, and the ear there joins the triangles.
pub proof fn cutting_off(triangles: [Triangle], walls: [Point], shortcut: [Point], end: Point) {
  require shortcut.size >= 2, fill_between(triangles, walls, shortcut, end)

  spec ear = Triangle { a: shortcut[shortcut.size - 2], b: shortcut[shortcut.size - 1], c: end }

  require is_proper(ear)

  claim fill_between(triangles + [ear], walls, shortcut[..shortcut.size - 1], end)

  shorter = shortcut[..shortcut.size - 1]
  prove every place: Place {
    if place.scale > 0 {
      is_covered(
        place,
        triangles + [ear],
        crossings(walls, end, place) - crossings(shorter, end, place),
      )
    }
  } by {
    cutting_an_ear(ear, place)
    prove crossings(shortcut, end, place)
      == crossings(shorter, ear.b, place) + crossing(ear.b, end, place)
  }
}

// Once the shortcut is just the last wall, walked backward, the triangles cover the whole room.
pub proof fn closing_up(triangles: [Triangle], corners: [Point]) {
  require corners.size > 0, triangles.all(is_proper)
  require fill_between(
    triangles,
    corners[..corners.size - 1],
    [corners[0]],
    corners[corners.size - 1],
  )
  claim cover_exactly(triangles, corners)
}

// Cutting the corner b off a path changes its crossings just for the places in that triangle.
pub proof fn cutting_an_ear(ear: Triangle, place: Place) {
  require place.scale > 0
  require is_proper(ear)

  spec change =
    crossing(ear.a, ear.b, place) + crossing(ear.b, ear.c, place) - crossing(ear.a, ear.c, place)
  claim (if surrounds(ear, place) { 1 } else { 0 })
    <= change
    <= (if holds(ear, place) { 1 } else { 0 })

  area = cross(Wall { from: ear.a, to: ear.b }, Wall { from: ear.a, to: ear.c })
  ab = leftness(ear.a, ear.b, place)
  bc = leftness(ear.b, ear.c, place)
  ca = leftness(ear.c, ear.a, place)
  a = height(ear.a, place)
  b = height(ear.b, place)
  c = height(ear.c, place)

  // The place is the average of the corners, weighted by how far it is from the opposite sides.
  // The signs of those weights and of the heights decide all three crossings.
  prove ab + bc + ca == area * place.scale
  prove a * bc + b * ca + c * ab == 0
  prove if a == 0 and b == 0 { ab == 0 }
}
