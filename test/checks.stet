// Slow and obvious checks on the lamps of a large room, for the scripts.

import lamps { Lamp, Point, Room, Triangle }
import ./shapes { at }

// Every line of sight is checked up to this many corners, and an even sample beyond it.
const fully_checked_size = 10_000

// Every nearer lamp is tried on an even sample of up to this many triangles.
const nearest_sample_size = 200

// A product of two Ints always fits, and testing that would take half of the scripts' time.
pub fn twice_area(a: Point, b: Point, c: Point) -> i128 {
  i128(b.x - a.x) *% i128(c.y - a.y) - i128(b.y - a.y) *% i128(c.x - a.x)
}

// Whether a line from a corner toward a point starts into the room, or along a wall.
fn leads_inward(corners: [Point], number: Int, toward: Point) -> Bool {
  before = corners[(number + corners.size - 1) % corners.size]
  corner = corners[number]
  after = corners[(number + 1) % corners.size]
  is_inside_before = twice_area(before, corner, toward) >= 0
  is_inside_after = twice_area(corner, after, toward) >= 0
  if twice_area(before, corner, after) > 0 {
    is_inside_before and is_inside_after
  } else {
    is_inside_before or is_inside_after
  }
}

// Whether the line to a corner stays in the room. To leave, it has to cross a wall, or slip out at
// a corner that it touches. This only looks at the walls, and not at the triangles.
fn sees(corners: [Point], from: Point, to: Point) -> Bool {
  (left, right) = (min(from.x, to.x), max(from.x, to.x))
  (bottom, top) = (min(from.y, to.y), max(from.y, to.y))
  for number, corner in corners {
    next = corners[if number + 1 == corners.size { 0 } else { number + 1 }]
    if max(corner.x, next.x) < left or min(corner.x, next.x) > right { continue }
    if max(corner.y, next.y) < bottom or min(corner.y, next.y) > top { continue }

    side = twice_area(from, to, corner).sign()
    if side == 0 and left <= corner.x <= right and bottom <= corner.y <= top {
      if not (leads_inward(corners, number, from) and leads_inward(corners, number, to)) {
        return false
      }
    } else if side * twice_area(from, to, next).sign() < 0
        and twice_area(corner, next, from).sign() * twice_area(corner, next, to).sign() < 0 {
      return false
    }
  }

  true
}

// Whether the pillar is wholly within the triangle that a side spans with the lamp.
fn shades(pillar: [Point], lamp: Point, from: Point, to: Point) -> Bool {
  twice_area(lamp, from, to) > 0 and pillar.all(corner => {
    twice_area(lamp, from, corner) >= 0
      and twice_area(from, to, corner) >= 0
      and twice_area(to, lamp, corner) >= 0
  })
}

// A place that sees three corners of a triangle sees all of it, unless a pillar stands between
// those lines.
pub fn lights(room: Room, lamp: Point, triangle: Triangle) -> Bool {
  Triangle { a, b, c } = triangle
  [(a, b), (b, c), (c, a)].all(((from, to)) => {
    sees(room.corners, lamp, from)
      and room.pillars.all(
        pillar => sees(pillar, lamp, from) and not shades(pillar, lamp, from, to)
      )
  })
}

pub fn position_of(lamp: Lamp) -> Point {
  lamp.position.to_point() else panic("these rooms' lamps have whole coordinates")
}

// A lamp whose position is a Point.
data Share { position: Point, triangles: List<Triangle> }

fn share_of(lamp: Lamp, stretch: Int) -> Share {
  Share {
    position: shrunk(position_of(lamp), stretch),
    triangles: lamp.triangles.map(one => Triangle {
      a: shrunk(one.a, stretch),
      b: shrunk(one.b, stretch),
      c: shrunk(one.c, stretch),
    }),
  }
}

fn shrunk(point: Point, stretch: Int) -> Point {
  if point.x % stretch != 0 or point.y % stretch != 0 { panic("a point isn't a corner") }
  at(point.x / stretch, point.y / stretch)
}

fn check_sight(room: Room, placed: [Share]) {
  stride = room.walls().size.ceil_div(fully_checked_size).pow(2)
  var count = 0
  for lamp in placed {
    for triangle in lamp.triangles {
      if count % stride == 0 and not lights(room, lamp.position, triangle) {
        panic("a triangle is hidden from its lamp")
      }

      count += 1
    }
  }
}

// A tie goes by x, and then by y.
fn rank(lamp: Point, triangle: Triangle) -> (i128, Point) {
  squares = [triangle.a, triangle.b, triangle.c].map(corner => {
    i128(corner.x - lamp.x) * (corner.x - lamp.x) + i128(corner.y - lamp.y) * (corner.y - lamp.y)
  })

  (squares.max() else panic("a triangle has corners"), lamp)
}

fn check_nearest(room: Room, placed: [Share]) {
  positions = placed.map(lamp => lamp.position)
  stride = placed.sum(lamp => lamp.triangles.size).ceil_div(nearest_sample_size)
  var count = 0
  for number, lamp in placed {
    for triangle in lamp.triangles {
      count += 1
      if count % stride != 0 { continue }
      own = rank(positions[number], triangle)
      if positions.any(other => rank(other, triangle) < own and lights(room, other, triangle)) {
        panic("a nearer lamp sees the triangle")
      }
    }
  }
}

// The lamps are for this room with its coordinates multiplied by `stretch`. They're shrunk again
// first, since the checks' arithmetic would overflow.
pub fn check_lamps(room: Room, stretched: [Lamp], stretch: Int) {
  placed = stretched.map(lamp => share_of(lamp, stretch))
  outline = room.corners[..]
  var unlit: i128 = 0
  for wall in room.walls() { unlit += twice_area(outline[0], wall.from, wall.to) }
  for lamp in placed {
    for triangle in lamp.triangles { unlit -= twice_area(triangle.a, triangle.b, triangle.c) }
  }

  if unlit != 0 { panic("the triangles' area isn't the room's") }
  size = room.walls().size + 2 * room.pillars.size
  if placed.sum(lamp => lamp.triangles.size) != size - 2 { panic("a triangle is missing") }
  if 3 * placed.size > size { panic("there are too many lamps") }
  check_sight(room, placed)
  check_nearest(room, placed)
}

// This tries every other lamp on a lamp's triangles, so it's for smaller rooms.
pub fn check_none_is_needless(room: Room) {
  placed = lamps.place(room)
  positions = placed.map(position_of)
  for number, lamp in placed {
    others = positions[..number] + positions[number + 1..]
    if lamp.triangles.all(triangle => others.any(other => lights(room, other, triangle))) {
      panic("a lamp could be removed")
    }
  }
}
