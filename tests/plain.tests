// Slow, obvious geometry for small coordinates, which calls none of the package's code.

import lamps { Point, Position, Triangle, Wall }

// Twice the area of a triangle, which is negative if it runs clockwise.
pub fn area(a: Point, b: Point, c: Point) -> Int {
  a.x * b.y - b.x * a.y + b.x * c.y - c.x * b.y + c.x * a.y - a.x * c.y
}

pub fn walls(outline: [Point]) -> List<Wall> {
  List.filled_by(outline.size, i => Wall { from: outline[i], to: outline[(i + 1) % outline.size] })
}

pub fn outline_area(outline: [Point]) -> Int {
  walls(outline).sum(wall => area(outline[0], wall.from, wall.to))
}

fn is_on(wall: Wall, point: Point) -> Bool {
  min(wall.from.x, wall.to.x) <= point.x <= max(wall.from.x, wall.to.x)
    and min(wall.from.y, wall.to.y) <= point.y <= max(wall.from.y, wall.to.y)
    and area(wall.from, wall.to, point) == 0
}

fn cross_each_other(a: Wall, b: Wall) -> Bool {
  area(a.from, a.to, b.from).sign() * area(a.from, a.to, b.to).sign() < 0
    and area(b.from, b.to, a.from).sign() * area(b.from, b.to, a.to).sign() < 0
}

fn share_a_point(a: Wall, b: Wall) -> Bool {
  cross_each_other(a, b) or is_on(a, b.from) or is_on(a, b.to) or is_on(b, a.from) or is_on(b, a.to)
}

// Whether walls number i and j share more than a corner that joins them.
pub fn clash(all: [Wall], i: Int, j: Int) -> Bool {
  if (i + 1) % all.size == j {
    return is_on(all[i], all[j].to) or is_on(all[j], all[i].from)
  }

  if (j + 1) % all.size == i { return clash(all, j, i) }
  i != j and share_a_point(all[i], all[j])
}

pub fn is_simple(outline: [Point]) -> Bool {
  all = walls(outline)
  for i in 0..all.size {
    for j in 0..i {
      if clash(all, i, j) { return false }
    }
  }

  all.size >= 3
}

pub fn scaled(outline: [Point], factor: Int) -> List<Point> {
  outline.map(point => Point { x: point.x * factor, y: point.y * factor })
}

// Whether a point is in the room or on a wall, by counting the walls to its right.
fn contains(all: [Wall], point: Point) -> Bool {
  crossings = all.count(wall => {
    (low, high) = if wall.from.y < wall.to.y { (wall.from, wall.to) } else { (wall.to, wall.from) }
    low.y <= point.y < high.y and area(low, high, point) > 0
  })

  crossings % 2 == 1 or all.any(wall => is_on(wall, point))
}

// Whether the straight line between two points never leaves the room.
pub fn sees(outline: [Point], from: Point, to: Point) -> Bool {
  line = Wall { from, to }
  if walls(outline).any(wall => cross_each_other(wall, line)) { return false }

  // It can only leave at a corner, so the middle of each stretch between those speaks for the rest.
  stops = (outline.filter(corner => is_on(line, corner)) + [from, to]).sorted_by(p => (p.x, p.y))
  doubled = walls(scaled(outline, 2))
  for i in 1..stops.size {
    middle = Point { x: stops[i - 1].x + stops[i].x, y: stops[i - 1].y + stops[i].y }
    if not contains(doubled, middle) { return false }
  }

  true
}

// Whether one of `near`'s sides has all of `far` beyond it.
fn fences_off(near: Triangle, far: Triangle) -> Bool {
  walls([near.a, near.b, near.c]).any(side => {
    [far.a, far.b, far.c].all(corner => area(side.from, side.to, corner) <= 0)
  })
}

// Whether the triangles are in the room, don't overlap, and have the room's area between them.
pub fn cover_exactly(outline: [Point], triangles: [Triangle]) -> Bool {
  for i, one in triangles {
    if area(one.a, one.b, one.c) <= 0 { return false }
    if not walls([one.a, one.b, one.c]).all(side => sees(outline, side.from, side.to)) {
      return false
    }

    if not triangles[..i].all(other => fences_off(one, other) or fences_off(other, one)) {
      return false
    }
  }

  triangles.sum(one => area(one.a, one.b, one.c)) == outline_area(outline).abs()
}

// The place (x / scale, y / scale), in lowest terms.
pub data Place { x: Int, y: Int, scale: Int }

fn place(x: Int, y: Int, scale: Int) -> Place {
  common = x.gcd(y).gcd(scale) * scale.sign()
  Place { x: x / common, y: y / common, scale: scale / common }
}

pub fn place_of(position: Position) -> Place {
  parts = [
    position.x.numerator,
    position.x.denominator,
    position.y.numerator,
    position.y.denominator,
  ].map(part => part.to_int() else panic("the room is small"))
  place(parts[0] * parts[3], parts[2] * parts[1], parts[1] * parts[3])
}

// Whether no wall has the place on its outer side.
fn is_within_walls(outline: [Point], spot: Place) -> Bool {
  direction = outline_area(outline).sign()
  walls(scaled(outline, spot.scale)).all(wall => {
    area(wall.from, wall.to, Point { x: spot.x, y: spot.y }).sign() != -direction
  })
}

// The corners of the region for a single lamp, found by trying wherever two walls' lines meet.
pub fn region_corners(outline: [Point]) -> Set<Place> {
  var found = Set<Place>()
  for one in walls(outline) {
    for other in walls(outline) {
      near = area(other.from, other.to, one.from)
      far = area(other.from, other.to, one.to)
      if near <= far { continue }
      spot =
        place(one.to.x * near - one.from.x * far, one.to.y * near - one.from.y * far, near - far)
      if is_within_walls(outline, spot) { found.add(spot) }
    }
  }

  found
}

// A place that sees three corners of a triangle sees all of it, since a room has no holes.
pub fn sees_all(outline: [Point], spot: Place, corners: [Point]) -> Bool {
  room = scaled(outline, spot.scale)
  scaled(corners, spot.scale).all(corner => sees(room, Point { x: spot.x, y: spot.y }, corner))
}
