// Slow, obvious geometry for small coordinates, which calls none of the package's code.

import lamps { Point, Position, Triangle, Wall }
import ../test/floors { Floor }

// Twice the area of a triangle, which is negative if it runs clockwise.
pub fn area(a: Point, b: Point, c: Point) -> i128 { wedge(a, b) + wedge(b, c) + wedge(c, a) }

fn wedge(a: Point, b: Point) -> i128 { i128(a.x) * b.y - i128(b.x) * a.y }

pub fn walls(outline: [Point]) -> List<Wall> {
  List.filled_by(outline.size, i => Wall { from: outline[i], to: outline[(i + 1) % outline.size] })
}

pub fn outline_area(outline: [Point]) -> i128 {
  walls(outline).sum(wall => area(outline[0], wall.from, wall.to))
}

pub fn is_on(wall: Wall, point: Point) -> Bool {
  min(wall.from.x, wall.to.x) <= point.x <= max(wall.from.x, wall.to.x)
    and min(wall.from.y, wall.to.y) <= point.y <= max(wall.from.y, wall.to.y)
    and area(wall.from, wall.to, point) == 0
}

fn cross_each_other(a: Wall, b: Wall) -> Bool {
  area(a.from, a.to, b.from).sign() * area(a.from, a.to, b.to).sign() < 0
    and area(b.from, b.to, a.from).sign() * area(b.from, b.to, a.to).sign() < 0
}

pub fn share_a_point(a: Wall, b: Wall) -> Bool {
  cross_each_other(a, b) or is_on(a, b.from) or is_on(a, b.to) or is_on(b, a.from) or is_on(b, a.to)
}

// Whether walls number i and j share more than a corner that joins them.
pub fn clash(all: [Wall], i: Int, j: Int) -> Bool {
  if (i + 1) % all.size == j {
    return is_on(all[i], all[j].to) or is_on(all[j], all[i].from)
  }

  if (j + 1) % all.size == i { return clash(all, j, i) }
  i != j and share_a_point(all[i], all[j])
}

pub fn is_simple(outline: [Point]) -> Bool {
  all = walls(outline)
  for i in 0..all.size {
    for j in 0..i {
      if clash(all, i, j) { return false }
    }
  }

  all.size >= 3
}

// Whether two outlines have a point in common.
pub fn touch(one: [Point], other: [Point]) -> Bool {
  walls(one).any(a => walls(other).any(b => share_a_point(a, b)))
}

// For outlines that don't touch.
pub fn encloses(outer: [Point], inner: [Point]) -> Bool { contains(walls(outer), inner[0]) }

pub fn scaled(outline: [Point], factor: Int) -> List<Point> {
  outline.map(point => Point { x: point.x * factor, y: point.y * factor })
}

// Whether a point is in the room or on a wall, by counting the walls to its right.
fn contains(all: [Wall], point: Point) -> Bool {
  crossings = all.count(wall => {
    (low, high) = if wall.from.y < wall.to.y { (wall.from, wall.to) } else { (wall.to, wall.from) }
    low.y <= point.y < high.y and area(low, high, point) > 0
  })

  crossings % 2 == 1 or all.any(wall => is_on(wall, point))
}

pub fn floor_corners(floor: Floor) -> List<Point> {
  floor.outline + floor.pillars.flat_map(pillar => pillar)
}

fn floor_walls(floor: Floor) -> List<Wall> {
  walls(floor.outline) + floor.pillars.flat_map(pillar => walls(pillar))
}

// Whether the straight line between two points never leaves the floor.
pub fn sees(floor: Floor, from: Point, to: Point) -> Bool {
  line = Wall { from, to }
  if floor_walls(floor).any(wall => cross_each_other(wall, line)) { return false }

  // It can only leave at a corner, so the middle of each stretch between those speaks for the rest.
  touched = floor_corners(floor).filter(corner => is_on(line, corner))
  stops = (touched + [from, to]).sorted_by(stop => (stop.x, stop.y))
  doubled = floor_walls(floor.moved(point => Point { x: 2 * point.x, y: 2 * point.y }))
  for i in 1..stops.size {
    middle = Point { x: stops[i - 1].x + stops[i].x, y: stops[i - 1].y + stops[i].y }
    if not contains(doubled, middle) { return false }
  }

  true
}

// Whether some pillar is wholly within the triangle that these three points span.
fn has_pillar_within(floor: Floor, a: Point, b: Point, c: Point) -> Bool {
  floor.pillars.any(pillar => pillar.all(corner => contains(walls([a, b, c]), corner)))
}

// The lines to the triangle's corners have to be clear, and no pillar may stand between those.
pub fn lights(floor: Floor, lamp: Point, triangle: Triangle) -> Bool {
  walls([triangle.a, triangle.b, triangle.c]).all(
    side => sees(floor, lamp, side.from) and not has_pillar_within(floor, lamp, side.from, side.to)
  )
}

// Of these lamps, the nearest that lights the triangle. A tie goes by x, and then by y.
pub fn nearest_lamp(floor: Floor, lamps: [Point], triangle: Triangle) -> Point? {
  lamps
    .sorted_by(lamp => (squared_reach(lamp, triangle), lamp.x, lamp.y))
    .first_where(lamp => lights(floor, lamp, triangle))
}

fn squared_reach(lamp: Point, triangle: Triangle) -> Int {
  [triangle.a, triangle.b, triangle.c]
      .map(corner => (corner.x - lamp.x).pow(2) + (corner.y - lamp.y).pow(2))
      .max()
    else panic("a triangle has corners")
}

// Whether one of `near`'s sides has all of `far` beyond it.
fn fences_off(near: Triangle, far: Triangle) -> Bool {
  walls([near.a, near.b, near.c]).any(side => {
    [far.a, far.b, far.c].all(corner => area(side.from, side.to, corner) <= 0)
  })
}

// Whether the triangles are on the floor, don't overlap, and have its area between them.
pub fn cover_exactly(floor: Floor, triangles: [Triangle]) -> Bool {
  for i, one in triangles {
    if area(one.a, one.b, one.c) <= 0 or has_pillar_within(floor, one.a, one.b, one.c) {
      return false
    }

    if not walls([one.a, one.b, one.c]).all(side => sees(floor, side.from, side.to)) {
      return false
    }

    if not triangles[..i].all(other => fences_off(one, other) or fences_off(other, one)) {
      return false
    }
  }

  triangles.sum(one => area(one.a, one.b, one.c))
    == outline_area(floor.outline).abs() - floor.pillars.sum(pillar => outline_area(pillar).abs())
}

// The place (x / scale, y / scale), in lowest terms.
pub data Place { x: Int, y: Int, scale: Int }

fn place(x: Int, y: Int, scale: Int) -> Place {
  common = x.gcd(y).gcd(scale) * scale.sign()
  Place { x: x / common, y: y / common, scale: scale / common }
}

pub fn place_of(position: Position) -> Place {
  parts = [
    position.x.numerator,
    position.x.denominator,
    position.y.numerator,
    position.y.denominator,
  ].map(part => part.to_int() else panic("the room is small"))
  scale = parts[1] / parts[1].gcd(parts[3]) * parts[3]
  place(parts[0] * (scale / parts[1]), parts[2] * (scale / parts[3]), scale)
}

// Whether no wall has the place on its outer side.
fn is_within_walls(outline: [Point], spot: Place) -> Bool {
  direction = outline_area(outline).sign()
  walls(outline).all(wall => {
    leftward = i128(wall.to.x - wall.from.x) * (spot.y - wall.from.y * spot.scale)
    rightward = i128(wall.to.y - wall.from.y) * (spot.x - wall.from.x * spot.scale)
    (leftward - rightward) * direction >= 0
  })
}

// The corners of the region for a single lamp, found by trying wherever two walls' lines meet.
pub fn region_corners(outline: [Point]) -> Set<Place> {
  var found = Set<Place>()
  for one in walls(outline) {
    for other in walls(outline) {
      near = Int(area(other.from, other.to, one.from))
      far = Int(area(other.from, other.to, one.to))
      if near <= far { continue }
      spot =
        place(one.to.x * near - one.from.x * far, one.to.y * near - one.from.y * far, near - far)
      if is_within_walls(outline, spot) { found.add(spot) }
    }
  }

  found
}

// Where NOTES.md puts the lamp, in a room that one lamp can light.
pub fn single_lamp(outline: [Point]) -> Place {
  corners = if outline_area(outline) > 0 { copy outline } else { outline.reversed() }
  for corner in corners {
    if is_within_walls(outline, place(corner.x, corner.y, 1)) {
      return place(corner.x, corner.y, 1)
    }
  }

  middle = region_middle(corners)
  rounded = place(nearest(middle.x, middle.scale), nearest(middle.y, middle.scale), 1)
  if is_within_walls(outline, rounded) { rounded } else { middle }
}

// A tie goes to the even number.
fn nearest(numerator: Int, denominator: Int) -> Int {
  below = numerator.floor_div(denominator)
  twice_rest = 2 * numerator.floor_mod(denominator)
  is_nearer_above = twice_rest > denominator or (twice_rest == denominator and below % 2 != 0)
  if is_nearer_above { below + 1 } else { below }
}

// Halfway from left to right, and there halfway up. The corners have to run counterclockwise.
fn region_middle(corners: [Point]) -> Place {
  var ends = region_corners(corners).keys()
  ends.sort_with((a, b) => a.x * b.scale < b.x * a.scale)
  between = halfway(ends[0], ends[ends.size - 1])

  // The upright line there enters and leaves the region where it meets some wall's line.
  var edges = List<Place>()
  for wall in walls(corners) {
    run = wall.to.x - wall.from.x
    if run == 0 { continue }
    climb = (wall.to.y - wall.from.y) * (between.x - wall.from.x * between.scale)
    spot = place(between.x * run, wall.from.y * run * between.scale + climb, between.scale * run)
    if is_within_walls(corners, spot) { edges.push_unique(spot) }
  }

  halfway(edges[0], edges[edges.size - 1])
}

fn halfway(a: Place, b: Place) -> Place {
  scale = a.scale / a.scale.gcd(b.scale) * b.scale
  (to_a, to_b) = (scale / a.scale, scale / b.scale)
  place(a.x * to_a + b.x * to_b, a.y * to_a + b.y * to_b, 2 * scale)
}

// A place that sees three corners of a triangle sees all of it, if the room has no pillars.
pub fn sees_all(outline: [Point], spot: Place, corners: [Point]) -> Bool {
  room = Floor { outline: scaled(outline, spot.scale) }
  scaled(corners, spot.scale).all(corner => sees(room, Point { x: spot.x, y: spot.y }, corner))
}
