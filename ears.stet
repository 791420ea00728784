// Finds a triangulation, by Hertel and Mehlhorn's sweep.
//
// Between two walls on the sweep line, the part that isn't yet cut into triangles is bounded by a
// chain of corners from each wall's left end to the latest corner between them. A new corner cuts
// off all that it can see of both chains, as in building a convex hull.

import ./geometry { Point, Turn, turn }
import ./part { Part }
import ./room { Room }

// Calls `visit` with the numbers of each triangle's corners, counterclockwise.
fn each_triangle(room: Room, visit: fn([Int; 3])) {
  boundary = room.boundary

  // Each is empty until the sweep reaches its wall.
  var chains = List.filled(boundary.corners.size, List<Int>())
  for stop in room.stops {
    for number in [boundary.previous(stop.corner), stop.corner] {
      bend = if boundary.has_floor_above(number) { Turn.right } else { Turn.left }
      extend_chain(boundary.corners, edit chains[number], stop.corner, bend, visit)
    }

    // These walls matter only if they face the corner, with the room's inside in between.
    if stop.below is some(number) and boundary.has_floor_above(number) {
      extend_chain(boundary.corners, edit chains[number], stop.corner, :right, visit)
    }

    if stop.above is some(number) and not boundary.has_floor_above(number) {
      extend_chain(boundary.corners, edit chains[number], stop.corner, :left, visit)
    }
  }
}

pub fn list_triangles(room: Room) -> List<[Int; 3]> {
  var triangles = List<[Int; 3]>()
  each_triangle(room, corners => triangles.push(corners))
  triangles
}

// For each corner, how many triangles have it as their highest-numbered one. That's enough to
// describe the whole triangulation of a room without pillars, and mesh.stet builds it from there.
pub fn count_ears(room: Room) -> List<Int> {
  var ear_counts = List.filled(room.corners.size, 0)
  each_triangle(room, ([a, b, c]) => { ear_counts[max(max(a, b), c)] += 1 })
  ear_counts
}

// The same, for triangles that each lie within one of these parts, which make up the room.
pub fn count_ears_by_part(room: Room, parts: [Part]) -> List<Int> {
  var ear_counts = List.filled(room.corners.size, 0)
  for part in parts {
    outline = part.corners.map(corner => room.corners[corner])
    small = Room(outline) catch _ { panic("a part is a simple polygon") }
    for place, count in count_ears(small) { ear_counts[part.corners[place]] += count }
  }

  ear_counts
}

// Adds a corner to a chain, and cuts off the triangles at its end that bend the given way.
pub fn extend_chain(
  corners: [Point],
  edit chain: List<Int>,
  corner: Int,
  bend: Turn,
  visit: fn([Int; 3]),
) {
  while chain.size >= 2 {
    older = chain[chain.size - 2]
    newer = chain[chain.size - 1]
    if turn(corners[older], corners[newer], corners[corner]) != bend { break }
    visit(if bend == :left { [older, newer, corner] } else { [newer, older, corner] })
    chain.pop()
  }

  chain.push(corner)
}
