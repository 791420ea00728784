// Finds a triangulation, by Hertel and Mehlhorn's sweep.
//
// Between two walls on the sweep line, the part that isn't yet cut into triangles is bounded by a
// chain of corners from each wall's left end to the latest corner between them. A new corner cuts
// off all that it can see of both chains, as in building a convex hull.

import ./geometry { Point, turn }
import ./part { Part }
import ./room { Room, previous, wall }

// For each corner, how many triangles have it as their highest-numbered one. That's enough to
// describe the whole triangulation, and mesh.stet builds it from there.
pub fn count_ears(room: Room) -> List<Int> {
  corners = room.corners[..]
  var ear_counts = List.filled(corners.size, 0)
  var chains = List.filled(corners.size, List<Int>())  // Empty until the sweep reaches the wall.
  for stop in room.stops {
    for number in [previous(corners, stop.corner), stop.corner] {
      extend(corners, number, stop.corner, edit chains[number], edit ear_counts)
    }

    // These walls matter only if they face the corner, with the room's inside in between.
    if stop.below is some(number) and is_floor(corners, number) {
      extend(corners, number, stop.corner, edit chains[number], edit ear_counts)
    }

    if stop.above is some(number) and not is_floor(corners, number) {
      extend(corners, number, stop.corner, edit chains[number], edit ear_counts)
    }
  }

  ear_counts
}

// The same, for triangles that each lie within one of these parts, which make up the room.
pub fn count_ears_by_part(room: Room, parts: [Part]) -> List<Int> {
  var ear_counts = List.filled(room.corners.size, 0)
  for part in parts {
    outline = part.corners.map(corner => room.corners[corner])
    small = Room(outline) catch _ { panic("a part is a simple polygon") }
    for place, count in count_ears(small) { ear_counts[part.corners[place]] += count }
  }

  ear_counts
}

// Whether the room is above this wall.
fn is_floor(corners: [Point], number: Int) -> Bool {
  found = wall(corners, number)
  found.from < found.to
}

// Adds a corner to a wall's chain, and counts the triangles that this cuts off.
fn extend(
  corners: [Point],
  number: Int,
  corner: Int,
  edit chain: List<Int>,
  edit ear_counts: [Int],
) {
  while chain.size >= 2 {
    older = chain[chain.size - 2]
    newer = chain[chain.size - 1]
    bend = turn(corners[older], corners[newer], corners[corner])
    if bend != (if is_floor(corners, number) { :right } else { :left }) { break }
    ear_counts[max(max(older, newer), corner)] += 1
    chain.pop()
  }

  chain.push(corner)
}
