// A room, which is only made if its outline is a simple polygon and any pillars stand apart on its
// floor.

import ./boundary { Boundary }
import ./geometry { Point, Turn, Wall, turn }
import ./cover { walls_round }
import ./problem { PillarProblem, Problem }
import ./shape { is_tidied, tidying_keeps_the_shape, without_repeats }
import ./sweep { Stop, find_stops }

// A simple polygon, less any pillars. The floor is on the left of every wall.
pub type Room {
  pub readonly corners: List<Point>,        // The outline's, counterclockwise.
  pub readonly pillars: List<List<Point>>,  // Each one's corners, clockwise.
  internal readonly boundary: Boundary,     // Ring 0 is the outline, and the pillars follow.
  internal readonly stops: List<Stop>,      // One for each of its corners, from left to right.
} where corners.size >= 3

// The outline may run either way round. A corner that's given twice in a row counts once, and so
// does a first corner that's repeated at the end.
pub fn Room.new(outline: [Point]) -> Room fails Problem {
  // The room has the caller's corners in the caller's order, or its reverse, and so the same shape.
  claim if succeeds { is_tidied(result.corners, outline) }
  claim if succeeds {
    result.corners.size <= outline.size and result.pillars.is_empty()
  }

  claim (fails :too_few_corners) == (without_repeats(outline).size < 3)

  outer = Ring.of(outline, :left) else fail Problem.too_few_corners
  Room.of_rings([outer])
}

// Each pillar is solid, and is given just like the outline.
pub fn Room.with_pillars(outline: [Point], pillars: [List<Point>]) -> Room
    fails Problem | PillarProblem {
  // The room has the caller's outline, and the caller's pillars in the caller's order.
  claim if succeeds { is_tidied(result.corners, outline) }
  claim if succeeds {
    result.pillars.size == pillars.size
      and every i, pillar in pillars { is_tidied(result.pillars[i], pillar) }
  }

  // Too few corners are refused before anything else, and the first polygon with that fault is
  // named.
  claim (fails Problem.too_few_corners) == (without_repeats(outline).size < 3)
  claim every index, pillar in pillars {
    (fails PillarProblem.pillar_has_too_few_corners(index))
      == (without_repeats(outline).size >= 3
        and without_repeats(pillar).size < 3
        and every earlier in pillars[..index] { without_repeats(earlier).size >= 3 })
  }

  var rings: List<Ring> = [Ring.of(outline, :left) else fail Problem.too_few_corners]
  for index, pillar in pillars {
    invariant rings.size == index + 1 and is_tidied(rings[0].corners, outline)
    invariant every i in 0..index {
      is_tidied(rings[i + 1].corners, pillars[i]) and without_repeats(pillars[i]).size >= 3
    }

    rings.push(Ring.of(pillar, :right) else fail PillarProblem.pillar_has_too_few_corners(index))
  }

  room = Room.of_rings(rings)
  if room.first_pillar_out_of_place() is some(index) {
    fail PillarProblem.pillar_out_of_place(index)
  }

  room
}

// An outline's or a pillar's corners, and whether they were given in the opposite order.
data Ring { corners: List<Point>, is_reversed: Bool }

// Drops the repeats, and has the corners go round the given way. Returns none if too few are left.
fn Ring.of(given: [Point], way_round: Turn) -> Ring? {
  claim (result is none) == (without_repeats(given).size < 3)
  claim if result is some(ring) { is_tidied(ring.corners, given) }

  var corners = copy given
  corners.dedup()
  if corners.size > 1 and corners[0] == corners[corners.size - 1] { corners.pop() }
  if corners.size < 3 { return none }

  is_reversed = is_clockwise(corners) != (way_round == :right)
  if is_reversed { corners.reverse() }
  proof tidying_keeps_the_shape(given)
  Ring { corners, is_reversed }
}

// The first ring is the outline. This only checks that no walls meet.
fn Room.of_rings(rings: [Ring]) -> Room fails Problem {
  claim never fails :too_few_corners
  claim if succeeds {
    result.corners == rings[0].corners and result.pillars == rings[1..].map(ring => ring.corners)
  }

  var boundary = Boundary()
  for ring in rings { boundary.add_ring(ring.corners) }
  stops = find_stops(boundary) catch clash {
    as_given = clash.walls.map(number => {
      found = boundary.wall(number)
      if rings[boundary.ring_of(number)].is_reversed { found.backward() } else { found }
    })

    fail :walls_meet(as_given[0], as_given[1])
  }

  Room { corners: rings[0].corners, pillars: rings[1..].map(ring => ring.corners), boundary, stops }
}

// Counts how many times the walls wind round each place: 1 for the outline, and -1 for each pillar.
// So it's 1 on the floor and less anywhere else, and it's 1 more on a wall's left than on its
// right.
fn Room.first_pillar_out_of_place(self) -> Int? {
  var on_the_left = List<Int?>.filled(1 + @pillars.size, none)
  for stop in @stops {
    ring = @boundary.ring_of(stop.corner)
    if on_the_left[ring] is not none { continue }

    // This is the ring's leftmost corner, so what's just below it is outside the ring.
    var outside = 0
    if stop.below is some(wall) {
      outside = on_the_left[@boundary.ring_of(wall)] else panic("the sweep has met that ring")
      if not @boundary.has_floor_above(wall) { outside -= 1 }
    }

    on_the_left[ring] = if ring == 0 { outside + 1 } else { outside }
  }

  on_the_left[1..].find_where(winding => winding != 1)
}

// The outline's corners, and then each pillar's, as the boundary numbers them.
internal spec fn Room.all_corners(self) -> [Point] {
  @corners + @pillars.flat_map(pillar => pillar)
}

// With n corners in all and h pillars, it's (n + 2h) / 3.
internal fn Room.most_lamps(self) -> Int {
  (@corners.size + @pillars.sum(pillar => pillar.size + 2)) / 3
}

// The outline's walls, and then each pillar's. Each has the floor on its left.
pub fn Room.walls(self) -> List<Wall> {
  claim result == walls_round(@corners) + @pillars.flat_map(pillar => walls_round(pillar))

  walls_of(@corners) + @pillars.flat_map(pillar => walls_of(pillar))
}

fn walls_of(ring: [Point]) -> List<Wall> {
  claim result == walls_round(ring)

  List.filled_by(ring.size, i => Wall {
    from: ring[i],
    to: ring[if i + 1 == ring.size { 0 } else { i + 1 }],
  })
}

// A simple polygon's leftmost corner is convex, so it turns the way that the whole outline does.
fn is_clockwise(corners: [Point]) -> Bool {
  leftmost = corners.find_min_by(corner => corner) else panic("an outline has corners")
  before = corners[(leftmost + corners.size - 1) % corners.size]
  turn(before, corners[leftmost], corners[(leftmost + 1) % corners.size]) == :right
}
