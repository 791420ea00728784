// Cuts what a lamp lights out of a part of a room, and joins parts up again.
//
// No coordinates are needed. This is only for rooms without pillars, so a lamp that sees all the
// corners of a part sees all of it, and the order of the corners says which parts lie beyond which
// cuts.

import ./segment { Segment }
import ./sight { View }

// A simple polygon within a room. Its corners are the room's, by number and in rising order. The
// segment from each to the next is either a wall, or a doorway that it shares with another part.
pub data Part { corners: List<Int> }

pub fn Part.whole_room(corner_count: Size) -> Part {
  Part { corners: List.filled_by(corner_count, corner => corner) }
}

// The segment that leads to the part's corner at this place in its list.
pub fn Part.segment_to(self, place: Int) -> Segment {
  Segment {
    from: @corners[if place == 0 { @corners.size - 1 } else { place - 1 }],
    to: @corners[place],
  }
}

pub fn Part.doorways(self, corner_count: Size) -> List<Segment> {
  var doorways = List<Segment>()
  for place in 0..@corners.size {
    segment = @segment_to(place)
    is_wall =
      segment.to == segment.from + 1 or (segment.to == 0 and segment.from == corner_count - 1)
    if not is_wall { doorways.push(segment) }
  }

  doorways
}

// Whether the lamp is at one of the part's corners, or sees all of the doorway that it's beyond.
pub fn Part.is_open_to(self, view: View) -> Bool {
  entrance = @segment_to(@corners.partition_point(corner => corner < view.lamp) % @corners.size)
  entrance.to == view.lamp or view.has_ends_of(entrance)
}

// How many triangles the lamp can cut out of a part that's open to it.
pub fn Part.count_lit_triangles(self, view: View) -> Int {
  @corners.count(corner => view.corners.has(corner)) - 2
}

// Returns the part whose corners are those in view, and the parts that are left round it. This part
// has to be open to the lamp, and have a lit triangle.
pub fn Part.split(self, view: View) -> (Part, List<Part>) {
  var places = List<Int>()
  for place, corner in @corners {
    if view.corners.has(corner) { places.push(place) }
  }

  var left = List<Part>()
  for i in 1..places.size {
    if places[i] > places[i - 1] + 1 {
      left.push(Part { corners: copy @corners[places[i - 1]..places[i] + 1] })
    }
  }

  round_the_end = @corners[..places[0] + 1] + @corners[places[places.size - 1]..]
  if round_the_end.size >= 3 { left.push(Part { corners: round_the_end }) }
  (Part { corners: places.map(place => @corners[place]) }, left)
}

// Joins up the parts that share a doorway. None may overlap another.
pub fn join(take parts: List<Part>) -> List<Part> {
  // The segment from a part's last corner to its first is its base. The part beyond that has a
  // wider base, and so comes earlier.
  parts.sort_by_int(part => part.segment_to(0).to - part.segment_to(0).from)
  var joined = List<Part>(), joined_at = Map<Segment, Int>()
  for part in parts {
    base = part.segment_to(0)
    index = joined_at.get(base.backward()) else joined.size
    if index == joined.size { joined.push(Part { corners: [base.to, base.from] }) }
    joined[index].corners.extend(part.corners[1..part.corners.size - 1])
    for place in 1..part.corners.size {
      segment = part.segment_to(place)
      if segment.to > segment.from + 1 { joined_at[segment] = index }
    }
  }

  for edit part in joined { part.corners.sort() }
  joined
}
