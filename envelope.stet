// The edge of the area that's on the inner side of several walls, which all lead rightward or all
// lead leftward.

part proofs/envelope

import ./geometry { Place, Wall, cross, is_within, leftness, turn, turn_between }
import ./lines { Line, Spot }
import ./proofs/halfplanes {
  Heading, cutting_off_a_joint, fencing_a_stretch, handing_over, is_joint, ordering_places, outdoes,
  passing_an_upright,
}

// Its lines are in the order that the walls lead, and joint i is where line i gives way to the
// next.
pub type Envelope { pub readonly lines: List<Line>, pub readonly joints: List<Spot> }

pub spec fn Envelope.allows(self, place: Place) -> Bool {
  every line in @lines { line.at(place) >= 0 }
}

// The place is on the envelope itself.
pub spec fn Envelope.touches(self, place: Place) -> Bool {
  @allows(place) and any line in @lines { line.at(place) == 0 }
}

// Each line turns left into the next, and each joint is further along than the last.
pub spec fn Envelope.is_convex(self, heading: Heading) -> Bool {
  form_a_chain(heading, @lines, @joints)
}

spec fn form_a_chain(heading: Heading, lines: [Line], joints: [Spot]) -> Bool {
  joints.size == max(lines.size - 1, 0)
    and (every line in lines { heading.suits(line) })
    and (every i, joint in joints { is_joint(lines[i], lines[i + 1], joint.place()) })
    and every i in 1..joints.size { heading.ahead(joints[i - 1].place(), joints[i].place()) > 0 }
}

// The place is straight above, on or below the stretch that this line forms.
pub spec fn Envelope.spans(self, heading: Heading, number: Int, place: Place) -> Bool {
  0 <= number < @lines.size
    and number <= @joints.size
    and (number == 0 or heading.ahead(@joints[number - 1].place(), place) >= 0)
    and (number == @joints.size or heading.ahead(@joints[number].place(), place) <= 0)
}

pub spec fn all_lead(heading: Heading, walls: [Wall]) -> Bool {
  every wall in walls { heading.signed(wall.to.x - wall.from.x) > 0 }
}

pub spec fn heading_of(walls: [Wall]) -> Heading {
  if walls.size > 0 and walls[0].from.x < walls[0].to.x { :rightward } else { :leftward }
}

// Whatever is on the inner side of the lines is on the inner side of the walls.
spec fn stand_for(lines: [Line], walls: [Wall]) -> Bool {
  opaque
  every place: Place {
    if place.scale > 0 and (every line in lines { line.at(place) >= 0 }) { is_within(walls, place) }
  }
}

pub fn Envelope.new(take walls: List<Wall>) -> Envelope {
  spec heading = heading_of(old walls)
  proved require all_lead(heading_of(walls), walls)
  claim result.is_convex(heading)
  claim every place: Place {
    if place.scale > 0 { result.allows(place) == is_within(old walls, place) }
  }

  claim every line in result.lines {
    any wall in old walls { line.follows(wall) }
  }

  proof sorting_is_possible(heading, walls)
  walls.sort_with(comes_before)
  prove all_lead(heading, walls)
  prove walls.sorted(comes_before)
  prove every i in 1..walls.size { not comes_before(walls[i], walls[i - 1]) }
  var lines = List<Line>(), joints = List<Spot>()
  for at, wall in walls {
    invariant form_a_chain(heading, lines, joints) and stand_for(lines, walls[..at])
    invariant (lines.size == 0) == (at == 0)

    // The last line is parallel to the last wall, even if that wall was skipped.
    invariant if lines.last() is some(last) { bend_to_wall(last, walls[at - 1]) == 0 }

    proof if at > 0 {
      moving_on(heading, lines[lines.size - 1], walls[at - 1], wall)
    }

    if at > 0 and turn_between(walls[at - 1], wall) == :straight {
      proof skipping_a_parallel(heading, walls[at - 1], wall)
      continue
    }

    line = Line.along(wall)
    while joints.last() is some(joint) and line.side(joint) <= 0 {
      invariant form_a_chain(heading, lines, joints) and stand_for(lines + [line], walls[..at + 1])
      invariant if lines.last() is some(last) { last.bend_to(line) > 0 }

      proof cutting_off_a_joint(
        heading,
        lines[lines.size - 2],
        lines[lines.size - 1],
        line,
        joint.place(),
      )
      joints.pop()
      lines.pop()
    }

    if lines.last() is some(last) { joints.push(last.meet(line)) }
    prove if joints.size > 1 {
      heading.ahead(joints[joints.size - 2].place(), joints[joints.size - 1].place()) > 0
    } by {
      earlier = joints[joints.size - 2].place()
      joint = joints[joints.size - 1].place()
      handing_over(heading, lines[lines.size - 1], line, joint, earlier)
      ordering_places(earlier, joint, joint)
    }

    lines.push(line)
  }

  Envelope { lines, joints }
}

// Orders walls by direction. Of parallel ones only the innermost matters, so that comes first.
fn comes_before(first: Wall, second: Wall) -> Bool {
  claim result == precedes(first, second)
  claim never panics

  match turn_between(first, second) {
    :left => true
    :straight => turn(second.from, second.to, first.from) == :left
    :right => false
  }
}

// The number of the line that takes over at `start`, which is upright and faces along the envelope.
fn Envelope.number_after(self, start: Line) -> Int {
  claim @takes_over_at(start, result)

  @count_joints(start, are_inside: false)
}

// Counts the first joints, which are on a line's inner side or else aren't. It's a binary search,
// written out since a proof can't follow an Integer's arithmetic through `partition_point`.
fn Envelope.count_joints(self, line: Line, are_inside: Bool) -> Int {
  claim 0 <= result <= @joints.size
  claim result == 0 or (line.at(@joints[result - 1].place()) > 0) == are_inside
  claim result == @joints.size or (line.at(@joints[result].place()) > 0) != are_inside

  var low = 0, high = @joints.size
  while low < high {
    middle = (low + high) / 2
    if (line.side(@joints[middle]) > 0) == are_inside { low = middle + 1 } else { high = middle }
  }

  low
}

spec fn Envelope.takes_over_at(self, start: Line, number: Int) -> Bool {
  0 <= number <= @joints.size
    and (number == 0 or start.at(@joints[number - 1].place()) <= 0)
    and (number == @joints.size or start.at(@joints[number].place()) > 0)
}

spec fn Envelope.gives_way_at(self, end: Line, number: Int) -> Bool {
  0 <= number <= @joints.size
    and (number == 0 or end.at(@joints[number - 1].place()) > 0)
    and (number == @joints.size or end.at(@joints[number].place()) <= 0)
}

// The way that an upright line faces.
spec fn facing(start: Line) -> Heading {
  if start.a.value() > 0 { :rightward } else { :leftward }
}

spec fn Envelope.runs_from(self, start: Line) -> Bool {
  facing(start).starts_at(start) and @is_convex(facing(start))
}

// The line that forms the envelope where it crosses `start`, which is upright and faces along it.
pub fn Envelope.line_at(self, start: Line) -> read Line {
  claim if @runs_from(start) {
    every place: Place {
      if place.scale > 0 and start.at(place) == 0 { (result.at(place) >= 0) == @allows(place) }
    }
  }

  number = @number_after(start)
  prove every place: Place {
    if @runs_from(start) and number < @lines.size and place.scale > 0 and start.at(place) == 0 {
      (@lines[number].at(place) >= 0) == @allows(place)
    }
  } by {
    @crossing_at(facing(start), start, number, place)
    @taking_over(facing(start), number, place)
  }

  @lines[number]
}

// The ends and joints of the stretch between two upright lines that face each other.
pub fn Envelope.corners_between(self, start: Line, end: Line) -> List<Spot> {
  spec heading = facing(start)
  proved require @is_convex(heading) and face_each_other(heading, start, end)
  claim @is_traced_by(heading, start, end, result)

  first = @number_after(start)
  last = @count_joints(end, are_inside: true)
  var corners: List<Spot> = [start.meet(@lines[first])]
  if first < last { corners.extend(@joints[first..last]) }
  corners.push(@lines[last].meet(end))
  proof @tracing(heading, start, end, first, last, corners)
  corners
}
