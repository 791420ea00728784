// The edge of the area that's on the inner side of several walls, which all lead rightward or all
// lead leftward.

import ./geometry { Place, Wall, turn, turn_between }
import ./lines { Line, Spot }

// Its lines are in the order that the walls lead, and joint i is where line i gives way to the
// next.
pub type Envelope { pub readonly lines: List<Line>, pub readonly joints: List<Spot> }

pub spec fn Envelope.allows(self, place: Place) -> Bool {
  every line in @lines { line.at(place) >= 0 }
}

pub fn Envelope.new(take walls: List<Wall>) -> Envelope {
  claim every line in result.lines {
    any wall in old walls { line.follows(wall) }
  }

  walls.sort_with(comes_before)
  var lines = List<Line>(), joints = List<Spot>()
  for at, wall in walls {
    if at > 0 and turn_between(walls[at - 1], wall) == :straight { continue }

    line = Line.along(wall)
    while joints.last() is some(joint) and line.side(joint) <= 0 {
      joints.pop()
      lines.pop()
    }

    if lines.last() is some(last) { joints.push(last.meet(line)) }
    lines.push(line)
  }

  Envelope { lines, joints }
}

// Orders walls by direction. Of parallel ones only the innermost matters, so that comes first.
fn comes_before(first: Wall, second: Wall) -> Bool {
  match turn_between(first, second) {
    :left => true
    :straight => turn(second.from, second.to, first.from) == :left
    :right => false
  }
}

// The number of the line that takes over at `start`, which is upright and faces along the envelope.
fn Envelope.number_after(self, start: Line) -> Int {
  @joints.partition_point(joint => start.side(joint) <= 0)
}

// The line that forms the envelope where it crosses `start`, which is upright and faces along it.
pub fn Envelope.line_at(self, start: Line) -> read Line { @lines[@number_after(start)] }

// The ends and joints of the stretch between two upright lines that face each other.
pub fn Envelope.corners_between(self, start: Line, end: Line) -> List<Spot> {
  first = @number_after(start)
  last = @joints.partition_point(joint => end.side(joint) > 0)
  var corners: List<Spot> = [start.meet(@lines[first])]
  if first < last { corners.extend(@joints[first..last]) }
  corners.push(@lines[last].meet(end))
  corners
}
