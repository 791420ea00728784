// Facts about lines with an inner side, and about which of two places is further along.

import ../geometry { Place }
import ../lines { Line }

// The way that walls lead. Those that lead rightward have their inner side above them.
pub spec type Heading = rightward | leftward

pub spec fn Heading.signed(self, number: Int) -> Int {
  if self == :rightward { number } else { -number }
}

// Positive if `to` is further along than `from`, and 0 if one is straight above the other.
pub spec fn Heading.ahead(self, from: Place, to: Place) -> Int { @signed(gap(from, to)) }

pub spec fn gap(from: Place, to: Place) -> Int {
  opaque
  to.x * from.scale - from.x * to.scale
}

pub spec fn Heading.suits(self, line: Line) -> Bool { @signed(line.b.value()) > 0 }

// At this place, the first line is at least as strict as the other.
pub spec fn outdoes(line: Line, other: Line, place: Place) -> Bool {
  (if line.at(place) >= 0 { other.at(place) >= 0 })
    and (if line.at(place) > 0 { other.at(place) > 0 })
}

// One line turns left into the next at this place.
pub spec fn is_joint(line: Line, next: Line, joint: Place) -> Bool {
  line.bend_to(next) > 0 and joint.scale > 0 and line.at(joint) == 0 and next.at(joint) == 0
}

pub proof fn ordering_places(a: Place, b: Place, c: Place) {
  require a.scale > 0, b.scale > 0, c.scale > 0
  claim gap(b, a) == -gap(a, b), gap(c, b) == -gap(b, c), gap(c, a) == -gap(a, c)
  claim if gap(a, b) >= 0 and gap(b, c) >= 0 {
    gap(a, c) >= 0 and (gap(a, c) == 0) == (gap(a, b) + gap(b, c) == 0)
  }

  claim if gap(a, b) <= 0 and gap(b, c) <= 0 {
    gap(a, c) <= 0 and (gap(a, c) == 0) == (gap(a, b) + gap(b, c) == 0)
  }

  prove b.scale * gap(a, c) == c.scale * gap(a, b) + a.scale * gap(b, c)
}

pub proof fn turning_further(heading: Heading, a: Line, b: Line, c: Line) {
  require heading.suits(a), heading.suits(b), heading.suits(c)
  require a.bend_to(b) >= 0, b.bend_to(c) >= 0
  claim a.bend_to(c) >= 0 and (a.bend_to(c) == 0) == (a.bend_to(b) + b.bend_to(c) == 0)

  prove b.b.value() * a.bend_to(c) == c.b.value() * a.bend_to(b) + a.b.value() * b.bend_to(c)
}

// Up to their joint the first line is the stricter, and from there on the second.
pub proof fn handing_over(heading: Heading, line: Line, next: Line, joint: Place, place: Place) {
  require heading.suits(line), heading.suits(next), is_joint(line, next, joint)
  claim if heading.ahead(joint, place) <= 0 { outdoes(line, next, place) }
  claim if heading.ahead(joint, place) >= 0 { outdoes(next, line, place) }

  difference = next.b.value() * line.at(place) - line.b.value() * next.at(place)
  prove joint.scale * difference == line.bend_to(next) * gap(joint, place)
}

// How far one line is above another changes in proportion to x.
proof fn comparing_lines(line: Line, other: Line, from: Place, to: Place) {
  claim from.scale * (other.b.value() * line.at(to) - line.b.value() * other.at(to))
      - to.scale * (other.b.value() * line.at(from) - line.b.value() * other.at(from))
    == line.bend_to(other) * gap(from, to)
}

// A line is needless if the one after it cuts off its joint with the one before.
pub proof fn cutting_off_a_joint(
  heading: Heading,
  before: Line,
  line: Line,
  after: Line,
  joint: Place,
) {
  require heading.suits(before), heading.suits(line), heading.suits(after)
  require is_joint(before, line, joint), line.bend_to(after) > 0, after.at(joint) <= 0
  claim before.bend_to(after) > 0
  claim every place: Place {
    if place.scale > 0 and before.at(place) >= 0 and after.at(place) >= 0 { line.at(place) >= 0 }
  }

  turning_further(heading, before, line, after)
  rest = line.bend_to(after) * before.c.value()
    + before.bend_to(line) * after.c.value()
    - before.bend_to(after) * line.c.value()
  prove every place: Place {
    before.bend_to(after) * line.at(place) + rest * place.scale
      == line.bend_to(after) * before.at(place) + before.bend_to(line) * after.at(place)
  }

  prove rest <= 0
}

// It's upright, and its inner side is the way that the heading leads.
pub spec fn Heading.starts_at(self, line: Line) -> Bool {
  @signed(line.a.value()) > 0 and line.b.value() == 0
}

pub spec fn Heading.opposite(self) -> Heading {
  if self == :rightward { :leftward } else { :rightward }
}

// Which side of an upright line a place is on depends only on its x.
pub proof fn passing_an_upright(heading: Heading, line: Line, from: Place, to: Place) {
  require heading.starts_at(line), from.scale > 0, to.scale > 0

  spec ahead = heading.ahead(from, to)
  claim gap(to, from) == -gap(from, to)
  claim if ahead >= 0 and line.at(from) >= 0 { line.at(to) >= 0 }
  claim if ahead >= 0 and line.at(from) > 0 { line.at(to) > 0 }
  claim if ahead > 0 and line.at(from) >= 0 { line.at(to) > 0 }
  claim if ahead <= 0 and line.at(from) <= 0 { line.at(to) <= 0 }
  claim if ahead <= 0 and line.at(from) < 0 { line.at(to) < 0 }
  claim if ahead < 0 and line.at(from) <= 0 { line.at(to) < 0 }

  prove from.scale * line.at(to) - to.scale * line.at(from) == line.a.value() * gap(from, to)
}

pub proof fn comparing_uprights(line: Line, other: Line) {
  require line.b.value() == 0, other.b.value() == 0
  require line.a.value().sign() * other.a.value().sign() > 0

  spec weight = other.a.value().abs()
  spec other_weight = line.a.value().abs()
  spec slack = line.c.value() * weight - other.c.value() * other_weight
  claim if slack < 0 { line.is_as_strict_as(other) } else { other.is_as_strict_as(line) }

  prove every place: Place {
    if place.scale > 0 {
      if slack < 0 { outdoes(line, other, place) } else { outdoes(other, line, place) }
    }
  } by {
    prove weight * line.at(place) - other_weight * other.at(place) == slack * place.scale
  }
}

// A fence that faces the same way as a line, or is upright, can't cut off a place that's on the
// line's inner side, between two places on the line that it leaves alone.
pub proof fn fencing_a_stretch(
  heading: Heading,
  fence: Line,
  line: Line,
  from: Place,
  to: Place,
  place: Place,
) {
  require heading.suits(line), heading.signed(fence.b.value()) >= 0
  require from.scale > 0, line.at(from) == 0, fence.at(from) >= 0
  require to.scale > 0, line.at(to) == 0, fence.at(to) >= 0
  require place.scale > 0, line.at(place) >= 0
  require heading.ahead(from, place) >= 0, heading.ahead(to, place) <= 0
  claim fence.at(place) >= 0

  end = if fence.bend_to(line) >= 0 { from } else { to }
  comparing_lines(fence, line, end, place)
  prove heading.signed(fence.bend_to(line) * gap(end, place)) >= 0
  prove heading.signed(place.scale * line.b.value() * fence.at(end)) >= 0
}

// A place is on the same side of every line, however it's written.
pub proof fn rescaling(place: Place, other: Place) {
  require place.is_same_as(other)
  claim every line: Line { (line.at(place) >= 0) == (line.at(other) >= 0) }

  prove every line: Line { (line.at(place) >= 0) == (line.at(other) >= 0) } by {
    prove line.at(place) * other.scale == line.at(other) * place.scale
  }
}
