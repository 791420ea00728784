// Why sorting walls by direction, and dropping those that others cut off, loses nothing.

part of envelope

spec fn run(wall: Wall) -> Int { wall.to.x - wall.from.x }

// Positive if the first wall starts on the second one's inner side.
spec fn inset(first: Wall, second: Wall) -> Int {
  opaque
  leftness(second.from, second.to, first.from.place())
}

spec fn precedes(first: Wall, second: Wall) -> Bool {
  opaque
  cross(first, second) > 0 or (cross(first, second) == 0 and inset(first, second) > 0)
}

proof fn sorting_is_possible(heading: Heading, walls: [Wall]) {
  require all_lead(heading, walls)
  claim is_strict_weak_order(walls, comes_before)

  prove every a in walls {
    every b in walls {
      every c in walls {
        not (precedes(a, b) and precedes(b, a))
          and (not precedes(a, c) or precedes(a, b) or precedes(b, c))
      }
    }
  } by {
    ordering_walls(heading, a, b, c)
  }
}

proof fn ordering_walls(heading: Heading, a: Wall, b: Wall, c: Wall) {
  require heading.signed(run(a)) > 0, heading.signed(run(b)) > 0, heading.signed(run(c)) > 0
  claim not (precedes(a, b) and precedes(b, a))
  claim not precedes(a, c) or precedes(a, b) or precedes(b, c)

  prove run(b) * cross(a, c) == run(c) * cross(a, b) + run(a) * cross(b, c)

  if cross(a, b) == 0 { prove run(b) * inset(b, a) + run(a) * inset(a, b) == 0 }

  if cross(b, c) == 0 {
    prove run(b) * inset(a, c) == run(c) * inset(a, b) + run(b) * inset(b, c)
  }
}

proof fn being_parallel(a: Wall, b: Wall, place: Place) {
  require cross(a, b) == 0
  claim run(a) * leftness(b.from, b.to, place)
    == run(b) * leftness(a.from, a.to, place) + run(a) * inset(a, b) * place.scale
}

// Of two parallel walls, the one that's sorted later rules out nothing more.
proof fn skipping_a_parallel(heading: Heading, earlier: Wall, wall: Wall) {
  require heading.signed(run(earlier)) > 0, heading.signed(run(wall)) > 0
  require cross(earlier, wall) == 0, not precedes(wall, earlier)
  claim every place: Place {
    if place.scale > 0 and leftness(earlier.from, earlier.to, place) >= 0 {
      leftness(wall.from, wall.to, place) >= 0
    }
  }

  prove every place: Place {
    if place.scale > 0 and leftness(earlier.from, earlier.to, place) >= 0 {
      leftness(wall.from, wall.to, place) >= 0
    }
  } by {
    being_parallel(wall, earlier, place)
  }
}

// Positive if the wall leads to the left of the line's direction.
spec fn bend_to_wall(line: Line, wall: Wall) -> Int {
  opaque
  line.a.value() * run(wall) + line.b.value() * (wall.to.y - wall.from.y)
}

proof fn moving_on(heading: Heading, last: Line, earlier: Wall, wall: Wall) {
  require heading.suits(last), heading.signed(run(earlier)) > 0
  require bend_to_wall(last, earlier) == 0, not precedes(wall, earlier)
  claim (bend_to_wall(last, wall) == 0) == (cross(earlier, wall) == 0)
  claim bend_to_wall(last, wall) >= 0

  prove cross(wall, earlier) == -cross(earlier, wall)
  prove run(earlier) * bend_to_wall(last, wall) - run(wall) * bend_to_wall(last, earlier)
    == last.b.value() * cross(earlier, wall)
}

pub proof fn Envelope.ordering_joints(self, heading: Heading, earlier: Int, later: Int) {
  require @is_convex(heading), 0 <= earlier <= later < @joints.size
  decreases later
  claim heading.ahead(@joints[earlier].place(), @joints[later].place()) >= 0

  first = @joints[earlier].place()
  if earlier < later {
    @ordering_joints(heading, earlier, later - 1)
    ordering_places(first, @joints[later - 1].place(), @joints[later].place())
  }
}

// Between its two joints, a line is the strictest of all.
pub proof fn Envelope.taking_over(self, heading: Heading, number: Int, place: Place) {
  require @is_convex(heading), @spans(heading, number, place), place.scale > 0
  claim every line in @lines { outdoes(@lines[number], line, place) }

  prove every other in 0..@lines.size { outdoes(@lines[number], @lines[other], place) } by {
    @outdoing(heading, number, other, place)
  }
}

proof fn Envelope.outdoing(self, heading: Heading, number: Int, other: Int, place: Place) {
  require @is_convex(heading), @spans(heading, number, place), place.scale > 0
  require 0 <= other < @lines.size
  decreases (number - other).abs()
  claim outdoes(@lines[number], @lines[other], place)

  if other < number {
    @outdoing(heading, number, other + 1, place)
    @ordering_joints(heading, other, number - 1)
    ordering_places(@joints[other].place(), @joints[number - 1].place(), place)
    handing_over(heading, @lines[other], @lines[other + 1], @joints[other].place(), place)
  } else if other > number {
    @outdoing(heading, number, other - 1, place)
    @ordering_joints(heading, number, other - 1)
    ordering_places(@joints[other - 1].place(), @joints[number].place(), place)
    handing_over(heading, @lines[other - 1], @lines[other], @joints[other - 1].place(), place)
  }
}

// A place on an upright line is between the joints that the line is between.
proof fn Envelope.crossing_at(self, heading: Heading, start: Line, number: Int, place: Place) {
  require @is_convex(heading), heading.starts_at(start), number < @lines.size
  require @takes_over_at(start, number), place.scale > 0, start.at(place) == 0
  claim @spans(heading, number, place)

  if number > 0 {
    passing_an_upright(heading, start, place, @joints[number - 1].place())
  }

  if number < @joints.size {
    passing_an_upright(heading, start, place, @joints[number].place())
  }
}

// Where the envelope crosses an upright line that faces along it.
pub spec fn Envelope.place_at(self, start: Line) -> Place {
  number = @joints.find_where(joint => start.at(joint.place()) > 0) else @joints.size
  start.meeting(@lines.get(number) else start)
}

pub proof fn Envelope.starting_at(self, heading: Heading, start: Line) {
  require @is_convex(heading), @lines.size > 0, heading.starts_at(start)

  spec place = @place_at(start)
  claim place.scale > 0 and start.at(place) == 0 and @touches(place)

  number = @joints.find_where(joint => start.at(joint.place()) > 0) else @joints.size
  line = @lines[number]
  prove place == start.meeting(line)
  prove start.at(place) == 0 and line.at(place) == 0 and place.scale == start.bend_to(line)
  @crossing_at(heading, start, number, place)
  @taking_over(heading, number, place)
}

// The places follow the envelope from one upright line to another, and skip none of its joints.
pub spec fn Envelope.is_traced_by(
  self,
  heading: Heading,
  start: Line,
  end: Line,
  spots: [Spot],
) -> Bool {
  spots.size > 1
    and start.at(spots[0].place()) == 0
    and end.at(spots[spots.size - 1].place()) == 0
    and (every spot in spots { @touches_between(start, end, spot.place()) })
    and every i in 1..spots.size {
      @is_straight(heading, spots[i - 1].place(), spots[i].place())
    }
}

pub spec fn Envelope.touches_between(self, start: Line, end: Line, place: Place) -> Bool {
  @touches(place) and start.at(place) >= 0 and end.at(place) >= 0
}

// One line leads from the first place to the second, unless that's no further along.
spec fn Envelope.is_straight(self, heading: Heading, from: Place, to: Place) -> Bool {
  opaque
  any line in @lines {
    line.at(from) == 0 and (line.at(to) == 0 or heading.ahead(from, to) <= 0)
  }
}

pub spec fn face_each_other(heading: Heading, start: Line, end: Line) -> Bool {
  heading.starts_at(start) and heading.opposite().starts_at(end) and every place: Place {
    if place.scale > 0 { start.leaves_room_with(end, place) }
  }
}

proof fn Envelope.tracing(
  self,
  heading: Heading,
  start: Line,
  end: Line,
  first: Int,
  last: Int,
  spots: [Spot],
) {
  require @is_convex(heading), face_each_other(heading, start, end), @lines.size > 0
  require @takes_over_at(start, first), @gives_way_at(end, last)
  require spots.size == 2 + max(last - first, 0)
  require every i in 1..spots.size - 1 { spots[i] == @joints[first + i - 1] }

  spec from = spots[0].place()
  spec to = spots[spots.size - 1].place()

  require start.at(from) == 0, @lines[first].at(from) == 0
  require end.at(to) == 0, @lines[last].at(to) == 0

  claim @is_traced_by(heading, start, end, spots)

  @crossing_at(heading, start, first, from)
  @taking_over(heading, first, from)
  prove @touches_between(start, end, from)
  if last > 0 {
    passing_an_upright(heading.opposite(), end, to, @joints[last - 1].place())
  }

  if last < @joints.size {
    passing_an_upright(heading.opposite(), end, to, @joints[last].place())
  }

  @taking_over(heading, last, to)
  prove @touches_between(start, end, to)
  prove every i in 1..spots.size - 1 { @touches_between(start, end, spots[i].place()) } by {
    @passing_a_joint(heading, start, end, first, last, first + i - 1)
  }

  if first > last {
    joint = @joints[last].place()
    @ordering_joints(heading, last, first - 1)
    ordering_places(joint, @joints[first - 1].place(), from)
    ordering_places(to, joint, from)
    prove @is_straight(heading, from, to)
  } else {
    prove every i in 1..spots.size {
      @is_straight(heading, spots[i - 1].place(), spots[i].place())
    } by {
      prove @lines[first + i - 1].at(spots[i - 1].place()) == 0
    }
  }
}

proof fn Envelope.passing_a_joint(
  self,
  heading: Heading,
  start: Line,
  end: Line,
  first: Int,
  last: Int,
  number: Int,
) {
  require @is_convex(heading), face_each_other(heading, start, end)
  require @takes_over_at(start, first), @gives_way_at(end, last), first <= number < last

  spec joint = @joints[number].place()
  claim @touches_between(start, end, joint)

  @ordering_joints(heading, first, number)
  @ordering_joints(heading, number, last - 1)
  passing_an_upright(heading, start, @joints[first].place(), joint)
  passing_an_upright(heading.opposite(), end, @joints[last - 1].place(), joint)
  @taking_over(heading, number, joint)
}

// A fence that faces the same way as the envelope, and leaves its corners alone, cuts off nothing.
pub proof fn Envelope.fencing(
  self,
  heading: Heading,
  start: Line,
  end: Line,
  spots: [Spot],
  fence: Line,
  place: Place,
) {
  require @is_convex(heading), face_each_other(heading, start, end)
  require @is_traced_by(heading, start, end, spots)
  require heading.signed(fence.b.value()) >= 0, every spot in spots { fence.at(spot.place()) >= 0 }
  require place.scale > 0, @allows(place), start.at(place) >= 0, end.at(place) >= 0
  claim fence.at(place) >= 0

  passing_an_upright(heading, start, spots[0].place(), place)
  passing_an_upright(heading.opposite(), end, spots[spots.size - 1].place(), place)
  passed = spots[1..].find_where(spot => heading.ahead(spot.place(), place) <= 0) else 0
  from = spots[passed].place()
  to = spots[passed + 1].place()
  prove @is_straight(heading, from, to)
  ordering_places(from, to, place)
  prove every line in @lines {
    if line.at(from) == 0 and (line.at(to) == 0 or heading.ahead(from, to) <= 0) {
      fence.at(place) >= 0
    }
  } by {
    fencing_a_stretch(heading, fence, line, from, if line.at(to) == 0 { to } else { from }, place)
  }
}
