// The region from which one lamp lights a whole room, which geometers call its kernel. It's what
// lies on the inner side of every wall.
//
// Walls that lead rightward make its bottom, and those that lead leftward its top. It reaches as
// far to each side as the bottom stays under the top, and upright walls allow.

part proofs/region

import ./envelope { Envelope }
import ./geometry { Place, Point, Wall, is_within, leftness }
import ./lines { Line, Spot }
import ./position { Position, sign_of_value }
import ./proofs/halfplanes { Heading, comparing_uprights, gap, ordering_places, rescaling }
import ./room { Room }

// It's convex and includes its edge. It's never empty, but may be just a segment or a point.
pub type Region { bottom: Envelope, top: Envelope, left: Line, right: Line }
  claim @bottom.is_convex(:rightward) and @top.is_convex(:leftward)
  claim Heading.rightward.starts_at(@left) and Heading.leftward.starts_at(@right)
  claim @bottom.lines.size > 0 and @top.lines.size > 0
  claim every place: Place {
    if place.scale > 0 { @left.leaves_room_with(@right, place) }
  }
  claim every place: Place {
    if place.scale > 0 and @left.at(place) >= 0 and @right.at(place) >= 0 {
      has_headroom(@bottom, @top, place)
    }
  }

// If the place is on the bottom then it's under the top, and the other way round.
spec fn has_headroom(bottom: Envelope, top: Envelope, place: Place) -> Bool {
  (if bottom.touches(place) { top.allows(place) })
    and (if top.touches(place) { bottom.allows(place) })
}

// The places that the region stands for.
internal spec fn Region.contains(self, place: Place) -> Bool {
  place.scale > 0
    and @bottom.allows(place)
    and @top.allows(place)
    and @left.at(place) >= 0
    and @right.at(place) >= 0
}

// Takes all of a room's walls, and returns none if no position lights the whole room.
internal fn find_region(walls: [Wall]) -> Region? {
  claim (result is not none) == any place: Place { is_within(walls, place) }
  claim if result is some(region) {
    every place: Place { region.contains(place) == is_within(walls, place) }
  }

  bottom = Envelope(walls.filter(wall => wall.from.x < wall.to.x))
  top = Envelope(walls.filter(wall => wall.from.x > wall.to.x))
  var span = Span {}
  for at, wall in walls {
    invariant span.allows_all_within(walls)
    invariant span.keeps_within_uprights(walls[..at])

    if wall.from.x == wall.to.x { span.narrow(Line.along(wall)) }
  }

  keep_bottom_under_top(bottom, top, edit span)

  // Each limit follows from the walls, so an empty span means an empty region.
  prove span.allows_all_within(walls)
  prove every place: Place {
    is_within(walls, place) == (span.allows(place) and bottom.allows(place) and top.allows(place))
  }

  if span.is_ruled_out { return none }

  left = span.left else panic("a room ends on the left")
  right = span.right else panic("a room ends on the right")
  width = left.cancel_x(right)
  proof sign_of_value(width.c)
  if width.c.sign() < 0 {
    proof width.excludes_everything()
    return none
  }

  proof width.allows_everything()
  region = Region { bottom, top, left, right }
  proof region.having_a_place()
  region
}

// Goes from left to right, through each pair of lines of which one is straight above the other.
fn keep_bottom_under_top(bottom: Envelope, top: Envelope, edit span: Span) {
  proved require bottom.is_convex(:rightward) and top.is_convex(:leftward)
  claim bottom.lines.size > 0 and top.lines.size > 0
  claim every place: Place {
    if span.allows(place) { has_headroom(bottom, top, place) }
  }

  claim every place: Place {
    if (old span).allows(place) and bottom.allows(place) and top.allows(place) {
      span.allows(place)
    }
  }

  claim every place: Place {
    if span.allows(place) { (old span).allows(place) }
  }

  var lower = 0, upper = top.lines.size - 1
  loop {
    invariant every place: Place {
      if span.allows(place) and is_passed(bottom, top, lower, upper, place) {
        has_headroom(bottom, top, place)
      }
    }

    span.narrow(bottom.lines[lower].cancel_y(top.lines[upper]))
    prove every place: Place {
      if span.allows(place)
          and bottom.spans(:rightward, lower, place)
          and top.spans(:leftward, upper, place) {
        has_headroom(bottom, top, place)
      }
    } by {
      comparing_a_pair(bottom, top, lower, upper, place)
    }

    if lower == bottom.joints.size and upper == 0 { return }

    bottom_bends_first = upper == 0
      or (lower < bottom.joints.size and bottom.joints[lower].is_left_of(top.joints[upper - 1]))
    prove every place: Place {
      if span.allows(place)
          and (if bottom_bends_first {
            is_passed(bottom, top, lower + 1, upper, place)
          } else {
            is_passed(bottom, top, lower, upper - 1, place)
          }) {
        has_headroom(bottom, top, place)
      }
    } by {
      if lower < bottom.joints.size and upper > 0 { moving_past(bottom, top, lower, upper, place) }
    }

    if bottom_bends_first { lower += 1 } else { upper -= 1 }
  }
}

// The values of x that are still possible: those on the inner side of two upright lines.
type Span { left: Line? = none, right: Line? = none, is_ruled_out: Bool = false }
  claim if @left is some(line) { line.a.value() > 0 and line.b.value() == 0 }
  claim if @right is some(line) { line.a.value() < 0 and line.b.value() == 0 }

spec fn Span.allows(self, place: Place) -> Bool {
  place.scale > 0
    and not @is_ruled_out
    and (if @left is some(line) { line.at(place) >= 0 })
    and (if @right is some(line) { line.at(place) >= 0 })
}

spec fn Span.allows_all_within(self, walls: [Wall]) -> Bool {
  every place: Place {
    if is_within(walls, place) { @allows(place) }
  }
}

spec fn Span.keeps_within_uprights(self, walls: [Wall]) -> Bool {
  every place: Place {
    every wall in walls {
      if @allows(place) and wall.from.x == wall.to.x { leftness(wall.from, wall.to, place) >= 0 }
    }
  }
}

// `limit` has no term in y. If it has none in x either, it allows everything or nothing.
fn Span.narrow(edit self, take limit: Line) {
  proved require limit.b.value() == 0
  claim every place: Place {
    @allows(place) == ((old self).allows(place) and (old limit).at(place) >= 0)
  }

  proof sign_of_value(limit.a)
  proof sign_of_value(limit.c)
  if limit.a.sign() > 0 {
    if is_stricter(limit, @left) { @left = limit }
  } else if limit.a.sign() < 0 {
    if is_stricter(limit, @right) { @right = limit }
  } else if limit.c.sign() < 0 {
    @is_ruled_out = true
  }
}

// Compares two upright lines that face the same way.
fn is_stricter(limit: Line, so_far: Line?) -> Bool {
  proved require limit.b.value() == 0
  proved require if so_far is some(other) {
    other.b.value() == 0 and limit.a.value().sign() * other.a.value().sign() > 0
  }

  claim result or so_far is not none
  claim if so_far is some(other) {
    if result { limit.is_as_strict_as(other) } else { other.is_as_strict_as(limit) }
  }

  other = so_far else return true
  proof comparing_uprights(limit, other)
  limit.c.mul(other.a.abs()).compare(other.c.mul(limit.a.abs())) < 0
}

// The region is the smallest convex shape that has these corners. Each is in it, and none is
// missing: a line that has them all on its inner side has the whole region there.
spec fn Region.is_hull_of(self, corners: [Position]) -> Bool {
  (every corner in corners { @contains(corner.place()) }) and every fence: Line {
    if every corner in corners { fence.at(corner.place()) >= 0 } {
      every place: Place {
        if @contains(place) { fence.at(place) >= 0 }
      }
    }
  }
}

// The region's corners, counterclockwise from the lowest of the leftmost. A segment has two, and a
// point has one.
pub fn Region.corners(self) -> List<Position> {
  claim result.size > 0 and @is_hull_of(result)

  below = @bottom.corners_between(@left, @right)
  above = @top.corners_between(@right, @left)
  spec on_bottom = below
  spec on_top = above
  spots = below + above
  var corners = spots.map(spot => spot.position())
  prove every i, spot in spots { corners[i].place().is_same_as(spot.place()) }
  prove stand_at(corners, spots)
  corners.dedup()
  prove stand_at(corners, spots)
  if corners.size > 1 and corners[0] == corners[corners.size - 1] { corners.pop() }
  proof @outlining(on_bottom, on_top, corners)
  corners
}

// Whether a lamp at this point lights the whole room.
pub fn Region.has(self, point: Point) -> Bool {
  claim result == @contains(point.place())

  spot = Spot.of(point)
  if @left.side(spot) < 0 or @right.side(spot) < 0 { return false }

  upright = Line.upright_at(spot)
  @bottom.line_at(upright).side(spot) >= 0 and @top.line_at(upright.flipped()).side(spot) >= 0
}

// Where to put the single lamp. A wrong place would leave shadows, so it's checked against each
// wall.
internal fn Region.lamp_position(self, room: Room) -> Position {
  claim is_within(room.walls(), result.place())

  position = @best_spot(room).position()
  if not lights_everything(room.walls(), Spot.at(position)) {
    panic("the region is within the walls")
  }

  position
}

fn lights_everything(walls: [Wall], spot: Spot) -> Bool {
  claim result == is_within(walls, spot.place())

  for wall in walls {
    if Line.along(wall).side(spot) < 0 { return false }
  }

  true
}

// A corner of the room if one will do. Otherwise the region's middle, rounded to whole coordinates
// if that stays in the region.
fn Region.best_spot(self, room: Room) -> Spot {
  if room.corners.first_where(corner => @has(corner)) is some(corner) { return Spot.of(corner) }

  middle = @middle()
  rounded = middle.nearest_point()
  if @has(rounded) { Spot.of(rounded) } else { middle }
}

// Halfway between the two ends, and there halfway between the bottom and the top.
fn Region.middle(self) -> Spot {
  left_end = @left.meet(@bottom.line_at(@left))
  right_end = @right.meet(@top.line_at(@right))
  facing_right = Line.upright_at(left_end.halfway_to(right_end))
  facing_left = facing_right.flipped()
  lowest = facing_right.meet(@bottom.line_at(facing_right))
  lowest.halfway_to(facing_left.meet(@top.line_at(facing_left)))
}
