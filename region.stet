// The region from which one lamp lights a whole room, which geometers call its kernel. It's what
// lies on the inner side of every wall.
//
// Walls that lead rightward bound it from below, and those that lead leftward from above. It
// reaches as far to each side as that floor stays under that ceiling, and upright walls allow.

import ./envelope { Envelope }
import ./geometry { Point, Wall }
import ./lines { Line, Spot }
import ./position { Position }
import ./room { Room }

// It's convex and includes its edge. It's never empty, but may be just a segment or a point.
pub type Region { floor: Envelope, ceiling: Envelope, left: Line, right: Line }

// Returns none if no position lights the whole room.
internal fn find_region(room: Room) -> Region? {
  walls = room.walls()
  floor = Envelope(walls.filter(wall => wall.from.x < wall.to.x))
  ceiling = Envelope(walls.filter(wall => wall.from.x > wall.to.x))

  var span = Span {}
  for wall in walls {
    if wall.from.x == wall.to.x { span.narrow(Line.along(wall)) }
  }

  keep_floor_under_ceiling(floor, ceiling, edit span)
  if span.is_ruled_out { return none }
  left = span.left else panic("a room ends on the left")
  right = span.right else panic("a room ends on the right")
  if left.cancel_x(right).c.sign() < 0 { return none }
  Region { floor, ceiling, left, right }
}

// Goes from left to right, through each pair of lines of which one is straight above the other.
fn keep_floor_under_ceiling(floor: Envelope, ceiling: Envelope, edit span: Span) {
  var lower = 0, upper = ceiling.lines.size - 1
  loop {
    span.narrow(floor.lines[lower].cancel_y(ceiling.lines[upper]))
    if lower == floor.joints.size and upper == 0 { return }

    floor_bends_first = upper == 0
      or (lower < floor.joints.size and floor.joints[lower].is_left_of(ceiling.joints[upper - 1]))
    if floor_bends_first { lower += 1 } else { upper -= 1 }
  }
}

// The values of x that are still possible: those on the inner side of two upright lines.
type Span { left: Line? = none, right: Line? = none, is_ruled_out: Bool = false }

// `limit` has no term in y. If it has none in x either, it allows everything or nothing.
fn Span.narrow(edit self, take limit: Line) {
  if limit.a.sign() > 0 {
    if is_stricter(limit, @left) { @left = limit }
  } else if limit.a.sign() < 0 {
    if is_stricter(limit, @right) { @right = limit }
  } else if limit.c.sign() < 0 {
    @is_ruled_out = true
  }
}

// Compares two upright lines that face the same way.
fn is_stricter(limit: Line, so_far: Line?) -> Bool {
  other = so_far else return true
  limit.c.mul(other.a.abs()).compare(other.c.mul(limit.a.abs())) < 0
}

// The region's corners, counterclockwise from the lowest of the leftmost. A segment has two, and a
// point has one.
pub fn Region.corners(self) -> List<Position> {
  spots = @floor.corners_between(@left, @right) + @ceiling.corners_between(@right, @left)
  var corners = spots.map(spot => spot.position())
  corners.dedup()
  if corners.size > 1 and corners[0] == corners[corners.size - 1] { corners.pop() }
  corners
}

// Whether a lamp at this point lights the whole room.
pub fn Region.has(self, point: Point) -> Bool {
  spot = Spot.of(point)
  if @left.side(spot) < 0 or @right.side(spot) < 0 { return false }

  upright = Line.upright_at(spot)
  @floor.line_at(upright).side(spot) >= 0 and @ceiling.line_at(upright.flipped()).side(spot) >= 0
}

// Where to put the single lamp: at a corner of the room if one will do, and otherwise in the
// region's middle, rounded to whole coordinates if that stays in the region.
internal fn Region.lamp_spot(self, room: Room) -> Spot {
  if room.corners.first_where(corner => @has(corner)) is some(corner) { return Spot.of(corner) }

  middle = @middle()
  if middle.nearest_point() is some(point) and @has(point) { Spot.of(point) } else { middle }
}

// Halfway between the two ends, and there halfway between the floor and the ceiling.
fn Region.middle(self) -> Spot {
  left_end = @left.meet(@floor.line_at(@left))
  right_end = @right.meet(@ceiling.line_at(@right))
  facing_right = Line.upright_at(left_end.halfway_to(right_end))
  facing_left = facing_right.flipped()
  bottom = facing_right.meet(@floor.line_at(facing_right))
  bottom.halfway_to(facing_left.meet(@ceiling.line_at(facing_left)))
}
