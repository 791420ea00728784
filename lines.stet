// Lines and the places where they meet, in integers of any size, so nothing is divided or rounded.

import big { Integer }
import ./geometry { Place, Point, Wall, leftness }
import ./position { Fraction, Position, sign_of_value }
import ./proofs/halfplanes { gap }

// The place (x / scale, y / scale).
pub data Spot { x: Integer, y: Integer, scale: Integer } where scale.sign() > 0

pub fn Spot.of(point: Point) -> Spot {
  claim result.place() == point.place()

  Spot { x: Integer.from_int(point.x), y: Integer.from_int(point.y), scale: Integer.from_int(1) }
}

pub fn Spot.at(position: Position) -> Spot {
  claim result.place() == position.place()

  Spot {
    x: position.x.numerator.mul(position.y.denominator),
    y: position.y.numerator.mul(position.x.denominator),
    scale: position.x.denominator.mul(position.y.denominator),
  }
}

pub spec fn Spot.place(self) -> Place {
  claim result.scale > 0

  sign_of_value(@scale)
  Place { x: @x.value(), y: @y.value(), scale: @scale.value() }
}

pub fn Spot.position(self) -> Position {
  claim result.place().is_same_as(@place())

  Position { x: Fraction(@x, @scale), y: Fraction(@y, @scale) }
}

pub fn Spot.is_left_of(self, other: Spot) -> Bool {
  claim result == (gap(@place(), other.place()) > 0)

  @x.mul(other.scale).compare(other.x.mul(@scale)) < 0
}

pub fn Spot.halfway_to(self, other: Spot) -> Spot {
  Spot {
    x: @x.mul(other.scale).add(other.x.mul(@scale)),
    y: @y.mul(other.scale).add(other.y.mul(@scale)),
    scale: @scale.mul(other.scale).mul_int(2),
  }
}

// The spot has to be in a room, so that its coordinates are within Int's range.
pub fn Spot.nearest_point(self) -> Point {
  Point { x: nearest_int(@x, @scale), y: nearest_int(@y, @scale) }
}

fn nearest_int(numerator: Integer, scale: Integer) -> Int {
  rounded = numerator.div_rounded(scale, :half_even) else panic("a spot's scale is positive")
  rounded.to_int() else panic("the spot is within a room")
}

// A line with an inner side, which is where a * x + b * y + c is positive.
pub data Line { a: Integer, b: Integer, c: Integer }

pub spec fn Line.at(self, place: Place) -> Int {
  opaque
  @a.value() * place.x + @b.value() * place.y + @c.value() * place.scale
}

pub spec fn Line.follows(self, wall: Wall) -> Bool {
  @a.value() == wall.from.y - wall.to.y
    and @b.value() == wall.to.x - wall.from.x
    and every place: Place { @at(place) == leftness(wall.from, wall.to, place) }
}

// Positive if `next` turns left from this line, and 0 if they're parallel.
pub spec fn Line.bend_to(self, next: Line) -> Int {
  opaque
  @a.value() * next.b.value() - next.a.value() * @b.value()
}

// The inner side is on the wall's left.
pub fn Line.along(wall: Wall) -> Line {
  claim result.follows(wall)

  run = wall.run()
  rise = wall.rise()
  Line { a: rise.neg(), b: run, c: rise.mul_int(wall.from.x).sub(run.mul_int(wall.from.y)) }
}

// The upright line through a spot, whose inner side is to the right.
pub fn Line.upright_at(spot: Spot) -> Line {
  claim result.a.value() > 0 and result.b.value() == 0 and result.at(spot.place()) == 0

  Line { a: spot.scale, b: Integer.from_int(0), c: spot.x.neg() }
}

pub fn Line.flipped(self) -> Line {
  claim result.a.value() == -@a.value() and result.b.value() == -@b.value()
  claim every place: Place { result.at(place) == -@at(place) }

  Line { a: @a.neg(), b: @b.neg(), c: @c.neg() }
}

// Returns 1 for a spot on the inner side, 0 on the line, and -1 on the outer side.
pub fn Line.side(self, spot: Spot) -> Int {
  claim result == @at(spot.place()).sign()

  distance = @a.mul(spot.x).add(@b.mul(spot.y)).add(@c.mul(spot.scale))
  proof sign_of_value(distance)
  distance.sign()
}

pub spec fn Line.meeting(self, next: Line) -> Place {
  opaque
  Place {
    x: @b.value() * next.c.value() - next.b.value() * @c.value(),
    y: @c.value() * next.a.value() - next.c.value() * @a.value(),
    scale: @bend_to(next),
  }
}

// Where the two lines meet. `next` has to turn left from this one.
pub fn Line.meet(self, next: Line) -> Spot {
  claim @at(result.place()) == 0 and next.at(result.place()) == 0
  claim result.place().scale == @bend_to(next)

  Spot {
    x: @b.mul(next.c).sub(next.b.mul(@c)),
    y: @c.mul(next.a).sub(next.c.mul(@a)),
    scale: @a.mul(next.b).sub(next.a.mul(@b)),
  }
}

// Adds up positive multiples of two lines that face up and down, so that y drops out. Whatever is
// on the inner side of both is on the inner side of the result.
pub fn Line.cancel_y(self, other: Line) -> Line {
  claim if @b.value() > 0 and other.b.value() < 0 { result.b.value() == 0 }
  claim result.is_implied_by(self, other)
  claim every place: Place {
    if @b.value() > 0 and other.b.value() < 0 and result.at(place) >= 0 {
      @leaves_room_with(other, place)
    }
  }

  @blend(other.b.abs(), other, @b.abs())
}

// The same for x, with lines that face right and left.
pub fn Line.cancel_x(self, other: Line) -> Line {
  claim if @a.value() > 0 and other.a.value() < 0 { result.a.value() == 0 }
  claim if @b.value() == 0 and other.b.value() == 0 { result.b.value() == 0 }
  claim result.is_implied_by(self, other)
  claim every place: Place {
    if @a.value() > 0 and other.a.value() < 0 and result.at(place) >= 0 {
      @leaves_room_with(other, place)
    }
  }

  @blend(other.a.abs(), other, @a.abs())
}

// If the place isn't strictly inside one of these lines, then it isn't outside the other.
pub spec fn Line.leaves_room_with(self, other: Line, place: Place) -> Bool {
  (if @at(place) <= 0 { other.at(place) >= 0 }) and (if other.at(place) <= 0 { @at(place) >= 0 })
}

pub spec fn Line.is_implied_by(self, one: Line, other: Line) -> Bool {
  every place: Place {
    if one.at(place) >= 0 and other.at(place) >= 0 { @at(place) >= 0 }
  }
}

pub spec fn Line.is_as_strict_as(self, other: Line) -> Bool {
  every place: Place {
    if place.scale > 0 and @at(place) >= 0 { other.at(place) >= 0 }
  }
}

fn Line.blend(self, weight: Integer, other: Line, other_weight: Integer) -> Line {
  claim every place: Place {
    result.at(place) == weight.value() * @at(place) + other_weight.value() * other.at(place)
  }

  Line {
    a: @a.mul(weight).add(other.a.mul(other_weight)),
    b: @b.mul(weight).add(other.b.mul(other_weight)),
    c: @c.mul(weight).add(other.c.mul(other_weight)),
  }
}

pub proof fn Line.excludes_everything(self) {
  require @a.value() == 0, @b.value() == 0, @c.value() < 0
  claim every place: Place {
    if place.scale > 0 { @at(place) < 0 }
  }
}

pub proof fn Line.allows_everything(self) {
  require @a.value() == 0, @b.value() == 0, @c.value() >= 0
  claim every place: Place {
    if place.scale > 0 { @at(place) >= 0 }
  }
}
