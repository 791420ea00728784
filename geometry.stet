// Points, walls and triangles, and the one exact test that all decisions about them come down to.

import big { Integer }

pub data Point { x: Int, y: Int }

Point is Ordered  // From left to right, and then upward.

Point is Shown {
  fn text(self) -> Text { "({@x}, {@y})" }
}

pub data Wall { from: Point, to: Point }

// Which way one direction bends from another, with y pointing up. Opposite ones are `straight` too.
pub type Turn = left | straight | right

// Positive if `second` points to the left of `first`, and negative if it points to the right.
pub spec fn cross(first: Wall, second: Wall) -> Int {
  (first.to.x - first.from.x) * (second.to.y - second.from.y)
    - (first.to.y - first.from.y) * (second.to.x - second.from.x)
}

// Which way the path from `a` through `b` to `c` bends.
pub inline fn turn(a: Point, b: Point, c: Point) -> Turn {
  turn_between(Wall { from: a, to: b }, Wall { from: a, to: c })
}

pub inline fn turn_between(first: Wall, second: Wall) -> Turn {
  claim (result == :left) == (cross(first, second) > 0)
  claim (result == :right) == (cross(first, second) < 0)

  if first.to.x.checked_sub(first.from.x) is some(first_x)
      and first.to.y.checked_sub(first.from.y) is some(first_y)
      and second.to.x.checked_sub(second.from.x) is some(second_x)
      and second.to.y.checked_sub(second.from.y) is some(second_y) {
    leftward = product(first_x, second_y)
    rightward = product(first_y, second_x)
    return if leftward > rightward {
      :left
    } else if leftward < rightward {
      :right
    } else {
      :straight
    }
  }

  turn_between_long(first, second)
}

// It never wraps, as the claim says. With `*`, a build that isn't optimized would spend a third of
// its time testing that.
inline fn product(a: Int, b: Int) -> i128 {
  claim result == a * b

  // No Int is further than 2^63 from zero.
  prove -(1 << 126) <= a * b <= 1 << 126
  i128(a) *% i128(b)
}

const digit: i128 = 1 << 32

// For walls that span more than an Int holds. Their products may not fit an i128, so they're worked
// out in two digits. An Integer would do too, but a proof can't tell that its arithmetic returns,
// and it has to know that of a test that walls are sorted by.
fn turn_between_long(first: Wall, second: Wall) -> Turn {
  claim (result == :left) == (cross(first, second) > 0)
  claim (result == :right) == (cross(first, second) < 0)

  first_x = i128(first.to.x) - first.from.x
  first_y = i128(first.to.y) - first.from.y
  second_x = i128(second.to.x) - second.from.x
  second_y = i128(second.to.y) - second.from.y

  // As in `product`, these never wrap, and testing that would take most of the time.
  high = first_x *% (second_y >> 32) - first_y *% (second_x >> 32)
  low = first_x *% (second_y & (digit - 1)) - first_y *% (second_x & (digit - 1))

  // The two digits make up the whole product.
  prove cross(first, second) == high * digit + low
  carried = high + (low >> 32)
  order = if carried != 0 { carried } else { low & (digit - 1) }
  if order > 0 { :left } else if order < 0 { :right } else { :straight }
}

internal fn Wall.run(self) -> Integer { Integer.from_int(@to.x).sub_int(@from.x) }

internal fn Wall.rise(self) -> Integer { Integer.from_int(@to.y).sub_int(@from.y) }

internal fn Wall.backward(self) -> Wall { Wall { from: @to, to: @from } }

// Its corners run counterclockwise.
pub data Triangle { a: Point, b: Point, c: Point }

internal fn Triangle.sides(self) -> List<Wall> {
  [Wall { from: @a, to: @b }, Wall { from: @b, to: @c }, Wall { from: @c, to: @a }]
}

// For claims: any position with rational coordinates, (x / scale, y / scale), if `scale` is
// positive.
pub spec data Place { x: Int, y: Int, scale: Int }

internal spec fn Place.is_same_as(self, other: Place) -> Bool {
  opaque
  @scale > 0
    and other.scale > 0
    and @x * other.scale == other.x * @scale
    and @y * other.scale == other.y * @scale
}

internal spec fn Point.place(self) -> Place { Place { x: @x, y: @y, scale: 1 } }

// Positive if the place is left of the line from one point to another, and 0 if it's on that line.
pub spec fn leftness(from: Point, to: Point, place: Place) -> Int {
  (to.x - from.x) * (place.y - from.y * place.scale)
    - (to.y - from.y) * (place.x - from.x * place.scale)
}

// A place lights the whole room just if no wall has it on its outer side.
pub spec fn is_within(walls: [Wall], place: Place) -> Bool {
  place.scale > 0 and every wall in walls { leftness(wall.from, wall.to, place) >= 0 }
}
