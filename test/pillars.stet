// Large rooms with up to 500 pillars have to be lit in good time.

import lamps { Point }
import random
import ./checks { check_none_is_needless }
import ./floors { Floor, car_park, circle, colonnade }
import ./shapes { at, on_circle, sawblade }
import ./trial { try_floor }

// 500 tiny triangles, in a square that reaches this far from (0, 0). They hide almost nothing, but
// split every lamp's light into hundreds of beams.
fn specks(reach: Int) -> List<List<Point>> {
  var rng = random.new(5)
  gap = 2 * reach / 23
  List.filled_by(500, i => {
    speck(gap * (i % 23) + rng.below(gap - 2) - reach, gap * (i / 23) + rng.below(gap - 2) - reach)
  })
}

fn speck(x: Int, y: Int) -> List<Point> { [at(x, y), at(x + 1, y), at(x, y + 1)] }

// A corridor with teeth on both sides and specks all along it. Each of its many lamps sends
// hundreds of beams through thousands of triangles.
fn double_comb(teeth: Size) -> Floor {
  var top = List<Point>()
  for tooth in 0..teeth {
    x = 6_000 * tooth
    top.extend([at(x, 10_000), at(x + 1_000, 100_000), at(x + 2_000, 10_000)])
  }

  Floor {
    outline: top + top.reversed().map(corner => at(corner.x, -corner.y)),
    pillars: List.filled_by(
      500,
      i => speck(500 + i * (6_000 * (teeth - 1) / 500), i * 7_919 % 9_000),
    ),
  }
}

// A low dome over a row of deep teeth, with a thin screen between them. Each tooth needs a lamp,
// which is near many of the dome's slivers, and hidden from them only at the end of a long way.
fn screened_dome(walls: Size, teeth: Size) -> Floor {
  radius = 1_000_000_000_000
  var outline = List.filled_by(walls + 1, i => {
    Point { x, y } = on_circle(radius, 0.5 * F64(i) / F64(walls))
    at(x, y / 10)
  })

  reach = radius / 10 * 8
  gap = 2 * reach / (teeth + 1)
  for tooth in 0..teeth {
    x = gap * tooth + gap / 2 - reach
    outline.extend([at(x, 0), at(x + gap / 8, -2 * radius), at(x + gap / 4, 0)])
  }

  y = radius / 1_000
  Floor { outline, pillars: [[at(-reach, y), at(reach - 1, y), at(-reach, y + 1)]] }
}

fn main() {
  try_floor("car park", car_park(25, 20), 50)
  try_floor("colonnade", colonnade(25, 20, 19), 500)
  try_floor("rotunda", Floor { outline: circle(1e9, 8_500), pillars: specks(600_000_000) }, 200)
  try_floor("sawblade", Floor { outline: sawblade(8_500), pillars: specks(1 << 49) }, 2_500)
  try_floor("double comb", double_comb(1_416), 2_000)
  try_floor("screened dome", screened_dome(5_000, 1_500), 1_600)

  for floor in [car_park(8, 6), colonnade(4, 3, 40), double_comb(30)] {
    check_none_is_needless(floor.room())
  }
}
