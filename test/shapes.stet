// Outlines that both the scripts and the tests use.

import lamps { Point }
import math { tau }

pub fn at(x: Int, y: Int) -> Point { Point { x, y } }

pub fn on_circle(radius: Int, part: F64) -> Point {
  x = (F64(radius) * (tau * part).cos()).to_int() else panic("the radius fits")
  y = (F64(radius) * (tau * part).sin()).to_int() else panic("the radius fits")
  at(x, y)
}

// A hall that two parabolas pinch in the middle. It has 4 * size + 2 corners.
pub fn hourglass(size: Size) -> List<Point> {
  roof = List.filled_by(2 * size + 1, step => {
    i = step - size
    at(10 * size * i, size * size + 5 * i * i)
  })

  roof.map(corner => at(corner.x, -corner.y)) + roof.reversed()
}

// A corridor that follows six parabolas, up and down in turn. It has 12 * size + 2 corners.
pub fn wave(size: Size) -> List<Point> {
  lower_wall = List.filled_by(6 * size + 1, i => {
    height = 12 * (i % size) * (size - i % size)
    at(10 * size * i, if (i / size) % 2 == 0 { height } else { -height })
  })

  lower_wall + lower_wall.reversed().map(corner => at(corner.x, corner.y + 4 * size * size))
}

// A corridor between two half circles, each drawn as this many walls.
pub fn bend(walls: Size) -> List<Point> {
  half_circle(10_000, walls) + half_circle(7_000, walls).reversed()
}

fn half_circle(radius: F64, walls: Size) -> List<Point> {
  List.filled_by(walls + 1, i => {
    angle = tau / 2.0 * F64(i) / F64(walls)
    nearest(radius * angle.cos(), radius * angle.sin())
  })
}

// No position sees the tips of two teeth, so it needs a lamp for each, which is a third of its
// corners. A long one is slow, since each lamp shines down the whole corridor.
pub fn comb(teeth: Size) -> List<Point> {
  var outline: List<Point> = [at(0, 0), at(1, 10)]
  for tooth in 1..teeth {
    outline.extend([at(6 * tooth - 4, 1), at(6 * tooth, 1), at(6 * tooth + 1, 10)])
  }

  outline + [at(6 * teeth - 4, 0)]
}

// A round hall with so many spikes, which lean so far, that the search looks from nearly every
// corner. That's its slowest case.
pub fn sawblade(size: Size) -> List<Point> {
  count = size / 3
  var outline = List<Point>()
  for i in 0..count {
    outline.push(on_circle(1 << 50, F64(i) / F64(count)))
    outline.push(on_circle((1 << 50) + (1 << 50) / count, (F64(i) + 8.0) / F64(count)))
    outline.push(on_circle(1 << 50, (F64(i) + 0.3) / F64(count)))
  }

  outline
}

pub fn nearest(x: F64, y: F64) -> Point {
  at(x.round().to_int() else panic("x fits"), y.round().to_int() else panic("y fits"))
}

pub fn box(x: Int, y: Int, width: Int, height: Int) -> List<Point> {
  [at(x, y), at(x + width, y), at(x + width, y + height), at(x, y + height)]
}
