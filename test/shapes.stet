// Outlines that both the scripts and the tests use.

import lamps { Point }
import math { tau }

pub fn at(x: Int, y: Int) -> Point { Point { x, y } }

pub fn on_circle(radius: Int, part: F64) -> Point {
  x = (F64(radius) * (tau * part).cos()).to_int() else panic("the radius fits")
  y = (F64(radius) * (tau * part).sin()).to_int() else panic("the radius fits")
  at(x, y)
}

// The outline as it is, and turned and mirrored in the seven other ways.
pub fn orientations(outline: [Point]) -> List<List<Point>> {
  [(1, 1), (1, -1), (-1, 1), (-1, -1)].flat_map(((x_sign, y_sign)) => {
    mirrored = outline.map(corner => at(corner.x * x_sign, corner.y * y_sign))
    [mirrored, mirrored.map(corner => at(corner.y, corner.x))]
  })
}
