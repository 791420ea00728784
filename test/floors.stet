// Rooms with pillars that both the scripts and the tests use.

import lamps { Point, Room }
import math { tau }
import ./shapes { at, box, nearest, orientations }

pub data Layout { outline: List<Point>, pillars: List<List<Point>> }

pub fn Layout.room(self) -> Room { Room.with_pillars(@outline, @pillars) }

// The layout as it is, and turned and mirrored in the seven other ways.
pub fn Layout.facings(self) -> List<Layout> {
  outlines = orientations(@outline)
  pillars = @pillars.map(pillar => orientations(pillar))
  List.filled_by(8, way => Layout {
    outline: outlines[way],
    pillars: pillars.map(ways => ways[way]),
  })
}

pub fn circle(radius: F64, walls: Size, middle: Point = Point { x: 0, y: 0 }) -> List<Point> {
  List.filled_by(walls, i => {
    angle = tau * F64(i) / F64(walls)
    offset = nearest(radius * angle.cos(), radius * angle.sin())
    at(middle.x + offset.x, middle.y + offset.y)
  })
}

// A square hall with one round pillar.
pub fn round_pillar(walls: Size) -> Layout {
  Layout {
    outline: box(-10_000_000, -10_000_000, 20_000_000, 20_000_000),
    pillars: [circle(1e6, walls)],
  }
}

// A corridor between two circles, each drawn as this many walls.
pub fn ring(walls: Size, scale: F64 = 1.0) -> Layout {
  Layout { outline: circle(10_000.0 * scale, walls), pillars: [circle(7_000.0 * scale, walls)] }
}

// Rows of small square pillars.
pub fn car_park(columns: Size, rows: Size) -> Layout {
  Layout {
    outline: box(0, 0, 80 * columns + 85, 80 * rows + 85),
    pillars: List.filled_by(
      columns * rows,
      i => box(80 * (1 + i / rows), 80 * (1 + i % rows), 5, 5),
    ),
  }
}

// The same with round pillars, each drawn as this many walls.
pub fn colonnade(columns: Size, rows: Size, walls: Size) -> Layout {
  gap = 10_000_000
  Layout {
    outline: box(0, 0, gap * (columns + 1), gap * (rows + 1)),
    pillars: List.filled_by(
      columns * rows,
      i => circle(1e6, walls, at(gap * (1 + i / rows), gap * (1 + i % rows))),
    ),
  }
}
