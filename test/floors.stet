// Rooms with pillars that both the scripts and the tests use.

import lamps { Point, Room }
import math { tau }
import ./shapes { at, box, nearest, orientations }

pub data Layout { outline: List<Point>, pillars: List<List<Point>> }

pub fn Layout.room(self) -> Room { Room.with_pillars(@outline, @pillars) }

// The layout as it is, and turned and mirrored in the seven other ways.
pub fn Layout.facings(self) -> List<Layout> {
  outlines = orientations(@outline)
  pillars = @pillars.map(pillar => orientations(pillar))
  List.filled_by(8, way => Layout {
    outline: outlines[way],
    pillars: pillars.map(ways => ways[way]),
  })
}

pub fn circle(radius: F64, walls: Size, middle: Point = Point { x: 0, y: 0 }) -> List<Point> {
  List.filled_by(walls, i => {
    angle = tau * F64(i) / F64(walls)
    offset = nearest(radius * angle.cos(), radius * angle.sin())
    at(middle.x + offset.x, middle.y + offset.y)
  })
}

// A square hall with one round pillar.
pub fn round_pillar(walls: Size) -> Layout {
  Layout {
    outline: box(-10_000_000, -10_000_000, 20_000_000, 20_000_000),
    pillars: [circle(1e6, walls)],
  }
}

// A corridor between two circles, each drawn as this many walls.
pub fn ring(walls: Size, scale: F64 = 1.0) -> Layout {
  Layout { outline: circle(10_000.0 * scale, walls), pillars: [circle(7_000.0 * scale, walls)] }
}

// Rows of small square pillars.
pub fn car_park(columns: Size, rows: Size) -> Layout {
  Layout {
    outline: box(0, 0, 80 * columns + 85, 80 * rows + 85),
    pillars: List.filled_by(
      columns * rows,
      i => box(80 * (1 + i / rows), 80 * (1 + i % rows), 5, 5),
    ),
  }
}

// The same with round pillars, each drawn as this many walls.
pub fn colonnade(columns: Size, rows: Size, walls: Size) -> Layout {
  gap = 10_000_000
  Layout {
    outline: box(0, 0, gap * (columns + 1), gap * (rows + 1)),
    pillars: List.filled_by(
      columns * rows,
      i => circle(1e6, walls, at(gap * (1 + i / rows), gap * (1 + i % rows))),
    ),
  }
}

// An hourglass whose walls are parabolas, with a row of square pillars across it. It's 40,000,000
// long.
pub data WaistedHall {
  waist: Int = 2_000_000,   // Half of the narrowest width.
  flare: Int = 10_000_000,  // How much farther out each wall is at the ends.
  pillar_count: Size = 500,
  pillar_percent: Int = 50,  // How much of the row is solid.
  row_x: Int = 0,
}

// Its outline has 4 * size + 2 corners.
pub fn WaistedHall.drawn(self, size: Size) -> Layout {
  roof = List.filled_by(2 * size + 1, step => {
    i = step - size
    at((20_000_000 * i).floor_div(size), @waist + @flare * i * i / (size * size))
  })

  pitch = 2 * @waist / @pillar_count
  width = pitch * @pillar_percent / 100
  Layout {
    outline: roof.map(corner => at(corner.x, -corner.y)) + roof.reversed(),
    pillars: List.filled_by(
      @pillar_count,
      j => box(@row_x - width / 2, pitch * j + (pitch - width) / 2 - @waist, width, width),
    ),
  }
}
