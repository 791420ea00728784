// Floors that both the scripts and the tests use.

import lamps { Point, Room }
import math { tau }
import ./facings { Facing }
import ./shapes { at, box, nearest }

// An outline, and the pillars that stand in it.
pub data Floor { outline: List<Point>, pillars: List<List<Point>> = [] }

pub fn Floor.room(self) -> Room {
  if @pillars.is_empty() { Room(@outline) } else { Room.with_pillars(@outline, @pillars) }
}

pub fn Floor.moved(self, move: fn(Point) -> Point) -> Floor {
  Floor { outline: @outline.map(move), pillars: @pillars.map(pillar => pillar.map(move)) }
}

pub fn Floor.facing(self, way: Facing) -> Floor { @moved(point => way.move(point)) }

pub fn Floor.facings(self) -> List<Floor> { Facing.all.map(way => @facing(way)) }

pub fn circle(radius: F64, walls: Size, middle: Point = Point { x: 0, y: 0 }) -> List<Point> {
  List.filled_by(walls, i => {
    angle = tau * F64(i) / F64(walls)
    offset = nearest(radius * angle.cos(), radius * angle.sin())
    at(middle.x + offset.x, middle.y + offset.y)
  })
}

// A square hall with one round pillar.
pub fn round_pillar(walls: Size) -> Floor {
  Floor {
    outline: box(-10_000_000, -10_000_000, 20_000_000, 20_000_000),
    pillars: [circle(1e6, walls)],
  }
}

// A corridor between two circles, each drawn as this many walls.
pub fn ring(walls: Size, scale: F64 = 1.0) -> Floor {
  Floor { outline: circle(10_000.0 * scale, walls), pillars: [circle(7_000.0 * scale, walls)] }
}

// Rows of small square pillars.
pub fn car_park(columns: Size, rows: Size) -> Floor {
  Floor {
    outline: box(0, 0, 80 * columns + 85, 80 * rows + 85),
    pillars: List.filled_by(
      columns * rows,
      i => box(80 * (1 + i / rows), 80 * (1 + i % rows), 5, 5),
    ),
  }
}

// The same with round pillars, each drawn as this many walls.
pub fn colonnade(columns: Size, rows: Size, walls: Size) -> Floor {
  gap = 10_000_000
  Floor {
    outline: box(0, 0, gap * (columns + 1), gap * (rows + 1)),
    pillars: List.filled_by(
      columns * rows,
      i => circle(1e6, walls, at(gap * (1 + i / rows), gap * (1 + i % rows))),
    ),
  }
}

// An hourglass whose walls are parabolas, with a row of square pillars across it. It's 40,000,000
// long.
pub data WaistedHall {
  waist: Int = 2_000_000,   // Half of the narrowest width.
  flare: Int = 10_000_000,  // How much farther out each wall is at the ends.
  pillar_count: Size = 500,
  pillar_percent: Int = 50,  // How much of the row is solid.
  row_x: Int = 0,
}

// Its outline has 4 * size + 2 corners.
pub fn WaistedHall.drawn(self, size: Size) -> Floor {
  roof = List.filled_by(2 * size + 1, step => {
    i = step - size
    at((20_000_000 * i).floor_div(size), @waist + @flare * i * i / (size * size))
  })

  pitch = 2 * @waist / @pillar_count
  width = pitch * @pillar_percent / 100
  Floor {
    outline: roof.map(corner => at(corner.x, -corner.y)) + roof.reversed(),
    pillars: List.filled_by(
      @pillar_count,
      j => box(@row_x - width / 2, pitch * j + (pitch - width) / 2 - @waist, width, width),
    ),
  }
}

// A hall with deep, narrow bays along its left wall, and a slightly rough wall on its right. Its
// one pillar is a thin partition between them, which is drawn with many corners on the rough side.
pub data PartitionedHall {
  length: Int,
  width: Int,
  bays: Row,
  bay_depth: Int,
  bump_count: Size,
  roughness: Int,  // Each bump is from 1 to this deep.
  partition: Row,
  partition_x: Int,
  origin: Point,  // This is moved to (0, 0).
}

// Evenly spaced places along a hall.
pub data Row { first: Int, pitch: Int, count: Size }

fn Row.places(self) -> List<Int> { List.filled_by(@count, i => @first + @pitch * i) }

pub fn PartitionedHall.drawn(self) -> Floor {
  var outline: List<Point> = [at(0, 0)]
  for y in @bays.places() {
    outline.extend([at(0, y), at(-@bay_depth, y + @bays.pitch / 4), at(0, y + @bays.pitch / 2)])
  }

  outline.push(at(0, @length))
  pitch = @length / @bump_count
  for i in 0..@bump_count {
    y = @length - pitch * i
    outline.extend([at(@width, y), at(@width + 1 + 7 * i % @roughness, y - pitch / 2)])
  }

  outline.push(at(@width, 0))
  pillar = @partition.places().map(y => at(@partition_x, y)) + [at(@partition_x - 100, @length / 2)]
  Floor { outline, pillars: [pillar] }.moved(point => at(point.x - @origin.x, point.y - @origin.y))
}

// The origin is halfway along it, or else at its first corner.
pub fn hall_with_bays(is_centered: Bool) -> Floor {
  PartitionedHall {
    length: 3_000_000,
    width: 600_000,
    bays: Row { first: 150_000, pitch: 2_000, count: 1_300 },
    bay_depth: 300_000,
    bump_count: 2_500,
    roughness: 23,
    partition: Row { first: 1_000, pitch: 2_998, count: 1_001 },
    partition_x: 120_000,
    origin: at(0, if is_centered { 1_500_000 } else { 0 }),
  }.drawn()
}

// The partition leaves only a narrow passage. It has about 10,000 corners times the fineness.
pub fn hall_with_passage(fineness: Size) -> Floor {
  PartitionedHall {
    length: 300_000_000,
    width: 20_100_000,
    bays: Row { first: 270_000_000, pitch: 24_000 / fineness, count: 1_000 * fineness },
    bay_depth: 200_000_000,
    bump_count: 1_500 * fineness,
    roughness: 1,
    partition: Row { first: 1_000, pitch: 75_187 / fineness, count: 3_990 * fineness + 1 },
    partition_x: 20_000_000,
    origin: at(-80_000_000, 150_000_000),
  }.drawn()
}
