// Slow, obvious geometry for small coordinates, which calls none of the package's code.

import lamps { Point, Wall }

// Twice the area of a triangle, which is negative if it runs clockwise.
pub fn area(a: Point, b: Point, c: Point) -> Int {
  a.x * b.y - b.x * a.y + b.x * c.y - c.x * b.y + c.x * a.y - a.x * c.y
}

pub fn walls(outline: [Point]) -> List<Wall> {
  List.filled_by(outline.size, i => Wall { from: outline[i], to: outline[(i + 1) % outline.size] })
}

pub fn outline_area(outline: [Point]) -> Int {
  walls(outline).sum(wall => area(outline[0], wall.from, wall.to))
}

fn is_on(wall: Wall, point: Point) -> Bool {
  min(wall.from.x, wall.to.x) <= point.x <= max(wall.from.x, wall.to.x)
    and min(wall.from.y, wall.to.y) <= point.y <= max(wall.from.y, wall.to.y)
    and area(wall.from, wall.to, point) == 0
}

fn cross_each_other(a: Wall, b: Wall) -> Bool {
  area(a.from, a.to, b.from).sign() * area(a.from, a.to, b.to).sign() < 0
    and area(b.from, b.to, a.from).sign() * area(b.from, b.to, a.to).sign() < 0
}

pub fn share_a_point(a: Wall, b: Wall) -> Bool {
  cross_each_other(a, b) or is_on(a, b.from) or is_on(a, b.to) or is_on(b, a.from) or is_on(b, a.to)
}

// Whether walls number i and j share more than a corner that joins them.
pub fn clash(all: [Wall], i: Int, j: Int) -> Bool {
  if (i + 1) % all.size == j {
    return is_on(all[i], all[j].to) or is_on(all[j], all[i].from)
  }

  if (j + 1) % all.size == i { return clash(all, j, i) }
  i != j and share_a_point(all[i], all[j])
}

pub fn is_simple(outline: [Point]) -> Bool {
  all = walls(outline)
  for i in 0..all.size {
    for j in 0..i {
      if clash(all, i, j) { return false }
    }
  }

  all.size >= 3
}
