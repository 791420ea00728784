// Outlines to test with.

import lamps { Point }
import random
import ../test/floors { Floor }
import ../test/shapes { at, box }
import ./plain

pub fn points(pairs: [(Int, Int)]) -> List<Point> { pairs.map(((x, y)) => at(x, y)) }

// Calls `visit` with each way to continue `start` through other points of a 3 by 3 grid.
pub fn each_tiny_outline(start: [Point], visit: fn([Point])) {
  var unfinished: List<List<Point>> = [copy start]
  while unfinished.pop() is some(outline) {
    if outline.size >= 3 { visit(outline) }
    if outline.size == 6 { continue }
    for cell in 0..9 {
      point = at(cell % 3, cell / 3)
      if not outline.has(point) { unfinished.push(outline + [point]) }
    }
  }
}

// A simple polygon of up to 40 corners, in either direction. Its grid is often so small that many
// corners are in line.
pub fn random_outline(edit rng: random.Rng) -> List<Point> {
  width = [4, 6, 9, 14, 200][rng.below(5)]
  wanted = 3 + rng.below(38)
  var outline = points([(0, 0), (width - 1, rng.below(width - 1)), (rng.below(width), width - 1)])
  for _ in 0..wanted * 8 {
    var changed = copy outline
    place = rng.below(outline.size)
    point = at(rng.below(width), rng.below(width))
    if outline.size < wanted { changed.insert(place, point) } else { changed[place] = point }
    if changed.count(other => other == point) == 1 and fits(changed, place) { outline = changed }
  }

  if rng.below(2) == 0 { outline.reverse() }
  outline
}

// Whether the two walls at a corner keep clear of all the others.
fn fits(outline: [Point], corner: Int) -> Bool {
  walls = plain.walls(outline)
  before = (corner + walls.size - 1) % walls.size
  for other in 0..walls.size {
    if plain.clash(walls, corner, other) or plain.clash(walls, before, other) { return false }
  }

  true
}

// A simple polygon of up to 8 corners, in either direction, within a square of this width.
pub fn random_pillar(edit rng: random.Rng, lowest: Point, width: Int) -> List<Point> {
  loop {
    pillar = List.filled_by(
      3 + rng.below(6),
      _ => at(lowest.x + rng.below(width + 1), lowest.y + rng.below(width + 1)),
    )
    if plain.walls(pillar).all(wall => wall.from != wall.to) and plain.is_simple(pillar) {
      return pillar
    }
  }
}

// A room with up to 8 pillars, and at least one. Its grid is often so small that many corners are
// in line.
pub fn random_floor(edit rng: random.Rng) -> Floor {
  loop {
    outline = if rng.below(3) == 0 {
      box(0, 0, 4 + rng.below(16), 4 + rng.below(16))
    } else {
      plain.scaled(random_outline(edit rng), 1 + rng.below(4))
    }

    width = outline.map(corner => max(corner.x, corner.y)).max() else panic("it has corners")
    wanted = 1 + rng.below(8)
    var pillars = List<List<Point>>()
    for _ in 0..30 * wanted {
      lowest = at(rng.below(width), rng.below(width))
      pillar = random_pillar(edit rng, lowest, 1 + rng.below(1 + rng.below(width)))
      fits_in = plain.encloses(outline, pillar) and not plain.touch(outline, pillar)
      if fits_in and pillars.all(other => are_apart(pillar, other)) { pillars.push(pillar) }
      if pillars.size == wanted { break }
    }

    if not pillars.is_empty() { return Floor { outline, pillars } }
  }
}

fn are_apart(one: [Point], other: [Point]) -> Bool {
  not (plain.touch(one, other) or plain.encloses(one, other) or plain.encloses(other, one))
}

// A simple polygon whose corners go once round a point. In half of them one is then nudged,
// so the region for a single lamp is often tiny, or only just gone.
pub fn random_star(edit rng: random.Rng) -> List<Point> {
  reach = [2, 3, 6, 50][rng.below(4)]
  loop {
    var outline = List.filled_by(3 + rng.below(14), _ => {
      at(rng.below(2 * reach + 1) - reach, rng.below(2 * reach + 1) - reach)
    })

    outline.sort_by(corner => F64(corner.y).atan2(F64(corner.x)))
    if rng.below(2) == 0 { outline[rng.below(outline.size)].x += 1 }
    outline.dedup()
    if plain.is_simple(outline) { return outline }
  }
}

// Only its middle, at (1/2, 1/2), sees into all four blades.
pub fn pinwheel() -> List<Point> {
  points([(2, 2), (4, 4), (-1, 2), (-3, 4), (-1, -1), (-3, -3), (2, -1), (4, -3)])
}
