// Outlines to test with.

import lamps { Point }
import random
import ./plain

pub fn at(x: Int, y: Int) -> Point { Point { x, y } }

pub fn points(pairs: [(Int, Int)]) -> List<Point> { pairs.map(((x, y)) => at(x, y)) }

// Calls `visit` with each way to continue `start` through other points of a 3 by 3 grid.
pub fn each_tiny_outline(start: [Point], visit: fn([Point])) {
  var unfinished: List<List<Point>> = [copy start]
  while unfinished.pop() is some(outline) {
    if outline.size >= 3 { visit(outline) }
    if outline.size == 6 { continue }
    for cell in 0..9 {
      point = at(cell % 3, cell / 3)
      if not outline.has(point) { unfinished.push(outline + [point]) }
    }
  }
}

// A simple polygon of up to 40 corners, in either direction. Its grid is often so small that many
// corners are in line.
pub fn random_outline(edit rng: random.Rng) -> List<Point> {
  width = [4, 6, 9, 14, 200][rng.below(5)]
  wanted = 3 + rng.below(38)
  var outline = points([(0, 0), (width - 1, rng.below(width - 1)), (rng.below(width), width - 1)])
  for _ in 0..wanted * 8 {
    var changed = copy outline
    place = rng.below(outline.size)
    point = at(rng.below(width), rng.below(width))
    if outline.size < wanted { changed.insert(place, point) } else { changed[place] = point }
    if changed.count(other => other == point) == 1 and fits(changed, place) { outline = changed }
  }

  if rng.below(2) == 0 { outline.reverse() }
  outline
}

// Whether the two walls at a corner keep clear of all the others.
fn fits(outline: [Point], corner: Int) -> Bool {
  walls = plain.walls(outline)
  before = (corner + walls.size - 1) % walls.size
  for other in 0..walls.size {
    if plain.clash(walls, corner, other) or plain.clash(walls, before, other) { return false }
  }

  true
}
