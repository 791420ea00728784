// Runs large rooms of awkward shapes through the package, checks what's quick to check, and prints
// how long each took. An argument sets the number of corners.

import lamps { Point, Room }
import math { tau }
import random

fn at(x: Int, y: Int) -> Point { Point { x, y } }

fn on_circle(radius: Int, part: F64) -> Point {
  x = (F64(radius) * (tau * part).cos()).to_int() else panic("the radius fits")
  y = (F64(radius) * (tau * part).sin()).to_int() else panic("the radius fits")
  at(x, y)
}

// Every wall bounds the region for a single lamp.
fn bowl(size: Size) -> List<Point> { List.filled_by(size, i => at(i, i * i)) }

// Only a small region in the middle sees the tips of all the spikes.
fn star(size: Size) -> List<Point> {
  var rng = random.new(1)
  List.filled_by(
    size,
    i => on_circle(1_000_000_000_000 * (1 + rng.below(1000)), F64(i) / F64(size)),
  )
}

// It needs a lamp for each tooth, and each shines down the whole corridor, so it is slow.
fn comb(size: Size) -> List<Point> {
  var outline: List<Point> = [at(0, 0), at(1, 10)]
  for tooth in 1..size / 3 {
    outline.extend([at(6 * tooth - 4, 1), at(6 * tooth, 1), at(6 * tooth + 1, 10)])
  }

  outline + [at(6 * (size / 3) - 4, 0)]
}

// The sweep crosses all its teeth at once.
fn comb_on_its_side(size: Size) -> List<Point> { comb(size).map(corner => at(corner.y, corner.x)) }

// A winding passage with rough walls.
fn cave(size: Size) -> List<Point> {
  var rng = random.new(2)
  floor = List.filled_by(size / 2, i => at(10 * i, (i % 40 - 20).abs() * 10 - rng.below(50)))
  roof = List.filled_by(size / 2, i => at(10 * i, (i % 40 - 20).abs() * 10 + 1 + rng.below(50)))
  floor + roof.reversed()
}

// A round hall with a slanting alcove at every few corners. This is slow too: it needs very
// many lamps, and each sees much of the room.
fn hall(size: Size) -> List<Point> {
  count = size / 3
  var outline = List<Point>()
  for i in 0..count {
    outline.push(on_circle(1 << 50, F64(i) / F64(count)))
    outline.push(on_circle((1 << 50) + (1 << 50) / count, (F64(i) + 0.9) / F64(count)))
    outline.push(on_circle(1 << 50, (F64(i) + 0.5) / F64(count)))
  }

  outline
}

fn twice_area(a: Point, b: Point, c: Point) -> i128 {
  i128(b.x - a.x) * (c.y - a.y) - i128(b.y - a.y) * (c.x - a.x)
}

fn try_room(name: Str, outline: [Point], needs_one_lamp: Bool) {
  start = Clock.monotonic()
  room = Room(outline)
  placed = lamps.place(room)
  placed_at = Clock.monotonic()
  region_size = lamps.single_lamp_region(room).map(region => region.corners().size) else 0
  Console.print(
    "{name}: {outline.size} corners, {placed.size} lamps in {placed_at - start}, a region with {region_size} corners in {Clock.monotonic() - placed_at}"
  )

  var unlit: i128 = 0
  for wall in room.walls() { unlit += twice_area(outline[0], wall.from, wall.to) }
  for lamp in placed {
    for triangle in lamp.triangles { unlit -= twice_area(triangle.a, triangle.b, triangle.c) }
  }

  if unlit != 0 { panic("the triangles' area isn't the room's") }
  if placed.sum(lamp => lamp.triangles.size) != outline.size - 2 { panic("a triangle is missing") }
  if 3 * placed.size > outline.size { panic("there are too many lamps") }
  if (placed.size == 1) != needs_one_lamp or (region_size > 0) != needs_one_lamp {
    panic("the verdict on a single lamp is wrong")
  }
}

fn main() {
  size: Size = match Env.args() {
    [given] => given.to_int() else panic("the argument is a number of corners")
    else => 9_000
  }

  try_room("bowl", bowl(size), true)
  try_room("star", star(size), true)
  try_room("comb", comb(size), false)
  try_room("comb on its side", comb_on_its_side(size), false)
  try_room("cave", cave(size), false)
  try_room("hall", hall(size), false)
}
