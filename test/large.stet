// Runs large rooms of awkward shapes through the package, checks the lamps with slow and obvious
// geometry, and prints how long each took. An argument sets the number of corners.

import lamps { Point, Room }
import random
import ./checks { check_lamps, check_none_is_needless, twice_area }
import ./facings { Facing }
import ./shapes { at, comb, on_circle, sawblade }

const usual_size = 10_000

// For a room of up to 10,000 corners, and for the long cave, which the search has to give up on.
const time_limit = 10s

// At this size, work that grows with the square of the corners takes many seconds.
const timed_size = 400_000

// Every wall bounds the region for a single lamp.
fn bowl(size: Size) -> List<Point> { List.filled_by(size, i => at(i, i * i)) }

// Only a small region in the middle sees the tips of all the spikes.
fn star(size: Size) -> List<Point> {
  var rng = random.new(1)
  List.filled_by(
    size,
    i => on_circle(1_000_000_000_000 * (1 + rng.below(1000)), F64(i) / F64(size)),
  )
}

// The sweep crosses all its teeth at once.
fn comb_on_its_side(size: Size) -> List<Point> {
  comb(size / 3).map(corner => at(corner.y, corner.x))
}

// A winding passage with rough walls.
fn cave(size: Size) -> List<Point> {
  var rng = random.new(2)
  floor = List.filled_by(size / 2, i => at(10 * i, (i % 40 - 20).abs() * 10 - rng.below(50)))
  roof = List.filled_by(size / 2, i => at(10 * i, (i % 40 - 20).abs() * 10 + 1 + rng.below(50)))
  floor + roof.reversed()
}

// A round hall with a slanting alcove at every few corners. This is slow: it needs very many
// lamps, and each sees much of the room.
fn hall(size: Size) -> List<Point> {
  count = size / 3
  var outline = List<Point>()
  for i in 0..count {
    outline.push(on_circle(1 << 50, F64(i) / F64(count)))
    outline.push(on_circle((1 << 50) + (1 << 50) / count, (F64(i) + 0.9) / F64(count)))
    outline.push(on_circle(1 << 50, (F64(i) + 0.5) / F64(count)))
  }

  outline
}

// Its passages are one square wide, with a corner at every step, so very many corners are in line.
fn maze(size: Size) -> List<Point> {
  var rng = random.new(3), squares = Set<Point>()
  width = (size / 4).isqrt()
  for x in 0..width {
    for y in 0..width {
      squares.add(at(2 * x, 2 * y))
      if x > 0 and (y == 0 or rng.below(2) == 0) {
        squares.add(at(2 * x - 1, 2 * y))
      } else if y > 0 {
        squares.add(at(2 * x, 2 * y - 1))
      }
    }
  }

  var next = Map<Point, Point>()
  for Point { x, y } in squares {
    if not squares.has(at(x, y - 1)) { next[at(x, y)] = at(x + 1, y) }
    if not squares.has(at(x + 1, y)) { next[at(x + 1, y)] = at(x + 1, y + 1) }
    if not squares.has(at(x, y + 1)) { next[at(x + 1, y + 1)] = at(x, y + 1) }
    if not squares.has(at(x - 1, y)) { next[at(x, y + 1)] = at(x, y) }
  }

  var outline: List<Point> = [at(0, 0)]
  while outline.size < next.size {
    outline.push(next.get(outline[outline.size - 1]) else panic("the walls form a loop"))
  }

  outline
}

// One lamp lights it. The sweep comes to its teeth from the top down, and then crosses them all.
fn saw(size: Size) -> List<Point> {
  teeth = size / 2 - 1
  var outline = List<Point>()
  for tooth in 0..teeth {
    outline.extend([at(size, -2 * tooth), at(tooth, -2 * tooth - 1)])
  }

  outline + [at(size, -2 * teeth), at(size * size, -teeth)]
}

// Swapping two corners that are far apart has to get the outline refused.
fn check_refusal(outline: [Point]) {
  var tangled = copy outline
  tangled.swap(outline.size / 7, outline.size / 3)
  _ = Room(tangled) catch :walls_meet(a, b) {
    if twice_area(a.from, a.to, b.from).sign() * twice_area(a.from, a.to, b.to).sign() > 0
        or twice_area(b.from, b.to, a.from).sign() * twice_area(b.from, b.to, a.to).sign() > 0 {
      panic("the walls that were named keep clear of each other")
    }

    return
  }

  panic("a tangled outline was accepted")
}

fn time_to_accept(outline: [Point]) -> Duration {
  start = Clock.monotonic()
  room = Room(outline)
  if room.corners.size != outline.size { panic("a corner is missing") }
  Clock.monotonic() - start
}

// Whatever its shape, and whichever way it faces, a room takes about as long to accept as a convex
// one. That sets the limit by this machine's speed, and the extra second allows for a busy one.
fn check_times_to_accept() {
  size = timed_size
  limit = time_to_accept(bowl(size)) * 50 + 1s
  for outline in [star(size), comb(size / 3), cave(size), hall(size), maze(size), saw(size)] {
    for way in Facing.all {
      taken = time_to_accept(outline.map(corner => way.move(corner)))
      if taken > limit {
        panic("accepting a room took {taken}, which is over {limit}")
      }
    }
  }
}

fn try_room(name: Str, outline: [Point], needs_one_lamp: Bool) -> Duration {
  start = Clock.monotonic()
  room = Room(outline)
  placed = lamps.place(room)
  placed_at = Clock.monotonic()
  region_size = lamps.single_lamp_region(room).map(region => region.corners().size) else 0
  Console.print(
    "{name}: {outline.size} corners, {placed.size} lamps in {placed_at - start}, a region with {region_size} corners in {Clock.monotonic() - placed_at}"
  )

  if (placed.size == 1) != needs_one_lamp or (region_size > 0) != needs_one_lamp {
    panic("the verdict on a single lamp is wrong")
  }

  check_lamps(room, placed)
  check_refusal(outline)
  placed_at - start
}

fn main() {
  size: Size = match Env.args() {
    [given] => given.to_int() else panic("the argument is a number of corners")
    else => usual_size
  }

  times = [
    try_room("bowl", bowl(size), true),
    try_room("star", star(size), true),
    try_room("comb", comb(size / 3), false),
    try_room("comb on its side", comb_on_its_side(size), false),
    try_room("cave", cave(size), false),
    try_room("hall", hall(size), false),
    try_room("maze", maze(size), false),
    try_room("saw", saw(size), true),
    try_room("sawblade", sawblade(size), false),
  ]

  if size <= 10_000 and times.any(taken => taken > time_limit) { panic("a room took too long") }
  if try_room("long cave", cave(timed_size), false) > time_limit {
    panic("the search didn't give up")
  }

  for outline in [comb(300), comb_on_its_side(900), cave(900), hall(900), maze(900)] {
    check_none_is_needless(Room(outline))
  }

  check_times_to_accept()
}
