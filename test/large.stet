// Runs large rooms of awkward shapes through the package, checks the lamps with slow and obvious
// geometry, and prints how long each took. An argument sets the number of corners.

import lamps { Point, Room }
import random
import ./checks { check_none_is_needless, twice_area }
import ./facings { Facing }
import ./floors { Floor }
import ./shapes { at, comb, on_circle, sawblade }
import ./trial { number_given, try_floor, usual_time_limit }

const usual_size = 10_000

// A larger size may take quadratic time.
const no_time_limit = Duration.from_ms(Int.max_value())

// At this size, work that grows with the square of the corners takes many seconds.
const timed_size = 400_000

// Every wall bounds the region for a single lamp.
fn bowl(size: Size) -> List<Point> { List.filled_by(size, i => at(i, i * i)) }

// Only a small region in the middle sees the tips of all the spikes.
fn star(size: Size) -> List<Point> {
  var rng = random.new(1)
  List.filled_by(
    size,
    i => on_circle(1_000_000_000_000 * (1 + rng.below(1000)), F64(i) / F64(size)),
  )
}

// The sweep crosses all its teeth at once.
fn comb_on_its_side(size: Size) -> List<Point> {
  comb(size / 3).map(corner => at(corner.y, corner.x))
}

// A winding passage with rough walls.
fn cave(size: Size) -> List<Point> {
  var rng = random.new(2)
  lower = List.filled_by(size / 2, i => at(10 * i, (i % 40 - 20).abs() * 10 - rng.below(50)))
  upper = List.filled_by(size / 2, i => at(10 * i, (i % 40 - 20).abs() * 10 + 1 + rng.below(50)))
  lower + upper.reversed()
}

// A round hall with a slanting alcove at every few corners. This is slow: it needs very many
// lamps, and each sees much of the room.
fn hall(size: Size) -> List<Point> {
  count = size / 3
  var outline = List<Point>()
  for i in 0..count {
    outline.push(on_circle(1 << 50, F64(i) / F64(count)))
    outline.push(on_circle((1 << 50) + (1 << 50) / count, (F64(i) + 0.9) / F64(count)))
    outline.push(on_circle(1 << 50, (F64(i) + 0.5) / F64(count)))
  }

  outline
}

// Its passages are one square wide, with a corner at every step, so very many corners are in line.
fn maze(size: Size) -> List<Point> {
  var rng = random.new(3), squares = Set<Point>()
  width = (size / 4).isqrt()
  for x in 0..width {
    for y in 0..width {
      squares.add(at(2 * x, 2 * y))
      if x > 0 and (y == 0 or rng.below(2) == 0) {
        squares.add(at(2 * x - 1, 2 * y))
      } else if y > 0 {
        squares.add(at(2 * x, 2 * y - 1))
      }
    }
  }

  var next = Map<Point, Point>()
  for Point { x, y } in squares {
    if not squares.has(at(x, y - 1)) { next[at(x, y)] = at(x + 1, y) }
    if not squares.has(at(x + 1, y)) { next[at(x + 1, y)] = at(x + 1, y + 1) }
    if not squares.has(at(x, y + 1)) { next[at(x + 1, y + 1)] = at(x, y + 1) }
    if not squares.has(at(x - 1, y)) { next[at(x, y + 1)] = at(x, y) }
  }

  var outline: List<Point> = [at(0, 0)]
  while outline.size < next.size {
    outline.push(next.get(outline[outline.size - 1]) else panic("the walls form a loop"))
  }

  outline
}

// One lamp lights it. The sweep comes to its teeth from the top down, and then crosses them all.
fn saw(size: Size) -> List<Point> {
  teeth = size / 2 - 1
  var outline = List<Point>()
  for tooth in 0..teeth {
    outline.extend([at(size, -2 * tooth), at(tooth, -2 * tooth - 1)])
  }

  outline + [at(size, -2 * teeth), at(size * size, -teeth)]
}

// Swapping two corners that are far apart has to get the outline refused.
fn check_refusal(outline: [Point]) {
  var tangled = copy outline
  tangled.swap(outline.size / 7, outline.size / 3)
  _ = Room(tangled) catch :walls_meet(a, b) {
    if twice_area(a.from, a.to, b.from).sign() * twice_area(a.from, a.to, b.to).sign() > 0
        or twice_area(b.from, b.to, a.from).sign() * twice_area(b.from, b.to, a.to).sign() > 0 {
      panic("the walls that were named keep clear of each other")
    }

    return
  }

  panic("a tangled outline was accepted")
}

fn time_to_accept(outline: [Point]) -> Duration {
  start = Clock.monotonic()
  room = Room(outline)
  if room.corners.size != outline.size { panic("a corner is missing") }
  Clock.monotonic() - start
}

// Whatever its shape, and whichever way it faces, a room takes about as long to accept as a convex
// one. That sets the limit by this machine's speed, and the extra second allows for a busy one.
fn check_times_to_accept() {
  size = timed_size
  limit = time_to_accept(bowl(size)) * 50 + 1s
  for outline in [star(size), comb(size / 3), cave(size), hall(size), maze(size), saw(size)] {
    for way in Facing.all {
      taken = time_to_accept(outline.map(corner => way.move(corner)))
      if taken > limit {
        panic("accepting a room took {taken}, which is over {limit}")
      }
    }
  }
}

fn main() {
  size = number_given("corners") else usual_size
  time_limit = if size <= usual_size { usual_time_limit } else { no_time_limit }
  for (name, outline, most) in [
    ("bowl", bowl(size), 1),
    ("star", star(size), 1),
    ("comb", comb(size / 3), size / 3),
    ("comb on its side", comb_on_its_side(size), size / 3),
    ("cave", cave(size), size / 3),
    ("hall", hall(size), size / 3),
    ("maze", maze(size), size / 3),
    ("saw", saw(size), 1),
    ("sawblade", sawblade(size), size / 3),
  ] {
    try_floor(name, Floor { outline }, most, time_limit: time_limit)
    check_refusal(outline)
  }

  // The search has to give up on this one in time.
  long_cave = cave(timed_size)
  try_floor("long cave", Floor { outline: long_cave }, timed_size / 3)
  check_refusal(long_cave)

  for outline in [comb(300), comb_on_its_side(900), cave(900), hall(900), maze(900)] {
    check_none_is_needless(Room(outline))
  }

  check_times_to_accept()
}
