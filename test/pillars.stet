// Large rooms with pillars have to be lit in good time, and finely drawn ones by a few lamps.

import lamps { Point }
import random
import ./checks { check_lamps, check_none_is_needless }
import ./floors { Layout, car_park, circle, colonnade, ring, round_pillar }
import ./shapes { at, box, hourglass, sawblade }

const time_limit = 10s

// 500 tiny triangles, in a square that reaches this far from (0, 0). They hide almost nothing, but
// split every lamp's light into hundreds of beams.
fn specks(reach: Int) -> List<List<Point>> {
  var rng = random.new(5)
  gap = 2 * reach / 23
  List.filled_by(500, i => {
    speck(gap * (i % 23) + rng.below(gap - 2) - reach, gap * (i / 23) + rng.below(gap - 2) - reach)
  })
}

fn speck(x: Int, y: Int) -> List<Point> { [at(x, y), at(x + 1, y), at(x, y + 1)] }

// A corridor with teeth on both sides and specks all along it. Each of its many lamps sends
// hundreds of beams through thousands of triangles.
fn double_comb(teeth: Size) -> Layout {
  var top = List<Point>()
  for tooth in 0..teeth {
    x = 6_000 * tooth
    top.extend([at(x, 10_000), at(x + 1_000, 100_000), at(x + 2_000, 10_000)])
  }

  Layout {
    outline: top + top.reversed().map(corner => at(corner.x, -corner.y)),
    pillars: List.filled_by(
      500,
      i => speck(500 + i * (6_000 * (teeth - 1) / 500), i * 7_919 % 9_000),
    ),
  }
}

fn try_room(name: Str, layout: Layout, most: Int) {
  start = Clock.monotonic()
  room = layout.room()
  placed = lamps.place(room)
  taken = Clock.monotonic() - start
  Console.print("{name}: {room.walls().size} corners, {placed.size} lamps in {taken}")
  if placed.size > most {
    panic("the room got {placed.size} lamps, which is over {most}")
  }

  if taken > time_limit { panic("the room took {taken}, which is over {time_limit}") }
  if lamps.single_lamp_region(room) is not none { panic("the room has a region") }
  check_lamps(room, placed)
}

fn main() {
  for facing in round_pillar(2_000).facings() { try_room("round pillar", facing, 5) }
  for facing in ring(500).facings() { try_room("ring", facing, 6) }

  // Its walls are so short that rounding makes them jagged.
  try_room("jagged ring", ring(5_000), 6)
  try_room("four round pillars", colonnade(2, 2, 2_000), 8)
  try_room(
    "hourglass",
    Layout { outline: hourglass(2_000), pillars: [box(-32_000_000, 0, 800_000, 800_000)] },
    7,
  )

  // These have 500 pillars. `check_lamps` counts the car park's 3,002 triangles.
  try_room("car park", car_park(25, 20), 50)
  try_room("colonnade", colonnade(25, 20, 19), 500)
  try_room("rotunda", Layout { outline: circle(1e9, 8_500), pillars: specks(600_000_000) }, 200)
  try_room("sawblade", Layout { outline: sawblade(8_500), pillars: specks(1 << 49) }, 2_500)
  try_room("double comb", double_comb(1_416), 2_000)

  for layout in [car_park(8, 6), colonnade(4, 3, 40), double_comb(30)] {
    check_none_is_needless(layout.room())
  }
}
