// Finely drawn curves have to get a few lamps, in good time, whichever way they face.

import lamps { Point, Room }
import ./checks { check_lamps }
import ./floors { Floor }
import ./shapes { bend, hourglass, wave }

const time_limit = 10s

fn try_room(name: Str, outline: [Point], most: Int) {
  start = Clock.monotonic()
  room = Room(outline)
  placed = lamps.place(room)
  taken = Clock.monotonic() - start
  Console.print("{name}: {outline.size} corners, {placed.size} lamps in {taken}")
  if placed.size > most {
    panic("the room got {placed.size} lamps, which is over {most}")
  }

  if taken > time_limit { panic("the room took {taken}, which is over {time_limit}") }
  check_lamps(room, placed)
}

fn main() {
  for facing in Floor { outline: hourglass(2_000) }.facings() {
    try_room("hourglass", facing.outline, 6)
  }

  for facing in Floor { outline: wave(800) }.facings() { try_room("wave", facing.outline, 8) }

  // Its walls are so short that rounding makes them jagged.
  try_room("bend", bend(4_900), 5)

  // A room with more than 10,000 corners is still searched, as far as the budget goes.
  try_room("finer wave", wave(2_000), 8)
}
