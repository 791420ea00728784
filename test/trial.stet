// What the scripts share: lighting a room against the clock, and reading their argument.

import lamps
import ./checks { check_lamps }
import ./floors { Floor }
import ./shapes { at }

// For a room of up to 10,000 corners, with up to 500 pillars.
pub const usual_time_limit = 10s

// Lights a floor, limits its lamps and its time, and checks the answer. Returns how many lamps it
// got. If `most` is 1, the room has to have a region for a single lamp, and otherwise it mustn't.
// It's lit with its coordinates multiplied by `stretch`.
pub fn try_floor(
  name: Str,
  floor: Floor,
  most: Int,
  stretch: Int = 1,
  time_limit: Duration = usual_time_limit,
) -> ignorable Int {
  start = Clock.monotonic()
  room = floor.moved(point => at(point.x * stretch, point.y * stretch)).room()
  placed = lamps.place(room)
  taken = Clock.monotonic() - start
  Console.print("{name}: {room.walls().size} corners, {placed.size} lamps in {taken}")
  if placed.size > most {
    panic("the room got {placed.size} lamps, which is over {most}")
  }

  if taken > time_limit { panic("the room took {taken}, which is over {time_limit}") }
  has_region = lamps.single_lamp_region(room) is some(region) and region.corners().size > 0
  if has_region != (most == 1) or has_region != (placed.size == 1) {
    panic("the verdict on a single lamp is wrong")
  }

  check_lamps(floor.room(), placed, stretch)
  placed.size
}

// The script's one argument, if it was given one. `what` says what that counts.
pub fn number_given(what: Str) -> Size? {
  [given] = Env.args() else return none
  given.to_int() else panic("the argument is a number of {what}")
}
