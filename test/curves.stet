// Finely drawn curves have to get a few lamps, in good time, whichever way they face.

import ./floors { Floor }
import ./shapes { bend, hourglass, wave }
import ./trial { try_floor }

fn main() {
  for facing in Floor { outline: hourglass(2_000) }.facings() { try_floor("hourglass", facing, 6) }
  for facing in Floor { outline: wave(800) }.facings() { try_floor("wave", facing, 8) }

  // Its walls are so short that rounding makes them jagged.
  try_floor("bend", Floor { outline: bend(4_900) }, 5)

  // A room with more than 10,000 corners is still searched, as far as the budget goes.
  try_floor("finer wave", Floor { outline: wave(2_000) }, 8)
}
