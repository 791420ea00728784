// Finely drawn pillars and curves have to get a few lamps, in good time, whichever way they face.

import ./floors { Floor, colonnade, ring, round_pillar }
import ./shapes { box, hourglass }
import ./trial { try_floor }

fn main() {
  for facing in round_pillar(2_000).facings() { try_floor("round pillar", facing, 5) }
  for facing in ring(500).facings() { try_floor("ring", facing, 6) }

  // Its walls are so short that rounding makes them jagged.
  try_floor("jagged ring", ring(5_000), 6)
  try_floor("four round pillars", colonnade(2, 2, 2_000), 8)
  try_floor(
    "hourglass",
    Floor { outline: hourglass(2_000), pillars: [box(-32_000_000, 0, 800_000, 800_000)] },
    7,
  )
}
