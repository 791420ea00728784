// A row of plain pillars across a finely drawn hall has to get a few lamps. slow/every_facing.stet
// tries the other facings.

import ./facings { Facing }
import ./floors { WaistedHall }
import ./trial { try_floor }

fn main() {
  try_floor("waisted hall", WaistedHall {}.drawn(50), 15)
  for size in [1_000, 1_950] {
    for way in [Facing.half_turned, Facing.flipped_top_to_bottom] {
      try_floor("waisted hall", WaistedHall {}.drawn(size).facing(way), 30)
    }
  }

  // Only the corners at the near end can shine through this row from that side.
  try_floor("off-center row", WaistedHall { row_x: 8_000_000 }.drawn(1_950), 30)
}
