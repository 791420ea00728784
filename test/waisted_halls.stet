// A row of plain pillars across a finely drawn hall has to get a few lamps. slow/every_facing.stet
// tries the other facings.

import ./checks { try_layout }
import ./floors { WaistedHall }

fn main() {
  try_layout("waisted hall", WaistedHall {}.drawn(50), 15)
  for size in [1_000, 1_950] {
    for way in [6, 2] {
      try_layout("waisted hall", WaistedHall {}.drawn(size).facings()[way], 30)
    }
  }
}
