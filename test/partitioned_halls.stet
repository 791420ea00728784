// Halls where a partition hides thousands of cells from a thousand lamps have to be lit in good
// time. slow/every_facing.stet tries the other facings.

import ./floors { hall_with_bays, hall_with_passage }
import ./trial { try_floor }

fn main() {
  try_floor("bays", hall_with_bays(is_centered: false), 1_310)
  try_floor("stretched bays", hall_with_bays(is_centered: true), 1_310, stretch: 6_000_000_000_000)

  passage = hall_with_passage(1).facing(:half_turned)
  try_floor("passage", passage, 1_010)
  try_floor("stretched passage", passage, 1_010, stretch: 60_000_000_000)
}
