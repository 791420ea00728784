// The large halls that test/ tries in a facing or two, in all eight.

import ../test/floors { WaistedHall, hall_with_bays, hall_with_passage }
import ../test/trial { try_floor }

fn main() {
  for (size, most) in [(50, 15), (1_000, 30), (1_950, 30)] {
    for facing in WaistedHall {}.drawn(size).facings() { try_floor("waisted hall", facing, most) }
  }

  for facing in WaistedHall { row_x: 8_000_000 }.drawn(1_950).facings() {
    try_floor("off-center row", facing, 30)
  }

  for facing in hall_with_bays(is_centered: false).facings() { try_floor("bays", facing, 1_310) }
  for facing in hall_with_bays(is_centered: true).facings() {
    try_floor("stretched bays", facing, 1_310, stretch: 6_000_000_000_000)
  }

  for facing in hall_with_passage(1).facings() {
    try_floor("passage", facing, 1_010)
    try_floor("stretched passage", facing, 1_010, stretch: 60_000_000_000)
  }
}
