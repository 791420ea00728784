// The large halls that test/ tries in a facing or two, in all eight.

import ../test/checks { try_layout }
import ../test/floors { WaistedHall }

fn main() {
  for (size, most) in [(50, 15), (1_000, 30), (1_950, 30)] {
    for facing in WaistedHall {}.drawn(size).facings() { try_layout("waisted hall", facing, most) }
  }

  for facing in WaistedHall { row_x: 8_000_000 }.drawn(1_950).facings() {
    try_layout("off-center row", facing, 30)
  }
}
