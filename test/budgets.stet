// Both searches count their work, so even a large room gets the same lamps on any machine. If one
// of these counts changes, then so has a search, or what its budget buys.

import lamps { Room }
import ./floors { WaistedHall, car_park }
import ./shapes { hourglass }

fn check_count(name: Str, room: Room, expected: Int) {
  count = lamps.place(room).size
  if count != expected { panic("the {name} got {count} lamps, and not {expected}") }
}

fn main() {
  check_count("waisted hall", WaistedHall {}.drawn(1_950).room(), 11)
  check_count("car park", car_park(25, 20).room(), 26)
  check_count("hourglass", Room(hourglass(2_000)), 4)
}
