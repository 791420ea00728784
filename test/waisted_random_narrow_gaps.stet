// A row of pillars needs only a few lamps if the hall's four end corners can shine through its
// gaps, however narrowly. An argument sets the number of random halls.

import random
import ./facings { random_facing }
import ./floors { WaistedHall }
import ./trial { number_given, try_floor }

fn main() {
  count = number_given("halls") else 4
  var rng = random.new(1)
  for _ in 0..count {
    waist = rng.between(1_000_000, 3_000_000)
    flare = rng.between(4_000_000, 10_000_000)
    row_x = rng.between(5_000_000, 10_000_000)

    // The gaps are just wide enough for light from a near corner to get through the middle one.
    run = 20_000_000 - row_x
    pillar_percent = 100 * run / (run + waist + flare) - 1
    hall = WaistedHall { waist, flare, pillar_count: rng.between(200, 500), pillar_percent, row_x }
    try_floor("{hall}", hall.drawn(rng.between(50, 1_990)).facing(random_facing(edit rng)), 30)
  }
}
