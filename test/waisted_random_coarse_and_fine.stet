// In halls of random proportions, drawing the outline finely mustn't make the count of lamps leap.
// An argument sets the number of halls.

import random
import ./facings { random_facing }
import ./floors { WaistedHall }
import ./trial { number_given, try_floor }

fn main() {
  count = number_given("halls") else 3
  var rng = random.new(1)
  for _ in 0..count {
    hall = WaistedHall {
      waist: rng.between(400_000, 4_000_000),
      flare: rng.between(2_000_000, 12_000_000),
      pillar_count: rng.between(300, 500),
      pillar_percent: rng.between(10, 55),
    }

    coarse =
      try_floor("{hall}", hall.drawn(50).facing(random_facing(edit rng)), hall.pillar_count + 15)
    fine = hall.drawn(rng.between(1_000, 1_990)).facing(random_facing(edit rng))
    try_floor("the same, finely drawn", fine, 2 * coarse + 5)
  }
}
