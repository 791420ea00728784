// A partitioned hall of about 10,000 corners has to be lit in good time, in any proportions and
// facing, however large its coordinates are. An argument sets the number of random halls.

import random
import ./facings { random_facing }
import ./floors { PartitionedHall, Row }
import ./shapes { at }
import ./trial { number_given, try_floor }

const length = 300_000_000

// Some corners of a stretched hall are farther apart than the largest Int.
const stretch = 60_000_000_000

fn random_hall(edit rng: random.Rng) -> PartitionedHall {
  bay_count = rng.between(800, 2_000)
  rest = 9_994 - 3 * bay_count
  bump_count = rng.between(rest / 8, rest * 3 / 8)
  partition_count = rest - 2 * bump_count
  span = [length / 12, length / 2, length / 10 * 9][rng.below(3)]
  partition_x = rng.between(2_000_000, 40_000_000)
  PartitionedHall {
    length,
    width: partition_x + [100_000, 5_000_000, 50_000_000][rng.below(3)],
    bays: Row { first: rng.between(1, length - span), pitch: span / bay_count, count: bay_count },
    bay_depth: rng.between(10_000_000, 200_000_000),
    bump_count,
    roughness: [1, 23, 2_300][rng.below(3)],
    partition: Row {
      first: 1_000,
      pitch: (length - 2_000) / (partition_count - 1),
      count: partition_count,
    },
    partition_x,
    origin: at(-55_000_000, length / 2),
  }
}

fn main() {
  count = number_given("halls") else 4
  var rng = random.new(1)
  for _ in 0..count {
    hall = random_hall(edit rng)
    facing = hall.drawn().facing(random_facing(edit rng))
    try_floor("{hall}", facing, hall.bays.count + 15, [1, stretch][rng.below(2)])
  }
}
