// Halls where a partition hides thousands of cells from a thousand lamps have to be lit in good
// time.

import ./known_halls { partitioned_halls }

fn main() {
  for hall in partitioned_halls() { hall.try_in(hall.usual_facings) }
}
