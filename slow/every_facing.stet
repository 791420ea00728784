// The large halls that test/ tries in a facing or two, in all eight.

import ../test/facings { Facing }
import ../test/known_halls { partitioned_halls, waisted_halls }

fn main() {
  for hall in waisted_halls() + partitioned_halls() { hall.try_in(Facing.all) }
}
