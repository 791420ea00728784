// A row of plain pillars across a finely drawn hall has to get a few lamps.

import ./known_halls { waisted_halls }

fn main() {
  for hall in waisted_halls() { hall.try_in(hall.usual_facings) }
}
