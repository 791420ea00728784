// A curved room gets a few lamps. test/curves.stet has the finely drawn ones.

import lamps { Point, Room, place }
import math { pi, tau }
import random
import ../test/facings { Facing }
import ../test/floors { Floor }
import ../test/shapes { bend, hourglass, nearest, wave }
import ./lamps as lit

fn expect_few_lamps(outline: [Point], most: Int) {
  facing = Floor { outline }.facing(each(Facing.all)).outline
  expect place(Room(facing)).size <= most
  lit.expect_good_lamps(facing)
}

test "an hourglass gets at most 6 lamps" { expect_few_lamps(hourglass(each(10, 50)), 6) }

test "a wavy corridor gets at most 8 lamps" { expect_few_lamps(wave(16), 8) }

test "a bent corridor gets at most 5 lamps" { expect_few_lamps(bend(48), 5) }

// Placing lamps one after another takes more in some facings, so these need the later rounds.
test "lamps are moved until a bent corridor has just two" { expect_few_lamps(bend(48), 2) }

// A passage that winds, swells and narrows smoothly from each of its stations to the next, while it
// goes part of the way round a circle. Each stretch between stations is 1 long.
data Passage { stations: List<Station>, radius: F64 }

// How far the passage's middle is outside the circle, and how far its walls are from there.
data Station { offset: F64, reach: F64 }

fn random_passage(edit rng: random.Rng) -> Passage {
  stations = List.filled_by(2 + rng.below(6), _ => {
    Station { offset: 0.5 * rng.float(), reach: 0.05 + 0.35 * rng.float() }
  })

  Passage { stations, radius: 1.0 + 0.2 / (0.01 + rng.float()) }
}

// One side of the passage, with this many walls for each stretch. `side` is 1 or -1.
fn Passage.draw_side(self, side: F64, walls: Size, scale: F64, heading: F64) -> List<Point> {
  last = @stations.size - 1
  List.filled_by(last * walls + 1, i => {
    [from, to] = [i / walls, i.ceil_div(walls)].map(number => {
      @stations[number].offset + side * @stations[number].reach
    }) else panic("two in, two out")

    eased = (1.0 - (pi * F64(i % walls) / F64(walls)).cos()) / 2.0
    radius = scale * (@radius + from + (to - from) * eased)
    angle = heading + F64(i) / F64(walls) / @radius
    nearest(radius * angle.cos(), radius * angle.sin())
  })
}

fn Passage.lamp_count(self, walls: [Size; 2], scale: F64, heading: F64) -> Int {
  outer = @draw_side(1.0, walls[0], scale, heading)
  inner = @draw_side(-1.0, walls[1], scale, heading)
  place(Room(outer + inner.reversed())).size
}

test "the count follows a room's shape, however it's drawn and whichever way it faces" (seed: Int) {
  var rng = random.new(seed)
  passage = random_passage(edit rng)
  sketched = passage.lamp_count([8, 8], 1e9, 0.0)

  // At the smaller scale, rounding makes the walls jagged.
  walls: [Size; 2] = [8 + rng.below(120), 8 + rng.below(120)]
  scale = [2e3, 1e9][rng.below(2)]
  drawn = passage.lamp_count(walls, scale, tau * rng.float())

  // Neither has to be the least possible, so they may differ a little.
  expect (drawn - sketched).abs() <= 3
  expect drawn <= 2 * passage.stations.size
}
