// A curved room gets a few lamps. test/curves.stet has the finely drawn ones.

import lamps { Point, Room, place }
import ../test/shapes { bend, hourglass, orientations, wave }
import ./lamps as lit

fn expect_few_lamps(outline: [Point], most: Int) {
  facing = orientations(outline)[each(0..8)]
  expect place(Room(facing)).size <= most
  lit.expect_good_lamps(facing)
}

test "an hourglass gets at most 6 lamps" { expect_few_lamps(hourglass(each(10, 50)), 6) }

test "a wavy corridor gets at most 8 lamps" { expect_few_lamps(wave(16), 8) }

test "a bent corridor gets at most 5 lamps" { expect_few_lamps(bend(48), 5) }
