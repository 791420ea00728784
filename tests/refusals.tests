// Which pillars a room may have.

import lamps { PillarProblem, Point, Problem, Room, Wall }
import random
import ../test/shapes { at, box }
import ./outlines { points, random_pillar }
import ./plain

fn in_the_box(pillars: [List<Point>]) -> Room { Room.with_pillars(box(0, 0, 10, 10), pillars) }

fn sentence(pillars: [List<Point>]) -> Text {
  _ = in_the_box(pillars) catch problem { return "{problem}" }
  panic("the pillars were accepted")
}

test "a room gives back its pillars in order, and their walls with the floor on the left" {
  triangle = points([(1, 1), (1, 2), (2, 1)])
  square = each(box(4, 4, 2, 2), box(4, 4, 2, 2).reversed(), box(4, 4, 2, 2) + [at(4, 6), at(4, 4)])
  room = in_the_box([square, triangle])
  expect room.corners == box(0, 0, 10, 10)
  expect room.pillars == [box(4, 4, 2, 2).reversed(), triangle]
  expect room.walls()
    == plain.walls(room.corners) + plain.walls(room.pillars[0]) + plain.walls(triangle)
}

test "a pillar may not cross or touch the outline, another pillar or itself" {
  expect in_the_box([points([(8, 4), (12, 4), (12, 6), (8, 6)])]) fails :walls_meet(_, _)
  expect in_the_box([points([(10, 5), (8, 6), (8, 4)])]) fails :walls_meet(_, _)
  expect in_the_box([box(2, 2, 2, 2), box(4, 4, 2, 2)]) fails :walls_meet(_, _)
  expect in_the_box([box(2, 2, 2, 2), box(2, 2, 2, 2)]) fails :walls_meet(_, _)
  expect in_the_box([points([(1, 1), (2, 2), (3, 3)])]) fails :walls_meet(_, _)
}

test "a pillar has to stand on the floor" {
  expect in_the_box([box(20, 20, 2, 2)]) fails :pillar_out_of_place(0)
  expect in_the_box([box(-1, -1, 12, 12)]) fails :pillar_out_of_place(0)
  expect in_the_box([box(4, 4, 2, 2), box(2, 2, 6, 6)]) fails :pillar_out_of_place(0)
  expect in_the_box([box(2, 2, 6, 6), box(4, 4, 2, 2)]) fails :pillar_out_of_place(1)

  // The first is inside the outline, but inside the second too.
  expect in_the_box([box(4, 4, 2, 2), box(-1, -1, 12, 12)]) fails :pillar_out_of_place(0)
}

test "a pillar between the arms of a U is outside it" {
  u = points([(0, 0), (9, 0), (9, 9), (6, 9), (6, 3), (3, 3), (3, 9), (0, 9)])
  expect Room.with_pillars(u, [points([(4, 5), (5, 5), (4, 6)])]) fails :pillar_out_of_place(0)
}

test "too few corners come first, then walls that meet, and then a pillar that's out of place" {
  line = points([(1, 1), (2, 2), (1, 1)])
  expect Room.with_pillars(line, [line]) fails :too_few_corners
  expect in_the_box([box(20, 20, 2, 2), line]) fails :pillar_has_too_few_corners(1)
  expect in_the_box([box(8, 4, 4, 2), [], line]) fails :pillar_has_too_few_corners(1)
  expect in_the_box([box(-5, -5, 2, 2), box(8, 4, 4, 2)]) fails :walls_meet(_, _)
}

test "a caller of Room.new still has only two refusals to match" {
  _ = Room.new([]) catch problem {
    expect match problem {
      :too_few_corners => true
      :walls_meet(_, _) => false
    }

    return
  }

  panic("an empty outline was accepted")
}

test "a refusal reads as a sentence" {
  expect sentence([box(20, 20, 2, 2)])
    == "the 1st pillar is outside the outline or inside another pillar"
  expect sentence([points([(10, 5), (8, 6), (8, 4)])])
    == "the wall from (10, 0) to (10, 10) meets the wall from (8, 4) to (10, 5)"

  (before, word) =
    each((1, "2nd"), (2, "3rd"), (3, "4th"), (10, "11th"), (20, "21st"), (112, "113th"))
  expect sentence(List.filled(before, box(4, 4, 2, 2)) + [List<Point>()])
    == "the {word} pillar needs at least three different corners"
}

// Whether these are walls of the rings, in the direction that they were given, and do meet.
fn do_clash(rings: [List<Point>], a: Wall, b: Wall) -> Bool {
  for one, ring in rings {
    walls = plain.walls(ring)
    i = walls.find(a) else continue
    for other, other_ring in rings {
      j = plain.walls(other_ring).find(b) else continue
      if (if one == other { plain.clash(walls, i, j) } else { plain.share_a_point(a, b) }) {
        return true
      }
    }
  }

  false
}

fn do_any_touch(rings: [List<Point>]) -> Bool {
  for i, ring in rings {
    if rings[..i].any(other => plain.touch(ring, other)) { return true }
  }

  false
}

fn expect_right_verdict(outline: [Point], pillars: [List<Point>]) {
  rings = [copy outline] + pillars
  out_of_place = pillars.find_where(pillar => {
    not plain.encloses(outline, pillar)
      or pillars.any(other => other != pillar and plain.encloses(other, pillar))
  })

  room = Room.with_pillars(outline, pillars) catch problem {
    match problem {
      Problem(found) => expect found is :walls_meet(a, b) and do_clash(rings, a, b)
      PillarProblem(found) => {
        expect not do_any_touch(rings)
        expect found is :pillar_out_of_place(index) and index == out_of_place
      }
    }

    return
  }

  expect not do_any_touch(rings) and out_of_place is none
  expect room.pillars == pillars.map(pillar => if plain.outline_area(pillar) < 0 {
    pillar
  } else {
    pillar.reversed()
  })
}

// Boxes of different sizes round nearly the same middle are often inside each other.
fn random_ring(edit rng: random.Rng) -> List<Point> {
  width = [2, 3, 8, 14, 22][rng.below(5)]
  lowest = at(rng.below(9) - width / 2, rng.below(9) - width / 2)
  if rng.below(3) == 0 {
    box(lowest.x, lowest.y, width, width)
  } else {
    random_pillar(edit rng, lowest, width)
  }
}

test "random pillars get the right verdict" (seed: Int) {
  var rng = random.new(seed)
  for _ in 0..10 {
    var rings: List<List<Point>> = [random_ring(edit rng)]
    for _ in 0..8 {
      longer = rings + [random_ring(edit rng)]
      expect_right_verdict(longer[0], longer[1..])
      if not do_any_touch(longer) { rings = longer }
    }

    // With the widest as the outline, more of the pillars are on the floor.
    rings.sort_by(ring => -plain.outline_area(ring).abs())
    expect_right_verdict(rings[0], rings[1..])
  }
}
