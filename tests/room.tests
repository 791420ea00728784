import lamps { Point, Room }
import random
import ../test/shapes { at }
import ./outlines { each_tiny_outline, points, random_outline }
import ./plain

// Expects the outline to be accepted if it's simple, and else refused for two walls that do clash.
fn expect_right_verdict(outline: [Point]) {
  room = Room.new(outline) catch problem {
    :walls_meet(a, b) = problem else panic("the outline has enough corners")
    walls = plain.walls(outline)
    numbers = List.filled_by(walls.size, i => i)
    expect numbers.any(
      i => walls[i] == a and numbers.any(j => walls[j] == b and plain.clash(walls, i, j))
    )
    return
  }

  expect plain.is_simple(outline)
  expect room.corners
    == if plain.outline_area(outline) > 0 { copy outline } else { outline.reversed() }
}

test "a room needs three different corners" {
  expect Room.new([]) fails :too_few_corners
  expect Room.new(points([(1, 1), (1, 1), (1, 1)])) fails :too_few_corners
  expect Room.new(points([(0, 0), (1, 1), (0, 0)])) fails :too_few_corners
}

test "a corner that's given twice in a row counts once" {
  room = Room.new(points([(0, 0), (4, 0), (4, 0), (0, 4), (0, 0)]))
  expect room.corners == points([(0, 0), (4, 0), (0, 4)])
}

test "an outline that crosses, touches or doubles back on itself is refused" {
  outline = each(
    points([(0, 0), (4, 4), (4, 0), (0, 4)]),
    points([(0, 0), (4, 0), (4, 4), (2, 0), (0, 4)]),
    points([(0, 0), (2, 2), (4, 0), (4, 4), (2, 2), (0, 4)]),
    points([(0, 0), (4, 0), (4, 6), (4, 4), (0, 4)]),
    points([(0, 0), (1, 1), (2, 2)]),
  )

  expect Room.new(outline) fails :walls_meet(_, _)
  expect_right_verdict(outline)
}

test "a refusal names the two walls" {
  _ = Room.new(points([(0, 0), (4, 4), (4, 0), (0, 4)])) catch problem {
    expect "{problem}" == "the wall from (0, 0) to (4, 4) meets the wall from (4, 0) to (0, 4)"
    return
  }

  panic("a bow tie was accepted")
}

test "every tiny outline gets the right verdict" {
  each_tiny_outline([at(each(0..3), each(0..3))], outline => expect_right_verdict(outline))
}

test "every tiny outline that comes back to one of its corners is refused" {
  each_tiny_outline([at(each(0..3), each(0..3))], outline => {
    if outline.size == 6 { return }
    for first in 0..outline.size {
      for again in first + 2..outline.size + min(first, 1) {
        expect_right_verdict(outline[..again] + [outline[first]] + outline[again..])
      }
    }
  })
}

test "repeating any corners in a row changes nothing" (seed: Int) {
  var rng = random.new(seed)
  outline = random_outline(edit rng)
  repeated = outline.flat_map(corner => List.filled(1 + rng.below(3), corner))
  expect Room.new(repeated + List.filled(rng.below(3), outline[0])).corners == Room(outline).corners
}

test "a room with one corner moved gets the right verdict" (seed: Int) {
  var rng = random.new(seed)
  outline = random_outline(edit rng)
  expect_right_verdict(outline)
  for _ in 0..10 {
    var moved = copy outline
    corner = rng.below(moved.size)
    moved[corner] = at(moved[corner].x + rng.below(5) - 2, moved[corner].y + rng.below(5) - 2)
    if plain.walls(moved).all(wall => wall.from != wall.to) { expect_right_verdict(moved) }
  }
}
