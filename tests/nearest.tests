// Each triangle goes to the nearest lamp that sees all of it.

import lamps { Lamp, Point, Room, place, single_lamp_region }
import ../test/checks { position_of }
import ../test/floors { Floor }
import ../test/shapes { at }
import ./plain

pub fn expect_nearest_lamps(floor: Floor, placed: [Lamp]) {
  positions = placed.map(position_of)
  for lamp in placed {
    for triangle in lamp.triangles {
      expect plain.nearest_lamp(floor, positions, triangle) == position_of(lamp)
    }
  }
}

// A lamp and its triangles, each written as "X,Y X,Y X,Y".
data Share { lamp: (Int, Int), triangles: List<Text> }

// The lamps have to be in this order. Their triangles, and each one's corners, may be in any.
// `moved` says where a point that's written here is in the room.
fn expect_shares(room: Room, shares: [Share], moved: fn(Point) -> Point) {
  placed = place(room)
  expect placed.map(position_of) == shares.map(share => moved(at(share.lamp.0, share.lamp.1)))
  for i, share in shares {
    expect placed[i].triangles.map(one => [one.a, one.b, one.c].sorted()).sorted()
      == share.triangles.map(written => parse(written).map(moved).sorted()).sorted()
  }
}

fn parse(written: Str) -> List<Point> {
  written.words().map(word => {
    [x, y] = word.split(',').filter_map(number => number.to_int()) else panic("a point is X,Y")
    at(x, y)
  })
}

fn expect_outline_shares(outline: Str, shares: [Share], moved: fn(Point) -> Point) {
  expect_shares(Room(parse(outline).map(moved)), shares, moved)
}

fn unmoved(point: Point) -> Point { point }

fn expect_two_bays(moved: fn(Point) -> Point) {
  shares = [
    Share { lamp: (21, 0), triangles: ["21,0 21,7 15,7", "21,0 15,7 15,1"] },
    Share {
      lamp: (9, 1),
      triangles: [
        "0,0 4,1 0,1", "0,0 21,0 15,1", "0,0 15,1 9,1", "9,1 9,7 4,7", "9,1 4,7 4,1", "0,0 9,1 4,1",
      ],
    },
  ]

  expect_outline_shares("0,0 21,0 21,7 15,7 15,1 9,1 9,7 4,7 4,1 0,1", shares, moved)
}

test "triangles don't go to a lamp across the room" { expect_two_bays(unmoved) }

test "the same triangles go to the same lamps in a room that's wider than the largest Int" {
  factor = 8 * 10.pow(17)
  expect_two_bays(point => at((point.x - 10) * factor, point.y * factor))
}

test "a nearer lamp takes a triangle from the lamp at its corner" {
  shares = [
    Share { lamp: (4, 2), triangles: ["0,0 9,0 6,2", "0,0 6,2 4,2", "4,2 4,7 0,7", "0,0 4,2 0,7"] },
    Share { lamp: (9, 0), triangles: ["9,0 9,3 6,3", "9,0 6,3 6,2"] },
  ]

  expect_outline_shares("0,0 9,0 9,3 6,3 6,2 4,2 4,7 0,7", shares, unmoved)
}

const niche = "0,0 12,0 12,3 8,3 8,4 5,4 5,3 4,3 4,9 0,9"

test "of lamps that are equally near, the one with the smaller x wins" {
  shares = [
    Share {
      lamp: (4, 3),
      triangles: ["0,0 12,0 8,3", "0,0 8,3 5,3", "0,0 5,3 4,3", "4,3 4,9 0,9", "0,0 4,3 0,9"],
    },
    Share { lamp: (8, 3), triangles: ["12,0 12,3 8,3", "8,3 8,4 5,4", "8,3 5,4 5,3"] },
  ]

  expect_outline_shares(niche, shares, unmoved)
}

test "if they have the same x too, the one with the smaller y wins" {
  shares = [
    Share { lamp: (9, 6), triangles: ["7,7 7,6 9,6", "11,7 7,7 9,6"] },
    Share {
      lamp: (9, 1),
      triangles: [
        "11,0 11,7 9,6", "11,0 9,6 9,3", "9,1 9,0 11,0", "9,1 11,0 9,3", "9,1 9,3 0,3",
        "0,1 9,1 0,3",
      ],
    },
  ]

  expect_outline_shares("0,1 9,1 9,0 11,0 11,7 7,7 7,6 9,6 9,3 0,3", shares, unmoved)
}

test "in a huge room, a lamp that's nearer by less than one unit wins" {
  shares = [
    Share { lamp: (4, 3), triangles: ["0,0 8,3 5,3", "0,0 5,3 4,3", "4,3 4,9 0,9", "0,0 4,3 0,9"] },
    Share {
      lamp: (8, 3),
      triangles: ["0,0 12,0 8,3", "12,0 12,3 8,3", "8,3 8,4 5,4", "8,3 5,4 5,3"],
    },
  ]

  factor = 10.pow(17)
  expect_outline_shares(niche, shares, point => {
    if point == at(0, 0) { at(1, 0) } else { at(point.x * factor, point.y * factor) }
  })
}

test "it's the same with a pillar" {
  shares = [
    Share { lamp: (7, 9), triangles: ["3,6 3,5 7,9", "0,9 3,6 7,9"] },
    Share {
      lamp: (2, 4),
      triangles: ["3,5 0,0 7,0", "3,5 7,0 7,9", "0,9 0,0 2,4", "2,4 0,0 3,5", "0,9 2,4 3,6"],
    },
  ]

  expect_shares(
    Room.with_pillars(parse("0,0 7,0 7,9 0,9"), [parse("2,4 3,5 3,6")]),
    shares,
    unmoved,
  )
}

test "an L keeps its single lamp, its triangles' order and its region" {
  room = Room(parse("0,0 6,0 6,2 2,2 2,6 0,6"))
  [lamp] = place(room) else panic("an L gets one lamp")
  expect position_of(lamp) == at(0, 0)
  expect lamp.triangles.flat_map(one => [one.a, one.b, one.c])
    == parse("6,0 6,2 2,2  0,0 6,0 2,2  2,2 2,6 0,6  0,0 2,2 0,6")
  expect single_lamp_region(room).map(region => "{region.corners()}")
    == "[(0, 0), (2, 0), (2, 2), (0, 2)]"
}
