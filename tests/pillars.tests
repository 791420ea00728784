// Lighting a room that has pillars.

import lamps { Lamp, Point, Room, Triangle, place, single_lamp_region, triangulate }
import random
import ../test/facings { Facing }
import ../test/floors { Floor, car_park, colonnade, ring, round_pillar }
import ../test/shapes { at, box }
import ./nearest { expect_nearest_lamps }
import ./outlines { each_tiny_outline, points, random_floor, random_outline, random_star }
import ./plain

fn lights(floor: Floor, lamp: Lamp, triangle: Triangle) -> Bool {
  lamp.position.to_point() is some(point) and plain.lights(floor, point, triangle)
}

pub fn expect_good_lamps(floor: Floor, placed: [Lamp]) {
  corners = plain.floor_corners(floor)
  triangles = placed.flat_map(lamp => lamp.triangles)
  expect plain.cover_exactly(floor, triangles)
  expect triangles.size == corners.size + 2 * floor.pillars.size - 2
  expect triangles.all(one => corners.has(one.a) and corners.has(one.b) and corners.has(one.c))
  expect 2 <= placed.size <= (corners.size + 2 * floor.pillars.size) / 3

  for lamp in placed {
    expect lamp.position.to_point() is some(point) and corners.has(point)
    for triangle in lamp.triangles { expect lights(floor, lamp, triangle) }

    // No lamp could be removed.
    others = placed.filter(other => other != lamp)
    expect lamp.triangles.any(triangle => not others.any(other => lights(floor, other, triangle)))
  }

  expect_nearest_lamps(floor, placed)
}

// Returns the lamps, once they've been checked.
fn light(floor: Floor) -> List<Lamp> {
  room = floor.room()
  placed = place(room)
  expect_good_lamps(floor, placed)
  expect single_lamp_region(room) is none
  placed
}

// Tries the room in every facing.
fn count_lamps(floor: Floor) -> Int { light(floor.facing(each(Facing.all))).size }

// A polygon as it is, the other way round, and with its first corner again at the end.
fn ways_to_give(corners: [Point]) -> List<List<Point>> {
  [copy corners, corners.reversed(), corners + [corners[0]]]
}

test "a square room with a square pillar gets 2 lamps" {
  room = Room.with_pillars(ways_to_give(box(0, 0, 10, 10))[each(0..3)], [
    ways_to_give(box(4, 4, 2, 2))[each(0..3)],
  ])
  placed = place(room)
  expect_good_lamps(Floor { outline: box(0, 0, 10, 10), pillars: [box(4, 4, 2, 2)] }, placed)
  expect placed.size == 2 and room.walls().size == 8 and single_lamp_region(room) is none
  expect triangulate(room).size == 8
  expect triangulate(room).sum(one => plain.area(one.a, one.b, one.c)) == 2 * 96
}

test "a hall with a round pillar gets at most 5 lamps" { expect count_lamps(round_pillar(32)) <= 5 }

test "a ring corridor gets at most 6 lamps" { expect count_lamps(ring(48)) <= 6 }

test "a car park gets 74 triangles, and at most 8 lamps" {
  expect count_lamps(car_park(4, 3)) <= 8
  expect triangulate(car_park(4, 3).room()).size == 74
}

test "four round pillars get at most 7 lamps, however finely they're drawn" {
  floor = colonnade(2, 2, each(8, 40, 200)).facing(each(:unturned, :turned_left))
  expect place(floor.room()).size <= 7
}

test "a triangle in a triangle gets 2 lamps, which is its ceiling" {
  floor = Floor {
    outline: points([(0, 0), (12, 0), (0, 12)]),
    pillars: [points([(2, 2), (5, 2), (2, 5)])],
  }

  expect count_lamps(floor) == 2
}

test "a room with a pillar may need more than a third of its corners" {
  floor = Floor {
    outline: points([(2, 18), (6, 14), (13, 18), (9, 0), (0, 3)]),
    pillars: [points([(3, 13), (10, 14), (5, 6)])],
  }

  expect count_lamps(floor) == 3
}

test "a lamp gets no triangle that's in a small pillar's shadow" {
  way = each(Facing.all)
  placed = light(Floor { outline: box(0, 0, 100, 100), pillars: [box(60, 28, 2, 2)] }.facing(way))
  shaded = way.move(at(90, 43))
  for lamp in placed.filter(lamp => lamp.position.to_point() == at(0, 0)) {
    expect lamp.triangles.all(
      one => plain.walls([one.a, one.b, one.c])
        .any(side => plain.area(side.from, side.to, shaded) < 0)
    )
  }
}

// Where each lamp stands, and how many triangles it gets.
fn shares(placed: [Lamp]) -> Text {
  placed.map(lamp => "{lamp.position}: {lamp.triangles.size}").join(", ")
}

fn twice_lit_area(placed: [Lamp]) -> i128 {
  placed.flat_map(lamp => lamp.triangles).sum(one => plain.area(one.a, one.b, one.c))
}

test "a pillar may stand in the hollow of another" {
  u = points([(4, 4), (16, 4), (16, 16), (13, 16), (13, 7), (7, 7), (7, 16), (4, 16)])
  in_the_hollow = points([(9, 10), (11, 10), (10, 12)])
  placed = light(Floor { outline: box(0, 0, 20, 20), pillars: [u, in_the_hollow] })
  expect shares(placed) == "(7, 16): 7, (13, 7): 4, (20, 0): 2, (4, 4): 4"
  expect twice_lit_area(placed) == 2 * 308
}

test "a pillar keeps a corner in the middle of a straight wall" {
  floor = Floor {
    outline: box(0, 0, 10, 10),
    pillars: [points([(4, 4), (5, 4), (6, 4), (6, 6), (4, 6)])],
  }

  placed = light(floor)
  expect floor.room().walls().size == 9
  expect shares(placed) == "(10, 0): 5, (0, 10): 4"
  expect twice_lit_area(placed) == 2 * 96
}

test "every tiny pillar is lit round" {
  each_tiny_outline([at(each(0..3), each(0..3))], pillar => {
    // Each pillar is tried once, from its lowest corner and clockwise.
    if pillar.min() == pillar[0] and plain.outline_area(pillar) < 0 and plain.is_simple(pillar) {
      _ = light(Floor { outline: box(-1, -1, 4, 4), pillars: [pillar] })
    }
  })
}

test "a random room with pillars is lit, and always in the same way" (seed: Int) {
  var rng = random.new(seed)
  floor = random_floor(edit rng)
  placed = light(floor)
  expect triangulate(floor.room()) == placed.flat_map(lamp => lamp.triangles)
}

test "an L with an empty list of pillars still gets one lamp, and its region" {
  room = Room.with_pillars(points([(0, 0), (6, 0), (6, 2), (2, 2), (2, 6), (0, 6)]), [])
  expect place(room).map(lamp => ("{lamp.position}", lamp.triangles.size)) == [("(0, 0)", 4)]
  expect single_lamp_region(room).map(region => "{region.corners()}")
    == "[(0, 0), (2, 0), (2, 2), (0, 2)]"
}

test "an empty list of pillars changes nothing" (seed: Int) {
  var rng = random.new(seed)
  for outline in [random_outline(edit rng), random_star(edit rng)] {
    expect place(Room.with_pillars(outline, [])) == place(Room(outline))
  }
}
