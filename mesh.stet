// A room's triangles, and which of them are neighbors.

import ./cover { closing_up, cover_exactly, cover_floor, cutting_off, fill_between, is_proper }
import ./ears { count_ears, count_ears_by_part }
import ./geometry { Point, Triangle, Wall, turn }
import ./part { Part }
import ./proofs/sides { all_backward, balance, balancing, pairing_up, sides_of }
import ./room { Room }
import ./segment { Segment }

// A triangle by its corners' numbers, which run counterclockwise. Side i leads from corner i to the
// next, and `neighbors[i]` is the cell beyond it, or none at a wall.
pub data Cell { corners: [Int; 3], neighbors: [Int?; 3] }

// Unless it's made by `of_cells`, each cell comes before its neighbor beyond side 2, and only the
// last has none there.
pub type Mesh {
  pub readonly corners: List<Point>,
  pub readonly cells: List<Cell>,
  pub readonly triangles: List<Triangle>,  // For each cell, where its corners are.
  pub readonly fans: List<List<Int>>,      // For each corner, the cells that have it.
}
  claim are_drawn_as(@cells, @corners, @triangles) and @triangles.all(is_proper)
  claim are_linked(@cells)
  claim @fans.size == @corners.size and are_fans(@fans, @cells)

pub spec fn are_drawn_as(cells: [Cell], corners: [Point], triangles: [Triangle]) -> Bool {
  triangles.size == cells.size and every number, cell in cells {
    (every i in 0..3 { 0 <= cell.corners[i] < corners.size })
      and triangles[number].a == corners[cell.corners[0]]
      and triangles[number].b == corners[cell.corners[1]]
      and triangles[number].c == corners[cell.corners[2]]
  }
}

// The cell beyond a side has that side too, in the opposite direction.
pub spec fn are_linked(cells: [Cell]) -> Bool {
  every cell in cells {
    has_side(cells, cell.neighbors[0], cell.corners[1], cell.corners[0])
      and has_side(cells, cell.neighbors[1], cell.corners[2], cell.corners[1])
      and has_side(cells, cell.neighbors[2], cell.corners[0], cell.corners[2])
  }
}

// The cell, if there is one, has a side that leads from one of these corners to the other.
pub spec fn has_side(cells: [Cell], cell: Int?, from: Int, to: Int) -> Bool {
  number = cell else return true
  if not 0 <= number < cells.size { return false }
  [a, b, c] = cells[number].corners
  (a == from and b == to) or (b == from and c == to) or (c == from and a == to)
}

pub spec fn are_fans(fans: [List<Int>], cells: [Cell]) -> Bool {
  every corner, fan in fans {
    every number in fan {
      0 <= number < cells.size and cells[number].corners.has(corner)
    }
  }
}

// A corner that's not yet cut off, and the cell behind the side that leads to it.
data Step { corner: Int, point: Point, behind: Int? }

// The triangles that one sweep across a room without pillars gives.
pub fn Mesh.new(room: Room) -> Mesh {
  claim result.corners == room.corners
  claim cover_exactly(result.triangles, room.corners)

  cut_off_ears(room, count_ears(room))
}

// Triangles that each lie within one of these parts, which make up the room.
pub fn Mesh.of_parts(room: Room, parts: [Part]) -> Mesh {
  claim result.corners == room.corners
  claim cover_exactly(result.triangles, room.corners)

  cut_off_ears(room, count_ears_by_part(room, parts))
}

// For a room with pillars, which has no ears to cut off. Whatever triangles are proposed, this
// either covers the floor exactly or panics.
pub fn Mesh.of_cells(room: Room, proposed: [[Int; 3]]) -> Mesh {
  claim result.corners == room.all_corners()
  claim cover_floor(result.triangles, room.corners, room.pillars)

  corners = room.corners + room.pillars.flat_map(pillar => pillar)
  cells = link(proposed)
  var triangles = List<Triangle>()
  for cell in cells {
    [a, b, c] = cell.corners
    if turn(corners[a], corners[b], corners[c]) != :left { panic("a cell runs counterclockwise") }
    triangles.push(Triangle { a: corners[a], b: corners[b], c: corners[c] })
  }

  if not do_sides_pair_up(triangles, room.walls()) { panic("the cells cover the floor") }
  proof balancing(triangles, room.corners, room.pillars)
  Mesh { fans: fans_of(cells, corners.size), corners, cells, triangles }
}

// Whether each side is either a wall or another triangle's side backward, and each wall is used
// once.
fn do_sides_pair_up(triangles: [Triangle], walls: [Wall]) -> Bool {
  claim if result { balance(triangles, walls) }

  sides = triangles.flat_map(triangle => triangle.sides()) + walls.map(wall => wall.backward())
  backward = sides.map(side => side.backward())
  if in_order(sides) != in_order(backward) { return false }
  prove sides == sides_of(triangles) + all_backward(walls) and backward == all_backward(sides)
  proof pairing_up(triangles, walls)
  true
}

fn in_order(sides: [Wall]) -> List<Wall> {
  claim is_permutation(result, sides)

  sides.sorted_by(side => (side.from, side.to))
}

fn link(proposed: [[Int; 3]]) -> List<Cell> {
  claim are_linked(result)

  cells = proposed.map(corners => Cell { corners, neighbors: [none, none, none] })
  var beyond = Map<Segment, Int>()
  for number, cell in cells {
    invariant every segment, found in beyond { has_side(cells, found, segment.to, segment.from) }

    [a, b, c] = cell.corners
    beyond[Segment { from: b, to: a }] = number
    beyond[Segment { from: c, to: b }] = number
    beyond[Segment { from: a, to: c }] = number
  }

  proposed.map(([a, b, c]) => Cell {
    corners: [a, b, c],
    neighbors: [
      beyond.get(Segment { from: a, to: b }),
      beyond.get(Segment { from: b, to: c }),
      beyond.get(Segment { from: c, to: a }),
    ],
  })
}

// Walks along the walls, and on reaching each corner cuts off as many ears as were counted for it.
// Whatever those counts are, this either covers the room exactly or panics.
fn cut_off_ears(room: Room, ear_counts: [Int]) -> Mesh {
  claim result.corners == room.corners
  claim cover_exactly(result.triangles, room.corners)

  corners = room.corners[..]
  var cells = List<Cell>(), triangles = List<Triangle>()
  var path: List<Step> = [Step { corner: 0, point: corners[0], behind: none }]
  for corner in 1..corners.size {
    invariant path.size > 0 and path[0].point == corners[0]
    invariant path[path.size - 1].point == corners[corner - 1]
    invariant are_drawn_as(cells, corners, triangles) and are_linked(cells)
    invariant stands_on(path, corners) and borders(path, cells)
    invariant fill_between(
      triangles,
      corners[..corner - 1],
      points(path[..path.size - 1]),
      corners[corner - 1],
    )

    var step = Step { corner, point: corners[corner], behind: none }
    for _ in 0..ear_counts[corner] {
      invariant are_drawn_as(cells, corners, triangles) and are_linked(cells)
      invariant path.size > 0 and leads(path[path.size - 1], step, cells)
      invariant path.size > 0 and path[0].point == corners[0] and step.point == corners[corner]

      // The triangles so far fill just what lies between the walls and the path.
      invariant fill_between(triangles, corners[..corner], points(path), step.point)

      spec before = points(path)
      spec earlier = triangles
      tip = path.pop() else panic("an ear has a tip")
      base = path.last() else panic("an ear has a base")
      if turn(base.point, tip.point, step.point) != :left { panic("an ear runs counterclockwise") }
      triangles.push(Triangle { a: base.point, b: tip.point, c: step.point })
      step.behind = add_cell(base, tip, step, edit cells)
      proof cutting_off(earlier, corners[..corner], before, step.point)
    }

    path.push(step)
  }

  if path.size != 2 { panic("the ears use up the room") }
  proof closing_up(triangles, corners)
  Mesh { corners, fans: fans_of(cells, corners.size), cells, triangles }
}

spec fn points(path: [Step]) -> [Point] { path.map(step => step.point) }

spec fn stands_on(path: [Step], corners: [Point]) -> Bool {
  every step in path {
    0 <= step.corner < corners.size and step.point == corners[step.corner]
  }
}

spec fn borders(path: [Step], cells: [Cell]) -> Bool {
  every i in 1..path.size { leads(path[i - 1], path[i], cells) }
}

// If there's a cell behind the side between two steps, that's its side 2.
spec fn leads(from: Step, to: Step, cells: [Cell]) -> Bool {
  number = to.behind else return true
  0 <= number < cells.size
    and cells[number].corners[0] == from.corner
    and cells[number].corners[2] == to.corner
}

// Adds an ear's cell, links it with the cells behind its two outer sides, and returns its number.
fn add_cell(base: Step, tip: Step, end: Step, edit cells: List<Cell>) -> Int {
  proved require are_linked(cells) and leads(base, tip, cells) and leads(tip, end, cells)
  claim are_linked(cells)
  claim result == (old cells).size and cells.size == result + 1
  claim cells[result].corners == [base.corner, tip.corner, end.corner]
  claim every number in 0..result { cells[number].corners == (old cells)[number].corners }

  ear = cells.size
  if tip.behind is some(cell) { cells[cell].neighbors[2] = ear }
  if end.behind is some(cell) { cells[cell].neighbors[2] = ear }
  cells.push(Cell {
    corners: [base.corner, tip.corner, end.corner],
    neighbors: [tip.behind, end.behind, none],
  })

  ear
}

fn fans_of(cells: [Cell], corner_count: Size) -> List<List<Int>> {
  claim result.size == corner_count and are_fans(result, cells)

  var fans = List.filled(corner_count, List<Int>())
  for number, cell in cells {
    for corner in cell.corners { fans[corner].push(number) }
  }

  fans
}
