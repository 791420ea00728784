// Finds what a corner sees, by following its light from each cell into the next. A beam of light
// enters a cell through one side, and the cell's far corner may split it in two.
//
// Five functions say what a lamp sees. These two are proved never to report a cell that's partly
// hidden, and every cell that one of several lamps gets has passed one of them:
// - `cells_seen_from` lists all the cells that a lamp sees whole. Rooms without pillars are thinned
//   by it, and with pillars it's the last check on a lamp that has many cells.
// - `is_seen_from` answers for one cell. It's the last check on a lamp that has few.
//
// That those two miss no cell is only tested. So is all that the other three say, which is why
// their answers only guide a choice:
// - `view_from` gives the corners that a lamp sees, for the search in a room without pillars.
// - `walk_to_lamp` answers for one cell, and is quick to say no. A Lookout tries it first.
// - `find_patches`, in patches.stet, follows light through a tiling that's still being recut, and
//   finds triangles that the lamp sees even if they aren't cells yet. It serves the search in a
//   room with pillars, and a Lookout once walking gets costly.

import bitset { BitSet }
import ./geometry { Point, Triangle, turn }
import ./mesh { Cell, Mesh, has_side }
import ./proofs/beams {
  Wedge, filling, leaving_on_the_left, leaving_on_the_right, starting_out, turned, turning,
}
import ./segment { Segment }
import ./visibility { sees_whole }

// Light that enters a cell through the side that starts at `cell.corners[side]`. It fills the angle
// between the rays through the corners `right` and `left`, which is never zero.
data Beam { cell: Int, side: Int, right: Int, left: Int }

// Nothing stands between the lamp and the side that the beam enters by.
spec fn Beam.is_clear(self, mesh: Mesh, lamp: Int) -> Bool {
  opaque
  if not (0 <= @cell < mesh.cells.size and 0 <= @side < 3) { return false }
  tile = turned(mesh.triangles[@cell], @side)
  reaches(mesh, lamp, @right, @left, tile.b, tile.a)
}

spec fn reaches(mesh: Mesh, lamp: Int, right: Int, left: Int, from: Point, to: Point) -> Bool {
  0 <= lamp < mesh.corners.size
    and 0 <= right < mesh.corners.size
    and 0 <= left < mesh.corners.size
    and Wedge {
      lamp: mesh.corners[lamp],
      right: mesh.corners[right],
      left: mesh.corners[left],
    }.reaches(mesh.triangles, from, to)
}

pub spec fn sees_cell(mesh: Mesh, lamp: Int, cell: Int) -> Bool {
  0 <= lamp < mesh.corners.size
    and 0 <= cell < mesh.cells.size
    and sees_whole(mesh.triangles, mesh.corners[lamp].place(), mesh.triangles[cell])
}

// Each is listed once. A line of sight may graze a corner or run along a wall.
pub fn cells_seen_from(mesh: Mesh, lamp: Int) -> List<Int> {
  claim every cell in result { sees_cell(mesh, lamp, cell) }
  claim every cell in mesh.fans[lamp] { sees_cell(mesh, lamp, cell) }

  var seen = copy mesh.fans[lamp], beams = first_beams(mesh, lamp)
  while beams.pop() is some(beam) {
    invariant every waiting in beams { waiting.is_clear(mesh, lamp) }
    invariant every cell in seen { sees_cell(mesh, lamp, cell) }

    if pass_through(mesh, lamp, beam, edit beams) == :whole { seen.push(beam.cell) }
  }

  seen
}

// Whether the lamp sees all of a cell. This follows only the one beam that has the whole cell in
// it.
pub fn is_seen_from(mesh: Mesh, lamp: Int, cell: Int) -> Bool {
  claim if result { sees_cell(mesh, lamp, cell) }
  claim every own in mesh.fans[lamp] { sees_cell(mesh, lamp, own) }

  var beams = first_beams(mesh, lamp)
  if mesh.fans[lamp].has(cell) { return true }
  while beams.pop() is some(beam) {
    invariant every waiting in beams { waiting.is_clear(mesh, lamp) }

    if not mesh.cells[cell].corners.all(corner => beam.takes_in(mesh, lamp, corner)) { continue }
    if pass_through(mesh, lamp, beam, edit beams) == :whole and beam.cell == cell { return true }
  }

  false
}

fn Beam.takes_in(self, mesh: Mesh, lamp: Int, corner: Int) -> Bool {
  turn(mesh.corners[lamp], mesh.corners[@right], mesh.corners[corner]) != :right
    and turn(mesh.corners[lamp], mesh.corners[@left], mesh.corners[corner]) != :left
}

// Whether the lamp sees all of the cell, and how many cells it took to find out.
pub data Walk { is_clear: Bool, steps: Int }

// Answers as `is_seen_from` does, by going from the cell toward the lamp. It's much quicker to say
// no, since what hides a cell from most lamps is usually close to it.
pub fn walk_to_lamp(mesh: Mesh, cell: Int, lamp: Int) -> Walk {
  var here = mesh.cells[cell], steps = 1
  if here.corners.has(lamp) { return Walk { is_clear: true, steps } }

  // If two sides face the lamp, the walls at the corner between them shade one.
  source = mesh.corners[lamp]
  Triangle { a, b, c } = mesh.triangles[cell]
  var side = match (
    turn(a, b, source) == :right,
    turn(b, c, source) == :right,
    turn(c, a, source) == :right,
  ) {
    (true, false, false) => 0
    (false, true, false) => 1
    (false, false, true) => 2
    else => return Walk { is_clear: false, steps }
  }

  left = mesh.corners[here.corners[side]]
  right = mesh.corners[here.corners[(side + 1) % 3]]
  while here.neighbors[side] is some(nearer) {
    steps += 1
    entrance = place_in(mesh.cells[nearer], here.corners[(side + 1) % 3])
    here = mesh.cells[nearer]
    far = here.corners[(entrance + 2) % 3]
    if far == lamp { return Walk { is_clear: true, steps } }
    if turn(source, right, mesh.corners[far]) != :left {
      side = (entrance + 1) % 3
    } else if turn(source, left, mesh.corners[far]) != :right {
      side = (entrance + 2) % 3
    } else {
      break
    }
  }

  Walk { is_clear: false, steps }
}

// The corners that a lamp lights, and its own. One that only a single ray could reach, between two
// other corners, is left out.
pub data View {
  lamp: Int,
  corners: BitSet,
  cells_reached: Int,  // How many cells the light came to, which is what the time depends on.
}

pub fn View.has_ends_of(self, segment: Segment) -> Bool {
  @corners.has(segment.from) and @corners.has(segment.to)
}

pub fn view_from(mesh: Mesh, lamp: Int) -> View {
  var corners = BitSet(), beams = first_beams(mesh, lamp), reached = mesh.fans[lamp].size
  for cell in mesh.fans[lamp] {
    for corner in mesh.cells[cell].corners { corners.add(corner) }
  }

  while beams.pop() is some(beam) {
    invariant every waiting in beams { waiting.is_clear(mesh, lamp) }

    reached += 1
    if pass_through(mesh, lamp, beam, edit beams) != :part {
      corners.add(mesh.cells[beam.cell].corners[(beam.side + 2) % 3])
    }
  }

  View { lamp, corners, cells_reached: reached }
}

// The light that leaves the cells at the lamp's own corner.
fn first_beams(mesh: Mesh, lamp: Int) -> List<Beam> {
  claim every beam in result { beam.is_clear(mesh, lamp) }
  claim every cell in mesh.fans[lamp] { sees_cell(mesh, lamp, cell) }

  var beams = List<Beam>()
  for number in mesh.fans[lamp] {
    cell = mesh.cells[number]
    at = place_in(cell, lamp)
    proof turning(mesh.triangles, number, at, mesh.corners[lamp].place())
    proof starting_out(mesh.triangles, turned(mesh.triangles[number], at))
    right = cell.corners[(at + 1) % 3]
    left = cell.corners[(at + 2) % 3]
    shine_out(mesh, cell, (at + 1) % 3, right, left, edit beams)
  }

  beams
}

// What a beam lights of a cell: all of it, a part that has the far corner, or another part.
type Lit = whole | far_corner | part

// Splits a beam at the cell's far corner.
inline fn pass_through(mesh: Mesh, lamp: Int, beam: Beam, edit beams: List<Beam>) -> Lit {
  proved require beam.is_clear(mesh, lamp)
  proved require every waiting in beams { waiting.is_clear(mesh, lamp) }
  claim every waiting in beams { waiting.is_clear(mesh, lamp) }
  claim if result == :whole { sees_cell(mesh, lamp, beam.cell) }

  cell = mesh.cells[beam.cell]
  right_side = (beam.side + 1) % 3
  left_side = (beam.side + 2) % 3
  far = cell.corners[left_side]
  from_right = turn(mesh.corners[lamp], mesh.corners[beam.right], mesh.corners[far])
  from_left = turn(mesh.corners[lamp], mesh.corners[beam.left], mesh.corners[far])

  spec tile = turned(mesh.triangles[beam.cell], beam.side)
  spec light = Wedge {
    lamp: mesh.corners[lamp],
    right: mesh.corners[beam.right],
    left: mesh.corners[beam.left],
  }

  proof turning(mesh.triangles, beam.cell, beam.side, light.lamp.place())
  prove tile.a == mesh.corners[cell.corners[beam.side]]
    and tile.b == mesh.corners[cell.corners[right_side]]
    and tile.c == mesh.corners[far]

  // The far corner takes over a ray that it's on, so that comparing numbers is enough below.
  if from_right == :left {
    left = if from_left == :left { beam.left } else { far }
    proof leaving_on_the_right(mesh.triangles, tile, light)
    shine_out(mesh, cell, right_side, beam.right, left, edit beams)
  }

  if from_left == :right {
    right = if from_right == :right { beam.right } else { far }
    proof leaving_on_the_left(mesh.triangles, tile, light)
    shine_out(mesh, cell, left_side, right, beam.left, edit beams)
  }

  if from_right == :right or from_left == :left { return :part }
  fills_entrance = beam.left == cell.corners[beam.side] and beam.right == cell.corners[right_side]
  if not fills_entrance { return :far_corner }
  proof filling(mesh.triangles, tile, light.lamp)
  :whole
}

// Sends light out through a side of a cell, unless that's a wall.
inline fn shine_out(
  mesh: Mesh,
  cell: Cell,
  side: Int,
  right: Int,
  left: Int,
  edit beams: List<Beam>,
) {
  proved require 0 <= side < 3
  spec from = cell.corners[side]
  spec to = cell.corners[(side + 1) % 3]
  proved require has_side(mesh.cells, cell.neighbors[side], to, from)
  claim every lamp in 0..mesh.corners.size {
    if 0 <= from < mesh.corners.size
        and 0 <= to < mesh.corners.size
        and reaches(mesh, lamp, right, left, mesh.corners[from], mesh.corners[to])
        and (every beam in old beams { beam.is_clear(mesh, lamp) }) {
      every beam in beams { beam.is_clear(mesh, lamp) }
    }
  }

  beyond = cell.neighbors[side] else return
  entrance = place_in(mesh.cells[beyond], cell.corners[(side + 1) % 3])
  beams.push(Beam { cell: beyond, side: entrance, right, left })
}

inline fn place_in(cell: Cell, corner: Int) -> Int {
  claim 0 <= result < 3 and cell.corners[result] == corner

  cell.corners.find(corner) else panic("the cell has that corner")
}
