// A room's triangles while they're still being recut, and the lamp that each has so far.
//
// A side is a number, and belongs to one cell: cell n has the sides 3n, 3n + 1 and 3n + 2, which
// run counterclockwise.

import ./ears { extend_chain, list_triangles }
import ./geometry { Point, turn }
import ./room { Room }
import ./segment { Segment }

pub type Tiling {
  pub readonly corners: Frozen<List<Point>>,
  starts: List<Int>,  // For each side, the corner that it leads from.
  twins: List<Int?>,  // For each side, the same one in the cell beyond, or none at a wall.
  walls: List<Int>,   // For each corner, the side that's the wall which leads from it.
  // For each cell, the corner of a lamp that sees all of it, or none if it's dark.
  pub owners: List<Int?>,
}

// The sweep's triangles, all dark.
pub fn Tiling.new(room: Room) -> Tiling {
  triangles = list_triangles(room)
  var tiling = Tiling {
    corners: Frozen.of(room.boundary.corners),
    starts: triangles.flat_map(corners => copy corners[..]),
    twins: List.filled(3 * triangles.size, none),
    walls: List.filled(room.boundary.corners.size, 0),
    owners: List.filled(triangles.size, none),
  }

  tiling.pair_up(List.filled_by(3 * triangles.size, side => side))
  tiling
}

pub inline fn cell_of(side: Int) -> Int { side / 3 }

inline fn sides_of(cell: Int) -> [Int; 3] { [3 * cell, 3 * cell + 1, 3 * cell + 2] }

// The next side of the same cell.
pub inline fn after(side: Size) -> Int {
  if side % 3 == 2 { side - 2 } else { side + 1 }
}

pub inline fn before(side: Size) -> Int {
  if side % 3 == 0 { side + 2 } else { side - 1 }
}

pub inline fn Tiling.start(self, side: Int) -> Int { @starts[side] }

pub inline fn Tiling.end(self, side: Int) -> Int { @starts[after(side)] }

inline fn Tiling.segment(self, side: Int) -> Segment {
  Segment { from: @start(side), to: @end(side) }
}

// The corner of a side's cell that's opposite it.
pub inline fn Tiling.far(self, side: Int) -> Int { @starts[before(side)] }

pub inline fn Tiling.twin(self, side: Int) -> Int? { @twins[side] }

pub inline fn Tiling.turn(self, a: Int, b: Int, c: Int) -> geometry.Turn {
  turn(@corners[a], @corners[b], @corners[c])
}

pub inline fn Tiling.is_dark(self, cell: Int) -> Bool { @owners[cell] is none }

pub fn Tiling.cell(self, number: Int) -> [Int; 3] {
  [a, b, c] = sides_of(number)
  [@starts[a], @starts[b], @starts[c]]
}

pub fn Tiling.cell_numbers(self) -> List<Int> { List.filled_by(@owners.size, cell => cell) }

pub fn Tiling.cells(self) -> List<[Int; 3]> {
  List.filled_by(@owners.size, number => @cell(number))
}

// Gives a lamp the dark cells within these segments, which have to run counterclockwise round them.
pub fn Tiling.fill(edit self, edge: Set<Segment>, lamp: Int) {
  var waiting = edge.map(along => {
    @sides_from(along.from).first_where(side => @end(side) == along.to)
      else panic("the edge follows sides")
  })

  while waiting.pop() is some(entrance) {
    if not @is_dark(cell_of(entrance)) { continue }
    @owners[cell_of(entrance)] = lamp
    for exit in [after(entrance), before(entrance)] {
      if edge.has(@segment(exit)) { continue }
      waiting.push(@twins[exit] else panic("the edge is closed"))
    }
  }
}

// Takes some lamps' cells away from them, and returns those.
pub fn Tiling.darken(edit self, is_out: fn(Int) -> Bool) -> List<Int> {
  cells = @cell_numbers().filter(cell => @owners[cell] is some(lamp) and is_out(lamp))
  for cell in cells { @owners[cell] = none }
  cells
}

// The sides that lead from a corner, counterclockwise from its wall. Each cell there has one.
pub fn Tiling.sides_from(self, corner: Int) -> List<Int> {
  var sides: List<Int> = [@walls[corner]]
  while @twins[before(sides[sides.size - 1])] is some(side) { sides.push(side) }
  sides
}

// Makes twins of the sides that run between the same corners, and walls of the rest.
fn Tiling.pair_up(edit self, sides: [Int]) {
  by_ends = Map.of(sides, side => (@segment(side), side))
  for side in sides { @link(side, by_ends.get(@segment(side).backward())) }
}

fn Tiling.link(edit self, side: Int, twin: Int?) {
  @twins[side] = twin
  if twin is some(other) { @twins[other] = side } else { @walls[@starts[side]] = side }
}

// Swaps sides for shorter ones, starting with those of these cells, since a small, plump triangle
// is the likeliest to keep out of every shadow. Two cells are only recut if they have the same
// owner, which then sees both new ones. Returns how many sides it tried, which is at most `most`.
pub fn Tiling.shorten(edit self, cells: [Int], most: Int) -> Int {
  var waiting = Deque<Int>(), tried = 0
  for cell in cells {
    for side in sides_of(cell) { waiting.push_back(side) }
  }

  while tried < most and waiting.pop_front() is some(side) {
    tried += 1
    twin = @twins[side] else continue
    if @owners[cell_of(side)] != @owners[cell_of(twin)] or not @has_shorter_swap(side, twin) {
      continue
    }

    @swap(side, twin)
    for outer in [side, after(side), twin, after(twin)] { waiting.push_back(outer) }
  }

  tried
}

// Cuts a dark cell and the lit one beyond its longest side the other way, if that can be done. The
// other one is then dark too, and is returned.
pub fn Tiling.swap_longest(edit self, cell: Int) -> Int? {
  sides = sides_of(cell)
  side = sides.max_by(one => @squared_length(@start(one), @end(one))) else panic("a cell has sides")
  twin = try @twins[side]
  if @is_dark(cell_of(twin)) or not @can_swap(side, twin) { return none }
  @swap(side, twin)
  @owners[cell_of(twin)] = none
  cell_of(twin)
}

fn Tiling.has_shorter_swap(self, side: Int, twin: Int) -> Bool {
  @squared_length(@far(side), @far(twin)) < @squared_length(@start(side), @end(side))
    and @can_swap(side, twin)
}

fn Tiling.can_swap(self, side: Int, twin: Int) -> Bool {
  (left, right) = (@far(side), @far(twin))
  @turn(left, @start(side), right) == :left and @turn(right, @end(side), left) == :left
}

// Rounding does no harm, since this only chooses among sides that would all do.
fn Tiling.squared_length(self, from: Int, to: Int) -> F64 {
  run = F64(i128(@corners[to].x) - @corners[from].x)
  rise = F64(i128(@corners[to].y) - @corners[from].y)
  run * run + rise * rise
}

// Replaces the side between two cells with the one between their far corners.
fn Tiling.swap(edit self, side: Int, twin: Int) {
  (left, right) = (@far(side), @far(twin))
  @starts[side] = right
  @starts[twin] = left
  @link(side, @twins[before(twin)])
  @link(twin, @twins[before(side)])
  @link(before(side), before(twin))
}

// Recuts the cells that the line between two corners crosses, so that it becomes a side, and
// returns them. They have to be dark, and the line mustn't leave the floor or touch another corner.
pub fn Tiling.add_side(edit self, from: Int, to: Int) -> List<Int> {
  sides = @sides_from(from)
  if sides.any(side => @end(side) == to or @far(side) == to) { return [] }
  first = sides.first_where(
    side => @turn(from, @end(side), to) == :left and @turn(from, @far(side), to) == :right
  ) else panic("the line leads onto the floor")

  // The corners on each side of the line are cut off as they come, as in building a convex hull.
  var cells: List<Int> = [cell_of(first)], triangles = List<[Int; 3]>()
  var right: List<Int> = [from, @end(first)], left: List<Int> = [from, @far(first)]
  var crossed = after(first)
  loop {
    entrance = @twins[crossed] else panic("the line crosses no wall")
    cells.push(cell_of(entrance))
    corner = @far(entrance)
    bend = @turn(from, to, corner)
    if bend != :left {
      extend_chain(@corners, edit right, corner, :left, cut => triangles.push(cut))
    }

    if bend != :right {
      extend_chain(@corners, edit left, corner, :right, cut => triangles.push(cut))
    }

    if corner == to { break }
    crossed = if bend == :left { after(entrance) } else { before(entrance) }
  }

  @replace_cells(cells, triangles)
  cells
}

// The triangles have to cover just what the cells did.
fn Tiling.replace_cells(edit self, cells: [Int], triangles: [[Int; 3]]) {
  var sides = List<Int>()
  for i, cell in cells {
    for place, corner in triangles[i] {
      side = sides_of(cell)[place]
      @starts[side] = corner
      sides.push(side)
      if @twins[side] is some(twin) { sides.push(twin) }
    }
  }

  @pair_up(sides)
}
