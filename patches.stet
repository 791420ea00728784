// Finds the patches that a lamp sees in a tiling.
//
// Light is followed from cell to cell, as in sight.stet, which compares the ways to do that.
// Whenever a beam meets a corner, that corner and the two that bound the beam make a triangle that
// the lamp sees whole, which is called a patch. A lamp's patches don't overlap, and each rests on
// the one before it, so they form a tree.
//
// Pillars split the light into hundreds of beams, which may then all cross the same thousands of
// slivers. So beams that come to the same cell go on as one bundle. For that, a bundle waits at a
// cell until its neighbor has come there too, or can no longer come. Each cell is then crossed just
// once, or twice if light comes round both sides of the walls behind the lamp.

import ./geometry { Turn }
import ./tiling { Tiling, after, before, cell_of }

// It has the far corner of `cell`, and its two new edges cross `crossings` sides. It's dark if all
// the cells that it lies in are.
pub data Patch { corners: [Int; 3], cell: Int, base: Base, crossings: Int, is_dark: Bool }

// What a patch rests on: the line between two corners, which crosses this many sides, and the patch
// on the near side of that, if there is one.
pub data Base { crossings: Int = 0, patch: Int? = none }

// That's so just if the lamp sees the whole cell.
pub fn Patch.is_its_cell(self) -> Bool { @crossings == 0 }

pub data PatchTree {
  patches: List<Patch>,  // Each comes after the one that it rests on.
  work: Int,             // What it took to find them: about one for each cell and each patch.
}

// Light is given up once it's gone through `reach` cells without a dark patch.
pub fn find_patches(tiling: Tiling, lamp: Int, reach: Int = Int.max_value()) -> PatchTree {
  var light = Light { tiling, lamp, reach }
  for side in tiling.sides_from(lamp) { light.start(side) }
  while light.next_bundle() is some(bundle) { light.follow(bundle) }
  work = light.steps + light.patches.size
  PatchTree { patches: take light.patches, work }
}

// `front` and then `waiting` from its end hold the bundles from right to left. Each one that waits
// is behind its neighbor on the right.
type Light {
  tiling: read Tiling,
  lamp: Int,
  reach: Int,
  beams: List<Beam> = [],
  front: List<Bundle> = [],
  waiting: List<Bundle> = [],
  patches: List<Patch> = [],
  steps: Int = 0,
}

// A row of `size` beams with shadows between them, which enter a cell by the side `entrance`.
data Bundle {
  entrance: Int,
  rightmost: Int,
  leftmost: Int,
  size: Int = 1,
  mileage: Mileage = Mileage {},
  reach: Int,  // How many more cells it may go through without a dark patch.
}

// `base` is for its next patch. The last two are the beams beside it, if its bundle has those.
data Beam { right: Ray, left: Ray, base: Base, rightward: Int = 0, leftward: Int = 0 }

// One edge of a beam: the corner that it grazes, and its bundle's mileage on leaving that.
data Ray { corner: Int, since: Mileage = Mileage {} }

// How many sides a bundle has crossed, and how many of those led out of cells that weren't dark.
data Mileage { sides: Int = 0, lit_cells: Int = 0 }

// The cell that has this side is at the lamp's own corner.
fn Light.start(edit self, side: Int) {
  @steps += 1
  cell = cell_of(side)
  bundle = Bundle { entrance: side, rightmost: @beams.size, leftmost: @beams.size, reach: @reach }
  @beams.push(Beam {
    right: Ray { corner: @tiling.end(side) },
    left: Ray { corner: @tiling.far(side) },
    base: Base { patch: @patches.size },
  })

  is_dark = @tiling.is_dark(cell)
  @patches.push(Patch { corners: @tiling.cell(cell), cell, base: Base {}, crossings: 0, is_dark })
  @send(bundle, after(side))
}

// The leftmost one that needn't wait.
inline fn Light.next_bundle(edit self) -> Bundle? {
  if @waiting.last() is some(bundle) and not @is_behind(bundle) { return @waiting.pop() }
  @front.pop()
}

// Whether the neighbor on the right is heading for this bundle's cell, or is already there. The
// bundle itself has to pass left of the cell's far corner.
inline fn Light.is_behind(self, bundle: Bundle) -> Bool {
  neighbor = @front.last() else return false
  nearest = @beams[neighbor.leftmost].left

  // The second test rules out a neighbor that's more than half a turn away.
  @bearing(nearest, @tiling.far(bundle.entrance)) == :right
    and @bearing(@beams[bundle.rightmost].right, nearest.corner) != :left
}

// Which side of a ray a corner is on.
inline fn Light.bearing(self, ray: Ray, corner: Int) -> Turn {
  @tiling.turn(@lamp, ray.corner, corner)
}

// Follows a bundle until it ends, has to wait, or is split by a corner.
inline fn Light.follow(edit self, start: Bundle) {
  var bundle = start
  loop {
    @steps += 1
    var exit = after(bundle.entrance)
    far = @tiling.far(bundle.entrance)
    from_right = @bearing(@beams[bundle.rightmost].right, far)
    if from_right == :right {
      if @is_behind(bundle) { return @waiting.push(bundle) }
      exit = before(bundle.entrance)
    } else {
      from_left = @bearing(@beams[bundle.leftmost].left, far)
      if from_left != :left {
        return @split(bundle, far, Bearings { from_right, from_left })
      }

      if @waiting.last() is some(other) and other.entrance == before(bundle.entrance) {
        bundle = @join(bundle, @waiting.pop() else panic("one is waiting"))
      }
    }

    bundle = @leave(bundle, exit) else return
  }
}

// The two have entered one cell by different sides. The smaller takes on the other's mileage.
fn Light.join(edit self, right: Bundle, left: Bundle) -> Bundle {
  (small, large) = if right.size < left.size { (right, left) } else { (left, right) }
  var number = small.rightmost
  for _ in 0..small.size {
    edit beam = @beams[number]
    beam.right.recount(small.mileage, large.mileage)
    beam.left.recount(small.mileage, large.mileage)
    number = beam.leftward
  }

  @steps += small.size / 4
  @beams[right.leftmost].leftward = left.rightmost
  @beams[left.rightmost].rightward = right.leftmost
  Bundle {
    ..right,
    leftmost: left.leftmost,
    size: right.size + left.size,
    mileage: large.mileage,
    reach: max(right.reach, left.reach),
  }
}

inline fn Ray.recount(edit self, from: Mileage, to: Mileage) {
  @since.sides += to.sides - from.sides
  @since.lit_cells += to.lit_cells - from.lit_cells
}

// The beam of a bundle that a corner is in, or that has the corner in the shadow on its left.
data Hit {
  number: Int,
  count: Int,  // How many of the bundle's beams there are from the right up to this one.
  bearings: Bearings,
}

// Which side a corner is on of a ray on the right, and of one on the left.
data Bearings { from_right: Turn, from_left: Turn }

// What a new patch leaves for the beams that pass on each side of its far corner.
data Fork { right_base: Base, left_base: Base, is_dark: Bool }

// Parts a bundle at its cell's far corner, which has these bearings from the two outermost rays.
inline fn Light.split(edit self, bundle: Bundle, far: Int, bearings: Bearings) {
  hit = if bundle.size == 1 {
    Hit { number: bundle.rightmost, count: 1, bearings }
  } else {
    @find_beam(bundle, far)
  }

  beam = @beams[hit.number]
  var right = Bundle { ..bundle, leftmost: hit.number, size: hit.count }
  var left = Bundle { ..bundle, rightmost: beam.leftward, size: bundle.size - hit.count }

  // Otherwise the corner is in the shadow between two beams.
  if hit.bearings.from_left != :left {
    fork = @add_patch(bundle, beam, far)
    if fork.is_dark { (right.reach, left.reach) = (@reach, @reach) }
    @divide_beam(hit, far, fork, edit right, edit left)
  }

  @send(right, after(bundle.entrance))
  @send(left, before(bundle.entrance))
}

// Finds the leftmost beam whose right ray isn't left of the corner. It looks from both ends, since
// a corner usually parts just a few from the rest.
fn Light.find_beam(edit self, bundle: Bundle, corner: Int) -> Hit {
  var right = bundle.rightmost, left = bundle.leftmost, passed = 0
  loop {
    @steps += 1
    if @bearing(@beams[left].right, corner) != :right {
      return @hit(left, bundle.size - passed, corner)
    }

    passed += 1
    next = @beams[right].leftward
    if @bearing(@beams[next].right, corner) == :right { return @hit(right, passed, corner) }
    (right, left) = (next, @beams[left].rightward)
  }
}

inline fn Light.hit(self, number: Int, count: Int, corner: Int) -> Hit {
  from_right = @bearing(@beams[number].right, corner)
  from_left = @bearing(@beams[number].left, corner)
  Hit { number, count, bearings: Bearings { from_right, from_left } }
}

// Adds the patch that one of a bundle's beams makes with the far corner of its cell.
inline fn Light.add_patch(edit self, bundle: Bundle, beam: Beam, far: Int) -> Fork {
  cell = cell_of(bundle.entrance)
  Mileage { sides, lit_cells } = bundle.mileage
  right_base = Base { crossings: sides - beam.right.since.sides, patch: @patches.size }
  left_base = Base { crossings: sides - beam.left.since.sides, patch: @patches.size }
  is_dark = beam.right.since.lit_cells == lit_cells
    and beam.left.since.lit_cells == lit_cells
    and @tiling.is_dark(cell)
  @patches.push(Patch {
    corners: [beam.right.corner, far, beam.left.corner],
    cell,
    base: beam.base,
    crossings: right_base.crossings + left_base.crossings,
    is_dark,
  })

  Fork { right_base, left_base, is_dark }
}

// The beam that was hit is the leftmost of `right`. What passes left of the corner moves to `left`,
// unless a wall stops it there. The rest stays, if there is any.
inline fn Light.divide_beam(
  edit self,
  hit: Hit,
  far: Int,
  fork: Fork,
  edit right: Bundle,
  edit left: Bundle,
) {
  beam = @beams[hit.number]
  if hit.bearings.from_left == :right and @tiling.twin(before(left.entrance)) is not none {
    @add_on_the_right(edit left, Beam { ..beam, right: Ray { corner: far }, base: fork.left_base })
  }

  if hit.bearings.from_right == :left {
    @beams[hit.number].left = Ray { corner: far }
    @beams[hit.number].base = fork.right_base
  } else {
    right.leftmost = beam.rightward
    right.size -= 1
  }
}

inline fn Light.add_on_the_right(edit self, edit bundle: Bundle, beam: Beam) {
  number = @beams.size
  if bundle.size == 0 {
    bundle.leftmost = number
  } else {
    @beams[bundle.rightmost].rightward = number
  }

  bundle.rightmost = number
  bundle.size += 1
  @beams.push(beam)
}

inline fn Light.send(edit self, bundle: Bundle, exit: Int) {
  if @leave(bundle, exit) is some(beyond) { @front.push(beyond) }
}

// The bundle as it enters the cell beyond this side, if it gets there.
inline fn Light.leave(edit self, bundle: Bundle, exit: Int) -> Bundle? {
  entrance = try @tiling.twin(exit)
  if bundle.size == 0 or bundle.reach == 0 { return none }
  mileage = Mileage {
    sides: bundle.mileage.sides + 1,
    lit_cells: bundle.mileage.lit_cells + Int(not @tiling.is_dark(cell_of(exit))),
  }

  // A ray that grazes an end of the side hasn't left its corner yet.
  edit right = @beams[bundle.rightmost].right
  if right.corner == @tiling.start(exit) { right.since = mileage }
  edit left = @beams[bundle.leftmost].left
  if left.corner == @tiling.end(exit) { left.since = mileage }
  Bundle { ..bundle, entrance, mileage, reach: bundle.reach - 1 }
}
