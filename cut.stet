// Cuts what a lamp lights out of the dark cells of a tiling.
//
// Light is followed from cell to cell, as in sight.stet. Whenever a beam meets a corner, that
// corner and the two that bound the beam make a triangle that the lamp sees whole, which is called
// a patch. A lamp's patches don't overlap, and each rests on the one before it, so they form a
// tree.

import ./part { Side }
import ./tiling { Tiling, after, before }

// What a patch is worth, against a toll.
pub const patch_worth = 16

pub data Manner {
  // The price of each side that a cut's edge crosses. A long, thin cut that lights little leaves
  // slivers on both sides, which few other lamps can see whole.
  toll: Int,
  reach: Int,  // How many lit cells the light is followed through.
}

// One edge of a beam: the corner that it grazes, how many sides it's crossed since then, and
// whether all the cells since then were dark.
data Ray { corner: Int, crossings: Int = 0, is_in_the_dark: Bool = true }

// What a beam's next patch will rest on: the line between its rays' corners, which crosses this
// many sides, and the patch on the near side of that, if there is one.
data Base { crossings: Int = 0, patch: Int? = none }

data Beam { entrance: Int, right: Ray, left: Ray, base: Base, reach: Int }

// It lies in dark cells, and has the far corner of `cell`. Its two new edges cross `crossings`
// sides.
data Patch { corners: [Int; 3], cell: Int, base: Base, crossings: Int }

fn Patch.is_its_cell(self) -> Bool { @crossings == 0 }

// The patches that are worth cutting out, and how much work it took to find them.
pub type Cut {
  lamp: Int,
  manner: Manner,
  patches: List<Patch>,
  pub readonly worth: Int,  // What's left after the tolls. It's positive if there are any patches.
  pub readonly cells_reached: Int,
}

// It always has the dark cells that the light shows whole, such as those at the lamp's own corner.
pub fn Cut.new(tiling: Tiling, lamp: Int, manner: Manner) -> Cut {
  (patches, cells_reached) = find_patches(tiling, lamp, manner.reach)

  // What it gains to take each patch, given the best choice of those that rest on it. An edge that
  // two patches share is free if both are taken, and if neither is.
  var gains = patches.map(patch => patch_worth - manner.toll * patch.crossings)
  for i, patch in reverse patches {
    toll = manner.toll * patch.base.crossings
    if patch.base.patch is some(nearer) { gains[nearer] += (gains[i] + toll).clamp(0, 2 * toll) }
  }

  var taken = List<Patch>(), is_taken = List<Bool>(), worth = 0
  for i, patch in patches {
    is_joined = patch.base.patch is some(nearer) and is_taken[nearer]
    toll = manner.toll * (if is_joined { -patch.base.crossings } else { patch.base.crossings })
    is_taken.push(gains[i] > toll)
    if is_taken[i] {
      taken.push(patch)
      worth += patch_worth - manner.toll * patch.crossings - toll
    }
  }

  Cut { lamp, manner, patches: taken, worth, cells_reached }
}

// Recuts the tiling along the cut's edge, and gives the lamp the cells within. Returns the cells
// that were recut.
pub fn Cut.make(self, edit tiling: Tiling) -> List<Int> {
  var recut = List<Int>(), patches = copy @patches
  if not patches.all(patch => patch.is_its_cell()) {
    sides = Set.of(patches.flat_map(patch => sides_of(patch.corners)))
    for side in sides {
      if not sides.has(Side { from: side.to, to: side.from }) {
        recut.append(tiling.add_side(side.from, side.to))
      }
    }

    patches = find_patches(tiling, @lamp, @manner.reach).0
  }

  for patch in patches {
    if patch.is_its_cell() { tiling.owners[patch.cell] = @lamp }
  }

  recut
}

fn sides_of(corners: [Int; 3]) -> List<Side> {
  List.filled_by(3, i => Side { from: corners[i], to: corners[(i + 1) % 3] })
}

// Each comes after the one that it rests on. Also returns how many cells the light reached.
fn find_patches(tiling: Tiling, lamp: Int, reach: Int) -> (List<Patch>, Int) {
  var patches = List<Patch>(), beams = List<Beam>(), cells_reached = 0
  for side in tiling.sides_from(lamp) {
    cells_reached += 1
    var base = Base {}
    if tiling.owners[side / 3] is none {
      base.patch = patches.size
      patches.push(Patch {
        corners: tiling.cell(side / 3),
        cell: side / 3,
        base: Base {},
        crossings: 0,
      })
    }

    entrance = tiling.twin(after(side)) else continue
    beams.push(Beam {
      entrance,
      right: Ray { corner: tiling.end(side) },
      left: Ray { corner: tiling.far(side) },
      base,
      reach,
    })
  }

  while beams.pop() is some(beam) {
    cells_reached += 1
    pass_through(tiling, lamp, beam, edit beams, edit patches)
  }

  (patches, cells_reached)
}

// Splits a beam at the far corner of the cell that it enters.
inline fn pass_through(
  tiling: Tiling,
  lamp: Int,
  beam: Beam,
  edit beams: List<Beam>,
  edit patches: List<Patch>,
) {
  Beam { entrance, right, left, .. } = beam
  far = tiling.far(entrance)
  from_right = tiling.turn(lamp, right.corner, far)
  if from_right == :right { return shine_out(tiling, before(entrance), beam, edit beams) }
  from_left = tiling.turn(lamp, left.corner, far)
  if from_left == :left { return shine_out(tiling, after(entrance), beam, edit beams) }

  var patch: Int? = none
  if right.is_in_the_dark and left.is_in_the_dark and tiling.owners[entrance / 3] is none {
    patch = patches.size
    patches.push(Patch {
      corners: [right.corner, far, left.corner],
      cell: entrance / 3,
      base: beam.base,
      crossings: right.crossings + left.crossings,
    })
  }

  if from_right == :left {
    part = Beam {
      ..beam,
      left: Ray { corner: far },
      base: Base { crossings: right.crossings, patch },
    }

    shine_out(tiling, after(entrance), part, edit beams)
  }

  if from_left == :right {
    part = Beam {
      ..beam,
      right: Ray { corner: far },
      base: Base { crossings: left.crossings, patch },
    }

    shine_out(tiling, before(entrance), part, edit beams)
  }
}

// Sends a beam out through a side of its cell, unless that's a wall or it's gone far enough.
inline fn shine_out(tiling: Tiling, exit: Int, beam: Beam, edit beams: List<Beam>) {
  entrance = tiling.twin(exit) else return
  is_dark = tiling.owners[exit / 3] is none
  if beam.reach == 0 and not is_dark { return }
  beams.push(Beam {
    entrance,
    right: beam.right.passing(tiling.start(exit), is_dark),
    left: beam.left.passing(tiling.end(exit), is_dark),
    base: beam.base,
    reach: if is_dark { beam.reach } else { beam.reach - 1 },
  })
}

// The ray as it leaves a cell by a side that has this end.
inline fn Ray.passing(self, end: Int, is_dark: Bool) -> Ray {
  if @corner == end { return Ray { corner: end } }
  Ray { corner: @corner, crossings: @crossings + 1, is_in_the_dark: @is_in_the_dark and is_dark }
}
