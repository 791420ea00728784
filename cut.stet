// Cuts what a lamp lights out of the dark cells of a tiling.
//
// Light is followed from cell to cell, as in sight.stet. Whenever a beam meets a corner, that
// corner and the two that bound the beam make a triangle that the lamp sees whole, which is called
// a patch. A lamp's patches don't overlap, and each rests on the one before it, so they form a
// tree.

import ./part { Side }
import ./tiling { Tiling, after, before }

// What a patch is worth, against a toll.
pub const patch_worth = 16

pub data Manner {
  // The price of each side that a cut's edge crosses. A long, thin cut that lights little leaves
  // slivers on both sides, which few other lamps can see whole.
  toll: Int,
  reach: Int = Int.max_value(),  // How many cells a beam is followed through without a patch.
}

// One edge of a beam: the corner that it grazes, how many sides it's crossed since then, and
// whether all the cells since then were dark.
data Ray { corner: Int, crossings: Int = 0, is_in_the_dark: Bool = true }

// What a beam's next patch will rest on: the line between its rays' corners, which crosses this
// many sides, and the patch on the near side of that, if there is one.
data Base { crossings: Int = 0, patch: Int? = none }

// Light that's about to leave a cell by the side `exit`.
data Beam { exit: Int, right: Ray, left: Ray, base: Base, reach: Int }

// It lies in dark cells, and has the far corner of `cell`. Its two new edges cross `crossings`
// sides.
data Patch { corners: [Int; 3], cell: Int, base: Base, crossings: Int }

fn Patch.is_its_cell(self) -> Bool { @crossings == 0 }

// The patches that are worth cutting out.
pub type Cut {
  pub readonly lamp: Int,
  pub readonly manner: Manner,
  patches: List<Patch>,
  pub readonly worth: Int,  // What's left after the tolls. It's positive if there are any patches.
  pub readonly work: Int,   // How many cells the light reached, and patches it found.
}

// It always has the dark cells that the light shows whole, such as those at the lamp's own corner.
pub fn Cut.new(tiling: Tiling, lamp: Int, manner: Manner) -> Cut {
  (patches, cells_reached) = find_patches(tiling, lamp, manner.reach)

  // What it gains to take each patch, given the best choice of those that rest on it. An edge that
  // two patches share is free if both are taken, and if neither is.
  var gains = patches.map(patch => patch_worth - manner.toll * patch.crossings)
  for i, patch in reverse patches {
    toll = manner.toll * patch.base.crossings
    if patch.base.patch is some(nearer) { gains[nearer] += (gains[i] + toll).clamp(0, 2 * toll) }
  }

  var taken = List<Patch>(), is_taken = List<Bool>(), worth = 0
  for i, patch in patches {
    is_joined = patch.base.patch is some(nearer) and is_taken[nearer]
    toll = manner.toll * (if is_joined { -patch.base.crossings } else { patch.base.crossings })
    is_taken.push(gains[i] > toll)
    if is_taken[i] {
      taken.push(patch)
      worth += patch_worth - manner.toll * patch.crossings - toll
    }
  }

  Cut { lamp, manner, patches: taken, worth, work: cells_reached + patches.size }
}

pub fn Cut.patch_count(self) -> Size { @patches.size }

// Recuts the tiling along the cut's edge, and gives the lamp the cells within. Returns the cells
// that were recut.
pub fn Cut.make(self, edit tiling: Tiling) -> List<Int> {
  if @patches.all(patch => patch.is_its_cell()) {
    for patch in @patches { tiling.owners[patch.cell] = @lamp }
    return []
  }

  sides = Set.of(@patches.flat_map(patch => sides_of(patch.corners)))
  edge = sides.filter(side => not sides.has(Side { from: side.to, to: side.from }))
  var recut = List<Int>()
  for side in edge { recut.append(tiling.add_side(side.from, side.to)) }
  tiling.fill(edge, @lamp)
  recut
}

fn sides_of(corners: [Int; 3]) -> List<Side> {
  List.filled_by(3, i => Side { from: corners[i], to: corners[(i + 1) % 3] })
}

// Each comes after the one that it rests on. Also returns how many cells the light reached.
fn find_patches(tiling: Tiling, lamp: Int, reach: Int) -> (List<Patch>, Int) {
  var patches = List<Patch>(), beams = List<Beam>(), cells_reached = 0
  for side in tiling.sides_from(lamp) {
    cells_reached += 1
    var base = Base {}
    if tiling.is_dark(side / 3) {
      base.patch = patches.size
      patches.push(Patch {
        corners: tiling.cell(side / 3),
        cell: side / 3,
        base: Base {},
        crossings: 0,
      })
    }

    beams.push(Beam {
      exit: after(side),
      right: Ray { corner: tiling.end(side) },
      left: Ray { corner: tiling.far(side) },
      base,
      reach,
    })
  }

  while beams.pop() is some(beam) {
    cells_reached += follow(tiling, lamp, reach, beam, edit beams, edit patches)
  }

  (patches, cells_reached)
}

// Follows a beam until it ends, or meets a corner and splits. Returns how many cells it reached.
inline fn follow(
  tiling: Tiling,
  lamp: Int,
  full_reach: Int,
  beam: Beam,
  edit beams: List<Beam>,
  edit patches: List<Patch>,
) -> Int {
  var exit = beam.exit, right = beam.right, left = beam.left, cells_reached = 0
  while tiling.twin(exit) is some(entrance) {
    if cells_reached == beam.reach { break }
    cells_reached += 1
    was_dark = tiling.is_dark(exit / 3)
    right = right.passing(tiling.start(exit), was_dark)
    left = left.passing(tiling.end(exit), was_dark)

    far = tiling.far(entrance)
    from_right = tiling.turn(lamp, right.corner, far)
    from_left = tiling.turn(lamp, left.corner, far)
    if from_right == :right or from_left == :left {
      exit = if from_right == :right { before(entrance) } else { after(entrance) }
      continue
    }

    var patch: Int? = none
    if right.is_in_the_dark and left.is_in_the_dark and tiling.is_dark(entrance / 3) {
      patch = patches.size
      patches.push(Patch {
        corners: [right.corner, far, left.corner],
        cell: entrance / 3,
        base: beam.base,
        crossings: right.crossings + left.crossings,
      })
    }

    reach = if patch is none { beam.reach - cells_reached } else { full_reach }
    middle = Ray { corner: far }
    if from_right == :left {
      base = Base { crossings: right.crossings, patch }
      beams.push(Beam { exit: after(entrance), right, left: middle, base, reach })
    }

    if from_left == :right {
      base = Base { crossings: left.crossings, patch }
      beams.push(Beam { exit: before(entrance), right: middle, left, base, reach })
    }

    break
  }

  cells_reached
}

// The ray as it leaves a cell by a side that has this end.
inline fn Ray.passing(self, end: Int, is_dark: Bool) -> Ray {
  if @corner == end { return Ray { corner: end } }
  Ray { corner: @corner, crossings: @crossings + 1, is_in_the_dark: @is_in_the_dark and is_dark }
}
