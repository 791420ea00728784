// Cuts what a lamp lights out of the dark cells of a tiling.

import ./patches { Patch, PatchTree, find_patches }
import ./segment { Segment }
import ./tiling { Tiling }

// What a patch is worth, against a toll.
pub const patch_worth = 16

pub data Manner {
  // The price of each side that a cut's edge crosses. A long, thin cut that lights little leaves
  // slivers on both sides, which few other lamps can see whole.
  toll: Int,
  reach: Int = Int.max_value(),  // How many cells light goes through without a dark patch.
}

// The dark patches that are worth cutting out.
pub type Cut {
  pub readonly lamp: Int,
  pub readonly manner: Manner,
  patches: List<Patch>,
  pub readonly worth: Int,  // What's left after the tolls. It's positive if there are any patches.
  pub readonly work: Int,   // What it took to find them.
}

// It always has the dark cells that the light shows whole, such as those at the lamp's own corner.
pub fn Cut.new(tiling: Tiling, lamp: Int, manner: Manner) -> Cut {
  PatchTree { patches, work } = find_patches(tiling, lamp, manner.reach)

  // What it gains to take each patch, given the best choice of those that rest on it. An edge that
  // two patches share is free if both are taken, and if neither is.
  var gains = patches.map(patch => patch_worth - manner.toll * patch.crossings)
  for i, patch in reverse patches {
    toll = manner.toll * patch.base.crossings
    if patch.is_dark and patch.base.patch is some(nearer) {
      gains[nearer] += (gains[i] + toll).clamp(0, 2 * toll)
    }
  }

  var taken = List<Patch>(), is_taken = List<Bool>(), worth = 0
  for i, patch in patches {
    is_joined = patch.base.patch is some(nearer) and is_taken[nearer]
    toll = manner.toll * (if is_joined { -patch.base.crossings } else { patch.base.crossings })
    is_taken.push(patch.is_dark and gains[i] > toll)
    if is_taken[i] {
      taken.push(patch)
      worth += patch_worth - manner.toll * patch.crossings - toll
    }
  }

  Cut { lamp, manner, patches: taken, worth, work }
}

pub fn Cut.patch_count(self) -> Size { @patches.size }

// Recuts the tiling along the cut's edge, and gives the lamp the cells within. Returns the cells
// that were recut.
pub fn Cut.make(self, edit tiling: Tiling) -> List<Int> {
  if @patches.all(patch => patch.is_its_cell()) {
    for patch in @patches { tiling.owners[patch.cell] = @lamp }
    return []
  }

  segments = Set.of(@patches.flat_map(patch => segments_round(patch.corners)))
  edge = segments.filter(segment => not segments.has(segment.backward()))
  var recut = List<Int>()
  for segment in edge { recut.append(tiling.add_side(segment.from, segment.to)) }
  tiling.fill(edge, @lamp)
  recut
}

fn segments_round(corners: [Int; 3]) -> List<Segment> {
  List.filled_by(3, i => Segment { from: corners[i], to: corners[(i + 1) % 3] })
}
