// Says whether a lamp sees all of a cell, in a room with pillars, in good time however often it's
// asked.
//
// Walking from the cell toward the lamp usually takes a few steps, so that's tried first. But it
// may take thousands, for each of thousands of cells. So once the walks to a lamp have been through
// as many cells as there are, all that it sees is worked out, which takes about as long again.

import bitset { BitSet }
import ./mesh { Mesh }
import ./patches { find_patches }
import ./sight { walk_to_lamp }
import ./tiling { Tiling }

// The tiling and the mesh have the same cells. `known` has an entry for each corner.
pub type Lookout { tiling: read Tiling, mesh: read Mesh, known: List<Known> }

// How many cells the walks to a lamp have been through, or else the cells that it sees.
type Known = walked(Int) | seen(BitSet)

pub fn Lookout.new(tiling: Tiling, mesh: Mesh) -> Lookout {
  Lookout { tiling, mesh, known: List.filled(mesh.corners.size, Known.walked(0)) }
}

pub fn Lookout.sees(edit self, lamp: Int, cell: Int) -> Bool {
  match @known[lamp] {
    :seen(cells) => cells.has(cell)
    :walked(earlier) => {
      walk = walk_to_lamp(@mesh, cell, lamp)
      walked = earlier + walk.steps
      @known[lamp] = if walked < @mesh.cells.size { :walked(walked) } else { :seen(@seen_by(lamp)) }
      walk.is_clear
    }
  }
}

fn Lookout.seen_by(self, lamp: Int) -> BitSet {
  var cells = BitSet()
  for patch in find_patches(@tiling, lamp).patches {
    if patch.is_its_cell() { cells.add(patch.cell) }
  }

  cells
}
