// Thins out the lamps of a room with pillars: removes those whose cells others can cover, and gives
// each cell to the nearest of the rest that sees all of it.
//
// Working out all that thousands of lamps see, as thinning.stet does, takes seconds here. So this
// asks a Lookout about one lamp and one cell at a time, and that only works out the whole view of a
// lamp that has become costly to ask about.

import ./choice { Choice, are_fit_so_far, is_fit }
import ./cluster { Cluster }
import ./lookout { Lookout }
import ./mesh { Mesh }
import ./nearness { Bid }
import ./room { Room }
import ./sight { cells_seen_from, is_seen_from, sees_cell }
import ./tiling { Tiling }

// `proposed` has the corner of a lamp for each cell, and the tiling has the mesh's cells.
pub fn thin_with_pillars(room: Room, tiling: Tiling, mesh: Mesh, proposed: [Int]) -> Choice {
  claim is_fit(mesh, result)

  var corners = List<Int>(), indexes = List<Int?>.filled(mesh.cells.size, none)
  var lookout = Lookout(tiling, mesh)
  needed = pass_on_needless(edit lookout, proposed)
  for share in pass_to_nearest(edit lookout, mesh, needed) {
    invariant are_fit_so_far(mesh, corners, indexes)

    // The search, the coloring or the lookout has said so already, but none of them is proved. So
    // it's asked again, and the claim rests on this check alone.
    if not sees_all(mesh, share, room.pillars.size) {
      panic("a lamp sees the cells proposed for it")
    }

    for cell in share.cells { indexes[cell] = corners.size }
    corners.push(share.lamp)
  }

  Choice { corners, lamp_indexes: indexes.map(index => index else panic("every cell is lit")) }
}

// A lamp's corner, and the cells that it's to light.
data Share { lamp: Int, cells: List<Int> }

// Each lamp that remains has a cell that no other one sees whole.
fn pass_on_needless(edit lookout: Lookout, proposed: [Int]) -> List<Share> {
  var by_lamp = Map<Int, List<Int>>()
  for cell, lamp in proposed { by_lamp.get_or_insert(lamp, []).push(cell) }
  var shares = by_lamp.map((lamp, cells) => Share { lamp, cells })

  // Lamps with few cells are the first to go, and the last to be asked to take any.
  shares.sort_by_int(share => -share.cells.size)
  for place in reverse 0..shares.size {
    heirs = find_heirs(edit lookout, shares, place) else continue
    for i, heir in heirs { shares[heir].cells.push(shares[place].cells[i]) }
    shares.remove(place)
  }

  shares
}

// For each cell of the share at this place, the place of another whose lamp sees it, if they all
// have one.
fn find_heirs(edit lookout: Lookout, shares: [Share], place: Int) -> List<Int>? {
  var heirs = List<Int>()
  for cell in shares[place].cells {
    heirs.push(
      try shares.find_where(
        other => other.lamp != shares[place].lamp and lookout.sees(other.lamp, cell)
      )
    )
  }

  heirs
}

// The lamps keep their order. None is left without cells, if each has one that no other sees whole.
fn pass_to_nearest(edit lookout: Lookout, mesh: Mesh, shares: [Share]) -> List<Share> {
  lamps = shares.map(share => share.lamp)
  cluster = Cluster(mesh.corners, lamps)
  var by_lamp = Map.of(lamps, lamp => (lamp, List<Int>()))
  for share in shares {
    for cell in share.cells {
      triangle = mesh.triangles[cell]
      held = Bid(mesh.corners[share.lamp], triangle)
      nearer = cluster.outbid(held, triangle, lamp => lookout.sees(lamp, cell))
      edit cells = by_lamp.get(nearer else share.lamp) else panic("every lamp has a share")
      cells.push(cell)
    }
  }

  by_lamp.map((lamp, cells) => Share { lamp, cells })
}

// Asks the proved functions in sight.stet. It follows whichever is fewer: a beam for each cell, or
// all the beams that the pillars can make, which is the lamp's whole view.
fn sees_all(mesh: Mesh, share: Share, pillar_count: Size) -> Bool {
  require not share.cells.is_empty()
  claim if result {
    every cell in share.cells { sees_cell(mesh, share.lamp, cell) }
  }

  if share.cells.size <= pillar_count {
    return share.cells.all(cell => is_seen_from(mesh, share.lamp, cell))
  }

  seen = Set.of(cells_seen_from(mesh, share.lamp))
  share.cells.all(cell => seen.has(cell))
}
