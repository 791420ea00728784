// Removes the lamps whose triangles others can cover, and gives each triangle to the nearest of the
// rest that sees all of it.

import ./cluster { Cluster }
import ./lookout { Lookout }
import ./mesh { Mesh }
import ./nearness { Bid }
import ./room { Room }
import ./sight { cells_seen_from, is_seen_from, sees_cell }
import ./tiling { Tiling }

pub data Choice {
  corners: List<Int>,  // Where the remaining lamps are.
  owners: List<Int>,   // For each cell, the place in `corners` of a lamp that sees all of it.
}

pub spec fn is_fit_owner(mesh: Mesh, corners: [Int], owner: Int, cell: Int) -> Bool {
  0 <= owner < corners.size and sees_cell(mesh, corners[owner], cell)
}

// Every cell has a lamp that sees all of it.
pub spec fn is_fit(mesh: Mesh, choice: Choice) -> Bool {
  choice.owners.size == mesh.cells.size
    and every cell, owner in choice.owners { is_fit_owner(mesh, choice.corners, owner, cell) }
}

spec fn are_fit_owners(mesh: Mesh, corners: [Int], owners: [Int?]) -> Bool {
  every cell, given in owners {
    if given is some(owner) { is_fit_owner(mesh, corners, owner, cell) }
  }
}

// Every cell has to have a corner among the candidates. Each lamp that remains owns a cell that no
// other one sees whole.
pub fn thin_out(mesh: Mesh, take candidates: List<Int>) -> Choice {
  claim result.corners.size <= (old candidates).size
  claim is_fit(mesh, result)

  // Lamps with many cells of their own get the first chance. One whose cells are all lit by then is
  // dropped without working out what it sees, which is what keeps a large open room quick.
  candidates.sort_by_int(corner => -mesh.fans[corner].size)
  var lamp_counts = List.filled(mesh.cells.size, 0)  // How many lamps see each cell.
  var switched_on = List<Int>()
  for corner in candidates {
    if mesh.fans[corner].all(cell => lamp_counts[cell] > 0) { continue }
    for cell in cells_seen_from(mesh, corner) { lamp_counts[cell] += 1 }
    switched_on.push(corner)
  }

  drop_needless(mesh, switched_on, lamp_counts)
}

// The same, for lamps that see every cell between them, though perhaps not from its corners.
pub fn thin_out_all(mesh: Mesh, lamps: [Int]) -> Choice {
  claim result.corners.size <= lamps.size
  claim is_fit(mesh, result)

  var lamp_counts = List.filled(mesh.cells.size, 0)
  for corner in lamps {
    for cell in cells_seen_from(mesh, corner) { lamp_counts[cell] += 1 }
  }

  drop_needless(mesh, lamps, lamp_counts)
}

// `lamp_counts` says how many of the lamps see each cell.
fn drop_needless(mesh: Mesh, switched_on: [Int], take lamp_counts: List<Int>) -> Choice {
  claim result.corners.size <= switched_on.size
  claim is_fit(mesh, result)

  // Later lamps may have made an earlier one needless. A lamp that's needed stays so as others go,
  // so one pass is enough.
  var corners = List<Int>(), owners = List<Int?>.filled(mesh.cells.size, none)
  var bids = List<Bid?>.filled(mesh.cells.size, none)  // The best so far for each cell.
  for corner in reverse switched_on {
    invariant are_fit_owners(mesh, corners, owners)

    seen = cells_seen_from(mesh, corner)
    if seen.all(cell => lamp_counts[cell] > 1) {
      for cell in seen { lamp_counts[cell] -= 1 }
      continue
    }

    for cell in seen {
      invariant are_fit_owners(mesh, corners + [corner], owners)

      bid = Bid(mesh.corners[corner], mesh.triangles[cell])
      if bids[cell] is some(best) and not bid.beats(best) { continue }
      bids[cell] = bid
      owners[cell] = corners.size
    }

    corners.push(corner)
  }

  Choice { corners, owners: owners.map(owner => owner else panic("every cell is lit")) }
}

// For a room with pillars, where `proposed` has the corner of a lamp for each cell, and the tiling
// has the mesh's cells. Working out all that thousands of lamps see takes seconds there, so this
// asks about one cell at a time instead.
pub fn thin_out_by_cell(room: Room, tiling: Tiling, mesh: Mesh, proposed: [Int]) -> Choice {
  claim is_fit(mesh, result)

  var corners = List<Int>(), owners = List<Int?>.filled(mesh.cells.size, none)
  var lookout = Lookout(tiling, mesh)
  needed = pass_on_needless(edit lookout, proposed)
  for share in pass_to_nearest(edit lookout, mesh, needed) {
    invariant are_fit_owners(mesh, corners, owners)

    if not sees_all(mesh, share, room.pillars.size) {
      panic("a lamp sees the cells proposed for it")
    }

    for cell in share.cells { owners[cell] = corners.size }
    corners.push(share.lamp)
  }

  Choice { corners, owners: owners.map(owner => owner else panic("every cell is lit")) }
}

// A lamp's corner, and the cells that it's to light.
data Share { lamp: Int, cells: List<Int> }

// Each lamp that remains has a cell that no other one sees whole.
fn pass_on_needless(edit lookout: Lookout, proposed: [Int]) -> List<Share> {
  var by_lamp = Map<Int, List<Int>>()
  for cell, lamp in proposed { by_lamp.get_or_insert(lamp, []).push(cell) }
  var shares = by_lamp.map((lamp, cells) => Share { lamp, cells })

  // Lamps with few cells are the first to go, and the last to be asked to take any.
  shares.sort_by_int(share => -share.cells.size)
  for place in reverse 0..shares.size {
    heirs = find_heirs(edit lookout, shares, place) else continue
    for i, heir in heirs { shares[heir].cells.push(shares[place].cells[i]) }
    shares.remove(place)
  }

  shares
}

// For each cell of the share at this place, the place of another whose lamp sees it, if they all
// have one.
fn find_heirs(edit lookout: Lookout, shares: [Share], place: Int) -> List<Int>? {
  var heirs = List<Int>()
  for cell in shares[place].cells {
    heirs.push(
      try shares.find_where(
        other => other.lamp != shares[place].lamp and lookout.sees(other.lamp, cell)
      )
    )
  }

  heirs
}

// The lamps keep their order. None is left without cells, if each has one that no other sees whole.
fn pass_to_nearest(edit lookout: Lookout, mesh: Mesh, shares: [Share]) -> List<Share> {
  lamps = shares.map(share => share.lamp)
  cluster = Cluster(mesh.corners, lamps)
  var by_lamp = Map.of(lamps, lamp => (lamp, List<Int>()))
  for share in shares {
    for cell in share.cells {
      triangle = mesh.triangles[cell]
      held = Bid(mesh.corners[share.lamp], triangle)
      nearer = cluster.outbid(held, triangle, lamp => lookout.sees(lamp, cell))
      edit cells = by_lamp.get(nearer else share.lamp) else panic("every lamp has a share")
      cells.push(cell)
    }
  }

  by_lamp.map((lamp, cells) => Share { lamp, cells })
}

// It takes whichever is fewer: a beam for each cell, or all the beams that the pillars can make.
fn sees_all(mesh: Mesh, share: Share, pillar_count: Size) -> Bool {
  require not share.cells.is_empty()
  claim if result {
    every cell in share.cells { sees_cell(mesh, share.lamp, cell) }
  }

  if share.cells.size <= pillar_count {
    return share.cells.all(cell => is_seen_from(mesh, share.lamp, cell))
  }

  seen = Set.of(cells_seen_from(mesh, share.lamp))
  share.cells.all(cell => seen.has(cell))
}
