// Chooses the lamps, and hands each its triangles.

import ./choice { Choice, is_fit }
import ./coloring { smallest_class, smallest_class_round_pillars }
import ./cover { cover_exactly, cover_floor }
import ./geometry { Place, Point, Triangle, is_within }
import ./mesh { Mesh }
import ./pillar_search { light_tiling }
import ./pillar_thinning { thin_with_pillars }
import ./position { Position }
import ./proofs/star { seeing_everything }
import ./region { find_region }
import ./room { Room }
import ./search { find_plan }
import ./thinning { thin_class_without_pillars, thin_plan_without_pillars }
import ./tiling { Tiling }
import ./visibility { reordering, sees_whole }

// All of each triangle is visible from the position.
pub data Lamp { position: Position, triangles: List<Triangle> }

pub spec fn all_triangles(lamps: [Lamp]) -> [Triangle] { lamps.flat_map(lamp => lamp.triangles) }

// Each lamp sees all of each of its triangles, in the room that these tiles cover.
pub spec fn see_their_triangles(lamps: [Lamp], tiles: [Triangle]) -> Bool {
  every lamp in lamps {
    every triangle in lamp.triangles { sees_whole(tiles, lamp.position.place(), triangle) }
  }
}

pub spec fn stand_at_corners(lamps: [Lamp], corners: [Point]) -> Bool {
  every lamp in lamps {
    any corner in corners { lamp.position.place() == corner.place() }
  }
}

pub fn place_lamps(room: Room) -> List<Lamp> {
  claim 3 * result.size <= room.corners.size + room.pillars.sum(pillar => pillar.size + 2)
  claim cover_floor(all_triangles(result), room.corners, room.pillars)
  claim if room.pillars.is_empty() {
    result.size == 1 or result.size <= choose_by_coloring(Mesh(room)).corners.size
  }

  claim room.pillars.is_empty() or result.size > 1
  claim see_their_triangles(result, all_triangles(result))
  claim result.size == 1 or stand_at_corners(result, room.all_corners())
  claim (result.size == 1) == any place: Place { is_within(room.walls(), place) }
  claim every place: Place {
    if is_within(room.walls(), place) {
      result.size == 1 and is_within(room.walls(), result[0].position.place())
    }
  }

  if not room.pillars.is_empty() {
    if find_region(room.walls()) is not none { panic("a pillar always casts a shadow") }
    return lamps_among_pillars(room, light_tiling(room))
  }

  mesh = Mesh(room)
  region = find_region(room.walls()) else return lamps_at_corners(room, mesh)
  position = region.lamp_position(room)
  proof seeing_everything(mesh.triangles, room.corners, position.place())
  [Lamp { position, triangles: mesh.triangles }]
}

// The method in SPEC.md. It never takes more than a third of the corners, but along a curve the
// sweep's triangles are slivers that few corners see whole, and then it may take nearly that many.
pub fn choose_by_coloring(mesh: Mesh) -> Choice {
  claim 3 * result.corners.size <= mesh.corners.size
  claim is_fit(mesh, result)

  thin_class_without_pillars(mesh, smallest_class(mesh))
}

// For a room that has no region. The search's plan is used only if it beats the coloring.
fn lamps_at_corners(room: Room, swept: Mesh) -> List<Lamp> {
  proved require swept.corners == room.corners and cover_exactly(swept.triangles, room.corners)
  claim 1 < result.size <= choose_by_coloring(swept).corners.size
  claim cover_exactly(all_triangles(result), room.corners)
  claim see_their_triangles(result, all_triangles(result))
  claim stand_at_corners(result, room.corners)

  colored = choose_by_coloring(swept)

  // Such a room can't do with fewer than two.
  if colored.corners.size > 2
      and find_plan(swept) is some(plan)
      and plan.size < colored.corners.size {
    tailored = Mesh.of_parts(room, plan.values().join([]))
    return hand_out(tailored, thin_plan_without_pillars(tailored, plan.keys()))
  }

  hand_out(swept, colored)
}

// The coloring keeps the count under the ceiling, and lights any cells that the search left dark.
fn lamps_among_pillars(room: Room, tiling: Tiling) -> List<Lamp> {
  claim result.size > 1
  claim 3 * result.size <= room.corners.size + room.pillars.sum(pillar => pillar.size + 2)
  claim cover_floor(all_triangles(result), room.corners, room.pillars)
  claim see_their_triangles(result, all_triangles(result))
  claim stand_at_corners(result, room.all_corners())

  mesh = Mesh.of_cells(room, tiling.cells())
  class = Set.of(smallest_class_round_pillars(mesh))
  colored = mesh.cells.map(
    cell => cell.corners.first_where(corner => class.has(corner))
      else panic("a cell has every color")
  )
  searched = List.filled_by(colored.size, cell => tiling.owners[cell] else colored[cell])
  proposed = if Set.of(searched).size <= class.size { searched } else { colored }
  choice = thin_with_pillars(room, tiling, mesh, proposed)
  if choice.corners.size > room.most_lamps() { panic("the rarest color is under the ceiling") }
  hand_out(mesh, choice)
}

fn hand_out(mesh: Mesh, choice: Choice) -> List<Lamp> {
  proved require is_fit(mesh, choice)
  claim result.size > 1 and result.size == choice.corners.size
  claim is_permutation(all_triangles(result), mesh.triangles)
  claim see_their_triangles(result, all_triangles(result))
  claim stand_at_corners(result, mesh.corners)

  if choice.corners.size <= 1 { panic("a corner that sees everything is in the region") }
  var lamps = choice.corners.map(corner => Lamp {
    position: Position.of(mesh.corners[corner]),
    triangles: [],
  })

  for cell, triangle in mesh.triangles {
    invariant see_their_triangles(lamps, mesh.triangles)
    invariant lamps.size == choice.corners.size and every i, lamp in lamps {
      0 <= choice.corners[i] < mesh.corners.size
        and lamp.position.place() == mesh.corners[choice.corners[i]].place()
    }

    invariant every one: Triangle {
      times_given(lamps, one) == mesh.triangles[..cell].count_of(one)
    }

    lamps[choice.lamp_indexes[cell]].triangles.push(triangle)
  }

  prove every one: Triangle {
    all_triangles(lamps).count_of(one) == times_given(lamps, one)
  } by {
    counting_by_lamp(lamps, one)
  }

  proof reordering(mesh.triangles, all_triangles(lamps))
  lamps
}

spec fn times_given(lamps: [Lamp], triangle: Triangle) -> Int {
  lamps.sum(lamp => lamp.triangles.count_of(triangle))
}

proof fn counting_by_lamp(lamps: [Lamp], triangle: Triangle) {
  claim all_triangles(lamps).count_of(triangle) == times_given(lamps, triangle)
}
