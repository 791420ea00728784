// Chooses the lamps, and hands each its triangles.

import ./coloring { smallest_class }
import ./geometry { Triangle }
import ./mesh { Mesh }
import ./position { Position }
import ./region { find_region }
import ./room { Room }
import ./thinning { thin_out }

// All of each triangle is visible from the position.
pub data Lamp { position: Position, triangles: List<Triangle> }

pub fn place_lamps(room: Room) -> List<Lamp> {
  claim 3 * result.size <= room.corners.size

  mesh = Mesh(room)
  region = find_region(room) else return lamps_at_corners(mesh)
  [Lamp { position: region.lamp_spot(room).position(), triangles: mesh.triangles() }]
}

fn lamps_at_corners(mesh: Mesh) -> List<Lamp> {
  claim 3 * result.size <= mesh.corners.size

  choice = thin_out(mesh, smallest_class(mesh))
  var lamps = choice.corners.map(corner => Lamp {
    position: Position.of(mesh.corners[corner]),
    triangles: [],
  })

  for cell, triangle in mesh.triangles() { lamps[choice.owners[cell]].triangles.push(triangle) }
  lamps
}
