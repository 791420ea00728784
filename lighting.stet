// Chooses the lamps, and hands each its triangles.

import ./coloring { smallest_class }
import ./geometry { Triangle }
import ./mesh { Mesh }
import ./position { Position }
import ./room { Room }

// All of each triangle is visible from the position.
pub data Lamp { position: Position, triangles: List<Triangle> }

pub fn place_lamps(room: Room) -> List<Lamp> {
  mesh = Mesh(room)
  triangles = mesh.triangles()
  smallest_class(mesh).map(corner => Lamp {
    position: Position.of(mesh.corners[corner]),
    triangles: mesh.fans[corner].map(cell => triangles[cell]),
  })
}
