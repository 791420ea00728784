// Places lamps that together light all of a room, which is a simple polygon with integer corners,
// less any pillars.

pub module

import ./cover { cover_floor }
import ./geometry { Place, is_within }
import ./lighting
import ./mesh { Mesh }
import ./position
import ./problem
import ./region
import ./room
import ./visibility { sees_whole }

pub type Point = geometry.Point
pub type Wall = geometry.Wall
pub type Triangle = geometry.Triangle
pub type Fraction = position.Fraction
pub type Position = position.Position
pub type Region = region.Region
pub type Lamp = lighting.Lamp
pub type Room = room.Room
pub type Problem = problem.Problem
pub type PillarProblem = problem.PillarProblem

// Chooses lamps that light the whole room, and gives each of the room's triangles to one of them.
pub fn place(room: Room) -> List<Lamp> {
  // With n corners in all and h pillars, there are never more lamps than (n + 2h) / 3.
  claim 3 * result.size <= room.corners.size + room.pillars.sum(pillar => pillar.size + 2)

  // Without pillars, that's a third of the corners. Nor are there more than the method in SPEC.md
  // takes.
  claim if room.pillars.is_empty() {
    result.size == 1 or result.size <= lighting.choose_by_coloring(Mesh(room)).corners.size
  }

  // Their triangles leave no gap, don't overlap, and stay within the outline and out of the
  // pillars.
  claim cover_floor(lighting.all_triangles(result), room.corners, room.pillars)

  // They're the triangles that `triangulate` gives, and each goes to just one lamp.
  claim if triangulate(room) returns triangles { lighting.all_triangles(result) == triangles }

  // No straight line from a lamp to any part of one of its triangles leaves the floor.
  claim every lamp in result {
    every triangle in lamp.triangles {
      sees_whole(lighting.all_triangles(result), lamp.position.place(), triangle)
    }
  }

  // There's exactly one lamp just if one position can light everything, and it's at such a
  // position.
  claim (result.size == 1) == any spot: Place { is_within(room.walls(), spot) }
  claim every spot: Place {
    if is_within(room.walls(), spot) {
      result.size == 1 and is_within(room.walls(), result[0].position.place())
    }
  }

  // With a pillar, there are always several.
  claim room.pillars.is_empty() or result.size > 1

  // Several lamps all stand at corners.
  claim result.size == 1 or lighting.stand_at_corners(result, room.all_corners())

  lighting.place_lamps(room)
}

// Cuts the room into triangles whose corners are its own. These are the ones that lamps are given,
// so this takes as long as `place`.
pub fn triangulate(room: Room) -> List<Triangle> {
  claim cover_floor(result, room.corners, room.pillars)
  claim result == lighting.all_triangles(lighting.place_lamps(room))

  lighting.place_lamps(room).flat_map(lamp => lamp.triangles)
}

// The positions from which one lamp lights the whole room, or none if there aren't any.
pub fn single_lamp_region(room: Room) -> Region? {
  claim (result is not none) == any spot: Place { is_within(room.walls(), spot) }

  // It has every position that lights the room, and no other. `has` and `corners` say the rest.
  claim if result is some(found) {
    every spot: Place { found.contains(spot) == is_within(room.walls(), spot) }
  }

  region.find_region(room.walls())
}
