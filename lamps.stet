// Places lamps that together light all of a room, which is a simple polygon with integer corners.

pub module

import ./geometry
import ./mesh { Mesh }
import ./room

pub type Point = geometry.Point
pub type Wall = geometry.Wall
pub type Triangle = geometry.Triangle
pub type Room = room.Room
pub type Problem = room.Problem

// Cuts the room into triangles whose corners are its own. These are the ones that lamps are given.
pub fn triangulate(room: Room) -> List<Triangle> { Mesh(room).triangles() }
