// Places lamps that together light all of a room, which is a simple polygon with integer corners.

pub module

import ./geometry
import ./room

pub type Point = geometry.Point
pub type Wall = geometry.Wall
pub type Room = room.Room
pub type Problem = room.Problem
