// Places lamps that together light all of a room, which is a simple polygon with integer corners.

pub module
