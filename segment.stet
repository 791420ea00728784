// The straight line from one of a room's corners to another, by their numbers.

pub data Segment { from: Int, to: Int }

pub inline fn Segment.backward(self) -> Segment { Segment { from: @to, to: @from } }
