// Why a region is never empty.

part of region

// The place is left of where one of these two lines takes over.
spec fn is_passed(
  floor: Envelope,
  ceiling: Envelope,
  lower: Int,
  upper: Int,
  place: Place,
) -> Bool {
  (0 < lower <= floor.joints.size and gap(floor.joints[lower - 1].place(), place) < 0)
    or (0 <= upper < ceiling.joints.size and gap(ceiling.joints[upper].place(), place) < 0)
}

// Where two lines form the floor and the ceiling, it's enough to compare those.
proof fn comparing_a_pair(
  floor: Envelope,
  ceiling: Envelope,
  lower: Int,
  upper: Int,
  place: Place,
) {
  require floor.is_convex(:rightward), ceiling.is_convex(:leftward), place.scale > 0
  require floor.spans(:rightward, lower, place), ceiling.spans(:leftward, upper, place)
  require floor.lines[lower].leaves_room_with(ceiling.lines[upper], place)
  claim has_headroom(floor, ceiling, place)

  floor.taking_over(:rightward, lower, place)
  ceiling.taking_over(:leftward, upper, place)
}

// Moving on past the nearer joint skips only places that the current pair of lines spans.
proof fn moving_past(floor: Envelope, ceiling: Envelope, lower: Int, upper: Int, place: Place) {
  require 0 <= lower < floor.joints.size, 0 < upper <= ceiling.joints.size, place.scale > 0

  spec below = floor.joints[lower].place()
  spec above = ceiling.joints[upper - 1].place()
  claim if gap(below, above) > 0 and gap(below, place) < 0 { gap(above, place) < 0 }
  claim if gap(below, above) <= 0 and gap(above, place) < 0 { gap(below, place) < 0 }

  ordering_places(above, below, place)
  ordering_places(below, above, place)
}

// The left end of the floor is in the region.
proof fn Region.having_a_place(self) {
  claim any place: Place { @contains(place) }

  foot = @floor.place_at(@left)
  @floor.starting_at(:rightward, @left)
  prove @right.at(foot) >= 0
  prove has_headroom(@floor, @ceiling, foot)
  prove @contains(foot)
}
