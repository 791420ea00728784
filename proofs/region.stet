// Why a region is never empty, and why its corners outline it.

part of region

// The place is left of where one of these two lines takes over.
spec fn is_passed(
  floor: Envelope,
  ceiling: Envelope,
  lower: Int,
  upper: Int,
  place: Place,
) -> Bool {
  (0 < lower <= floor.joints.size and gap(floor.joints[lower - 1].place(), place) < 0)
    or (0 <= upper < ceiling.joints.size and gap(ceiling.joints[upper].place(), place) < 0)
}

// Where two lines form the floor and the ceiling, it's enough to compare those.
proof fn comparing_a_pair(
  floor: Envelope,
  ceiling: Envelope,
  lower: Int,
  upper: Int,
  place: Place,
) {
  require floor.is_convex(:rightward), ceiling.is_convex(:leftward), place.scale > 0
  require floor.spans(:rightward, lower, place), ceiling.spans(:leftward, upper, place)
  require floor.lines[lower].leaves_room_with(ceiling.lines[upper], place)
  claim has_headroom(floor, ceiling, place)

  floor.taking_over(:rightward, lower, place)
  ceiling.taking_over(:leftward, upper, place)
}

// Moving on past the nearer joint skips only places that the current pair of lines spans.
proof fn moving_past(floor: Envelope, ceiling: Envelope, lower: Int, upper: Int, place: Place) {
  require 0 <= lower < floor.joints.size, 0 < upper <= ceiling.joints.size, place.scale > 0

  spec below = floor.joints[lower].place()
  spec above = ceiling.joints[upper - 1].place()
  claim if gap(below, above) > 0 and gap(below, place) < 0 { gap(above, place) < 0 }
  claim if gap(below, above) <= 0 and gap(above, place) < 0 { gap(below, place) < 0 }

  ordering_places(above, below, place)
}

// The left end of the floor is in the region.
proof fn Region.having_a_place(self) {
  claim any place: Place { @contains(place) }

  @floor.starting_at(:rightward, @left)

  // This names the place that the claim says exists.
  prove @contains(@floor.place_at(@left))
}

proof fn Region.outlining(self, below: [Spot], above: [Spot], corners: [Position]) {
  require @floor.is_traced_by(:rightward, @left, @right, below)
  require @ceiling.is_traced_by(:leftward, @right, @left, above)
  require stand_at(corners, below + above)
  claim @is_hull_of(corners)

  spots = below + above
  prove every spot in spots { @contains(spot.place()) }
  prove every corner in corners { @contains(corner.place()) } by {
    prove every spot in spots {
      if corner.place().is_same_as(spot.place()) { @contains(corner.place()) }
    } by {
      rescaling(corner.place(), spot.place())
    }
  }

  prove every fence: Line {
    if every corner in corners { fence.at(corner.place()) >= 0 } {
      every place: Place {
        if @contains(place) { fence.at(place) >= 0 }
      }
    }
  } by {
    prove every spot in spots { fence.at(spot.place()) >= 0 } by {
      prove every corner in corners {
        if corner.place().is_same_as(spot.place()) { fence.at(spot.place()) >= 0 }
      } by {
        rescaling(corner.place(), spot.place())
      }
    }

    prove every place: Place {
      if @contains(place) { fence.at(place) >= 0 }
    } by {
      if fence.b.value() >= 0 {
        @floor.fencing(:rightward, @left, @right, below, fence, place)
      } else {
        @ceiling.fencing(:leftward, @right, @left, above, fence, place)
      }
    }
  }
}

// They're the same places, apart from order and repeats.
spec fn stand_at(corners: [Position], spots: [Spot]) -> Bool {
  (every corner in corners {
    any spot in spots { corner.place().is_same_as(spot.place()) }
  })
    and every spot in spots {
      any corner in corners { corner.place().is_same_as(spot.place()) }
    }
}
