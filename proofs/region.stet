// Why a region is never empty, and why its corners outline it.

part of region

// The place is left of where one of these two lines takes over.
spec fn is_passed(bottom: Envelope, top: Envelope, lower: Int, upper: Int, place: Place) -> Bool {
  (0 < lower <= bottom.joints.size and gap(bottom.joints[lower - 1].place(), place) < 0)
    or (0 <= upper < top.joints.size and gap(top.joints[upper].place(), place) < 0)
}

// Where two lines form the bottom and the top, it's enough to compare those.
proof fn comparing_a_pair(bottom: Envelope, top: Envelope, lower: Int, upper: Int, place: Place) {
  require bottom.is_convex(:rightward), top.is_convex(:leftward), place.scale > 0
  require bottom.spans(:rightward, lower, place), top.spans(:leftward, upper, place)
  require bottom.lines[lower].leaves_room_with(top.lines[upper], place)
  claim has_headroom(bottom, top, place)

  bottom.taking_over(:rightward, lower, place)
  top.taking_over(:leftward, upper, place)
}

// Moving on past the nearer joint skips only places that the current pair of lines spans.
proof fn moving_past(bottom: Envelope, top: Envelope, lower: Int, upper: Int, place: Place) {
  require 0 <= lower < bottom.joints.size, 0 < upper <= top.joints.size, place.scale > 0

  spec below = bottom.joints[lower].place()
  spec above = top.joints[upper - 1].place()
  claim if gap(below, above) > 0 and gap(below, place) < 0 { gap(above, place) < 0 }
  claim if gap(below, above) <= 0 and gap(above, place) < 0 { gap(below, place) < 0 }

  ordering_places(above, below, place)
}

// The left end of the bottom is in the region.
proof fn Region.having_a_place(self) {
  claim any place: Place { @contains(place) }

  @bottom.starting_at(:rightward, @left)

  // This names the place that the claim says exists.
  prove @contains(@bottom.place_at(@left))
}

proof fn Region.outlining(self, below: [Spot], above: [Spot], corners: [Position]) {
  require @bottom.is_traced_by(:rightward, @left, @right, below)
  require @top.is_traced_by(:leftward, @right, @left, above)
  require stand_at(corners, below + above)
  claim @is_hull_of(corners)

  spots = below + above
  prove every spot in spots { @contains(spot.place()) }
  prove every corner in corners { @contains(corner.place()) } by {
    prove every spot in spots {
      if corner.place().is_same_as(spot.place()) { @contains(corner.place()) }
    } by {
      rescaling(corner.place(), spot.place())
    }
  }

  prove every fence: Line {
    if every corner in corners { fence.at(corner.place()) >= 0 } {
      every place: Place {
        if @contains(place) { fence.at(place) >= 0 }
      }
    }
  } by {
    prove every spot in spots { fence.at(spot.place()) >= 0 } by {
      prove every corner in corners {
        if corner.place().is_same_as(spot.place()) { fence.at(spot.place()) >= 0 }
      } by {
        rescaling(corner.place(), spot.place())
      }
    }

    prove every place: Place {
      if @contains(place) { fence.at(place) >= 0 }
    } by {
      if fence.b.value() >= 0 {
        @bottom.fencing(:rightward, @left, @right, below, fence, place)
      } else {
        @top.fencing(:leftward, @right, @left, above, fence, place)
      }
    }
  }
}

// They're the same places, apart from order and repeats.
spec fn stand_at(corners: [Position], spots: [Spot]) -> Bool {
  (every corner in corners {
    any spot in spots { corner.place().is_same_as(spot.place()) }
  })
    and every spot in spots {
      any corner in corners { corner.place().is_same_as(spot.place()) }
    }
}
