// How a room's corners relate to the outline that the caller gave. Only claims and proofs use this.

import ./cover { crossing, crossings, winding }
import ./geometry { Place, Point, leftness }

// A corner that's given twice in a row, or again at the end, counts once.
pub spec fn without_repeats(outline: [Point]) -> [Point] {
  once = outline.deduped()
  if once.size > 1 and once[0] == once[once.size - 1] { once[..once.size - 1] } else { once }
}

// They go round the same places, though perhaps in opposite directions.
pub spec fn enclose_the_same(corners: [Point], outline: [Point]) -> Bool {
  every place: Place {
    winding(corners, place).abs() == winding(outline, place).abs()
  }
}

// The corners are those that were given, without repeats, and in that order or its reverse.
pub spec fn is_tidied(corners: [Point], given: [Point]) -> Bool {
  (corners == without_repeats(given) or corners == without_repeats(given).reversed())
    and enclose_the_same(corners, given)
}

pub proof fn tidying_keeps_the_shape(outline: [Point]) {
  claim enclose_the_same(without_repeats(outline), outline)
  claim enclose_the_same(without_repeats(outline).reversed(), outline)

  prove every place: Place {
    winding(without_repeats(outline), place) == winding(outline, place)
  } by {
    dropping_repeats(outline, place)
  }

  prove every place: Place {
    winding(without_repeats(outline).reversed(), place) == -winding(without_repeats(outline), place)
  } by {
    going_round_backward(without_repeats(outline), place)
  }
}

proof fn dropping_repeats(outline: [Point], place: Place) {
  claim winding(without_repeats(outline), place) == winding(outline, place)

  if outline.size > 0 { skipping_repeats(outline, outline[0], place) }
}

proof fn skipping_repeats(path: [Point], end: Point, place: Place) {
  decreases path.size
  claim crossings(path.deduped(), end, place) == crossings(path, end, place)
  claim path.deduped().first() == path.first()

  if path.last() is some(last) { skipping_repeats(path[..path.size - 1], last, place) }
}

proof fn going_round_backward(corners: [Point], place: Place) {
  claim winding(corners.reversed(), place) == -winding(corners, place)

  if corners.last() is some(last) {
    walking_backward(corners[..corners.size - 1], last, last, place)
    crossing_backward(last, corners[0], place)
  }
}

// Walked backward and continued to `end`, a path crosses the ray the opposite way at each step.
proof fn walking_backward(path: [Point], last: Point, end: Point, place: Place) {
  decreases path.size
  claim crossings((path + [last]).reversed(), end, place)
    == crossing((path + [last])[0], end, place) - crossings(path, last, place)

  if path.last() is some(before) {
    walking_backward(path[..path.size - 1], before, end, place)
    starting_earlier(last, path.reversed(), end, place)
    crossing_backward(before, last, place)
  }
}

proof fn starting_earlier(start: Point, path: [Point], end: Point, place: Place) {
  decreases path.size
  claim crossings([start] + path, end, place)
    == crossing(start, (path + [end])[0], place) + crossings(path, end, place)

  if path.last() is some(last) { starting_earlier(start, path[..path.size - 1], last, place) }
}

pub proof fn crossing_backward(from: Point, to: Point, place: Place) {
  claim crossing(to, from, place) == -crossing(from, to, place)
}
