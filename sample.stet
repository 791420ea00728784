// Finds a good candidate for a lamp without trying them all. Along a curve, neighboring corners see
// nearly the same, so it tries a few that are evenly spaced, and then closes in on the best.

import random

// Places in a list of `count` candidates: `first`, and then one at every stride.
pub type Sample { count: Size, pub readonly first: Int, stride: Int }

// It has at most `size` places, and starts at random. There has to be a candidate.
pub fn Sample.new(count: Size, size: Size, edit rng: random.Rng) -> Sample {
  stride = count.ceil_div(size)
  Sample { count, first: rng.below(stride), stride }
}

// Tries the sample, and then ever nearer on both sides of the best place so far, which to begin
// with is `start`. `try_place` has to return whether a place is the new best. Returns the best.
pub fn Sample.close_in(self, start: Int, try_place: fn(Int) -> Bool) -> Int {
  var best = start, stride = @stride
  for place in @first..@count by stride {
    if try_place(place) { best = place }
  }

  while stride > 1 {
    stride = stride.ceil_div(2)
    for place in [best - stride, best + stride] {
      if 0 <= place < @count and try_place(place) { best = place }
    }
  }

  best
}
