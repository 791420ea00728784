import random

// The lamps are on a small grid, so that many are equally near.
test "a cluster finds the lamp that trying them all does" (seed: Int) {
  var rng = random.new(seed)
  spacing = [1, 3, Int.max_value() / 4][rng.below(3)]
  var corners =
    List.filled_by(81, i => Point { x: (i / 9 - 4) * spacing, y: (i % 9 - 4) * spacing })
  rng.shuffle(edit corners)
  lamps = List.filled_by(1 + rng.below(78), lamp => lamp)
  cluster = Cluster(corners, lamps)
  for _ in 0..20 {
    [a, b, c, holder] = List.filled_by(4, _ => corners[rng.below(81)]) else panic("there are four")
    triangle = Triangle { a, b, c }
    share = rng.float()
    sees = lamps.map(_ => rng.chance(share))
    var best = Bid(holder, triangle), expected: Int? = none
    for lamp in lamps {
      bid = Bid(corners[lamp], triangle)
      if sees[lamp] and bid.beats(best) {
        best = bid
        expected = lamp
      }
    }

    expect cluster.outbid(Bid(holder, triangle), triangle, lamp => sees[lamp]) == expected
  }
}
