// Lamps grouped by where they stand, so that the nearest can be found without trying them all.

import ./geometry { Point, Triangle }
import ./nearness { Bid }

// `low` and `high` are opposite corners of the smallest box round the lamps.
pub type Cluster { low: Point, high: Point, members: Members }

type Members = one(Int) | halves(List<Cluster>)

// Each lamp is the number of one of these corners.
// allow(may-not-terminate): each call gets half of the lamps.
pub fn Cluster.new(corners: [Point], lamps: [Int]) -> Cluster {
  require not lamps.is_empty()

  var low = corners[lamps[0]], high = corners[lamps[0]]
  for lamp in lamps {
    low = Point { x: min(low.x, corners[lamp].x), y: min(low.y, corners[lamp].y) }
    high = Point { x: max(high.x, corners[lamp].x), y: max(high.y, corners[lamp].y) }
  }

  if lamps is [lamp] { return Cluster { low, high, members: :one(lamp) } }
  is_wide = i128(high.x) - low.x > i128(high.y) - low.y
  sorted = lamps.sorted_by(lamp => if is_wide { corners[lamp].x } else { corners[lamp].y })
  middle = sorted.size / 2
  members = Members.halves([Cluster(corners, sorted[..middle]), Cluster(corners, sorted[middle..])])
  Cluster { low, high, members }
}

// The nearest lamp that beats this bid and sees the triangle, if there is one. It tries the nearer
// lamps first, roughly, so that it asks about few that do see it.
pub fn Cluster.outbid(self, held: Bid, triangle: Triangle, sees: fn(Int) -> Bool) -> Int? {
  var leader = Leader { bid: held, lamp: none }
  @challenge(@best_bid(triangle), triangle, edit leader, sees)
  leader.lamp
}

data Leader { bid: Bid, lamp: Int? }

// `best` is this cluster's best bid, which for a single lamp is its own.
fn Cluster.challenge(
  self,
  best: Bid,
  triangle: Triangle,
  edit leader: Leader,
  sees: fn(Int) -> Bool,
) {
  if not best.beats(leader.bid) { return }
  match @members {
    :one(lamp) => if sees(lamp) { leader = Leader { bid: best, lamp } }
    :halves(halves) => {
      bids = [halves[0].best_bid(triangle), halves[1].best_bid(triangle)]
      first = if bids[0].beats(bids[1]) { 0 } else { 1 }
      for half in [first, 1 - first] {
        halves[half].challenge(bids[half], triangle, edit leader, sees)
      }
    }
  }
}

fn Cluster.best_bid(self, triangle: Triangle) -> Bid { Bid.best_within(@low, @high, triangle) }
