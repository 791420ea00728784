// Closed rings of walls, whose corners are numbered straight through from one ring to the next.

import ./geometry { Point, Wall }

// Wall number i leads from corner number i to the next of its ring, and has the floor on its left.
pub type Boundary {
  pub readonly corners: List<Point> = [],
  links: List<Link> = [],  // One for each corner.
  firsts: List<Int> = [],  // Each ring's first corner.
}

data Link { previous: Int, next: Int }

pub fn Boundary.new() -> Boundary { Boundary {} }

pub fn Boundary.add_ring(edit self, ring: [Point]) {
  first = @corners.size
  last = first + ring.size - 1
  @corners.extend(ring)
  @links.append(List.filled_by(ring.size, i => Link {
    previous: first + i - 1,
    next: first + i + 1,
  }))

  @links[first].previous = last
  @links[last].next = first
  @firsts.push(first)
}

// The number of the ring that has this corner or wall.
pub fn Boundary.ring_of(self, number: Int) -> Int {
  @firsts.partition_point(first => first <= number) - 1
}

pub fn Boundary.previous(self, corner: Int) -> Int { @links[corner].previous }

pub fn Boundary.next(self, corner: Int) -> Int { @links[corner].next }

pub fn Boundary.wall(self, number: Int) -> Wall {
  Wall { from: @corners[number], to: @corners[@next(number)] }
}

pub fn Boundary.has_floor_above(self, number: Int) -> Bool {
  found = @wall(number)
  found.from < found.to
}
