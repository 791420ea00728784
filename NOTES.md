# Notes

## Open questions about the spec
- **Must the single lamp be at a corner?** The spec chooses corners, but also wants exactly one lamp
  whenever one *position* lights everything, and in some rooms that's no corner. We take the second to
  win: the single lamp may stand anywhere, even between whole coordinates.
- **May several lamps share the job of covering one triangle?** We say no, since every triangle has
  to be wholly visible from its one assigned lamp. A lamp is removed only if each of its triangles
  is wholly visible from some other lamp.
- **Is a third of the corners "a few" when walls are curved?** We follow the spec's method, and remove
  only a lamp whose triangles others see whole. Curves make thin triangles that few corners see
  whole, so the count can be far from the least: a wavy corridor of 10,000 corners gets 6 lamps, or
  1,180 with x and y swapped, and an hourglass keeps all 3,333. The alternative is to cut the
  triangles to suit the lamps, or to try several triangulations and keep the best.
- **How large a room has to be quick?** The spec gives no size. We let `place` be quadratic, which is
  about a second at 10,000 corners and up to a minute at 100,000. Trying the lamps in a shuffled
  order would cure some rooms that keep few lamps, but it changes which lamps rooms get, sometimes
  for the worse. Rooms that keep very many would need a faster way to find what a lamp sees.

## Rules that must always hold
1. No part of a triangle is hidden from the lamp that it's assigned to.
2. The triangles cover the room exactly: no gap, no overlap, and nothing outside the walls.
3. I never get more lamps than a third of the corners.
4. If one position can light everything, I get exactly one lamp.
5. The region for a single lamp has every position that lights the whole room, and no other.
6. No lamp is left whose triangles the others could cover.
7. Every simple polygon gets an answer, and an outline that touches or crosses itself is refused.

## Other rules
- The single lamp goes to the first of `room.corners` that will do. If none will, it goes to the
  middle of the region: halfway from left to right, and there halfway up. That's rounded to whole
  coordinates, with ties to even, when the rounded point is in the region too.
- A lamp that stays keeps the triangles at its own corner. Any other triangle goes to some lamp that
  sees all of it, which needn't be the nearest.
- If an outline meets itself in several places, the refusal names just one pair of walls.
