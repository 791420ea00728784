# Notes

## Open questions about the spec
None.

## Rules that must always hold
1. No part of a triangle is hidden from the lamp that it's assigned to. One lamp has to see all
   of it, and lamps don't share one.
2. The triangles cover the room exactly: no gap, no overlap, and nothing outside the walls.
3. I never get more lamps than the method in SPEC.md takes on the sweep's triangles, and so never
   more than a third of the corners.
4. If one position can light everything, I get exactly one lamp.
5. The region for a single lamp has every position that lights the whole room, and no other.
6. No lamp is left whose triangles the others could cover.
7. Every simple polygon gets an answer, and an outline that touches or crosses itself is refused.

## Other rules
- A third of the corners is only a ceiling. A curved room gets a few lamps: the count follows its
  shape, and not how finely it's drawn or which way it faces.
- A room of up to 10,000 corners is answered within 10 seconds. Larger ones may take quadratic time,
  but those in README.md's table take at most about twice as long as SPEC.md's method alone.
- The single lamp goes to the first of `room.corners` that will do. If none will, it goes to the
  middle of the region: halfway from left to right, and there halfway up. That's rounded to whole
  coordinates, with ties to even, when the rounded point is in the region too.
- A lamp keeps the triangles at its own corner. Where several lamps stand at corners of one
  triangle, any one of those may have it. Any other triangle goes to some lamp that sees all of it,
  which needn't be the nearest.
- If an outline meets itself in several places, the refusal names just one pair of walls.
