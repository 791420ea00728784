# Notes

## Rules that must always hold
1. Each triangle goes to just one lamp, and no wall or pillar hides any part of it from that lamp.
   Of the lamps that see all of it, the nearest gets it, by exact distances, however large the
   coordinates are.
2. The triangles cover the floor exactly: no gap, no overlap, and nothing outside the outline or
   inside a pillar.
3. With n corners in all and h pillars, there are never more lamps than (n + 2h) / 3, rounded down.
   Without pillars, there are also never more than the method in SPEC.md takes on the sweep's
   triangles.
4. The region for a single lamp has every position that lights the whole room, and no other. If
   there's such a position, the room gets exactly one lamp. With a pillar, there's none.
5. No lamp is left whose triangles the others could cover.
6. Every simple polygon gets an answer, with any pillars that stand apart on its floor. Walls that
   touch or cross are refused, whoever's they are. So is a pillar that's outside the outline or
   inside another pillar, even if that other one surrounds the whole outline.

## Other rules
- Up to 10,000 corners in all, the count of lamps follows a room's shape. It may drift with how
  finely the room is drawn or which way it faces, as far as README.md's worst rooms do, but it
  doesn't leap. That goes for curved walls, for round pillars, and for up to 500 plain pillars. With
  many finely drawn pillars, the margin on time comes first, so there the count may rise further.
- These large rooms from test/large.stet take at most about twice as long as SPEC.md's method alone:
  the bowl, the star and the cave at 1,000,000 corners, and the comb and the hall at up to 100,000.
- The single lamp goes to the first of `room.corners` that will do. If none will, it goes to the
  middle of the region: halfway from left to right, and there halfway up. That's rounded to whole
  coordinates, with ties to even, when the rounded point is in the region too.
- If walls meet in several places, the refusal names just one pair of them.
