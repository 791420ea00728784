# Notes

## Open question
- **How much drift is too much?** With rows of plain pillars along a wall that bulges inward, a fine
  outline can get two to four times the lamps of a coarse one, as README.md's worst rooms show. A
  much longer search narrows that, but doesn't fit in 10 seconds. For now it counts as drift.

## Rules that must always hold
1. No part of a triangle is hidden from the lamp that it's assigned to, by a wall or by a pillar.
   One lamp has to see all of it, and lamps don't share one.
2. The triangles cover the floor exactly: no gap, no overlap, and nothing outside the outline or
   inside a pillar.
3. Without pillars, I never get more lamps than the method in SPEC.md takes on the sweep's
   triangles, and so never more than a third of the corners. With n corners in all and h pillars, I
   never get more than (n + 2h) / 3, rounded down.
4. If one position can light everything, I get exactly one lamp. With a pillar, none can.
5. The region for a single lamp has every position that lights the whole room, and no other.
6. No lamp is left whose triangles the others could cover.
7. Every simple polygon gets an answer, with any pillars that stand apart on its floor. Walls that
   touch or cross are refused, whoever's they are, and so is a pillar that's outside the outline or
   inside another pillar.
8. Of the lamps that see all of a triangle, the nearest gets it, by exact distances, however large
   the coordinates are. No lamp is moved, added or lost for that, and no triangle is recut.

## Other rules
- Rule 3 is only a ceiling. Up to 10,000 corners in all, a room with curved walls or round pillars
  gets a few lamps: the count follows its shape, and may drift with how finely it's drawn or which
  way it faces, but doesn't leap. That goes for up to 500 plain pillars too, however finely the
  outline is drawn. But with many finely drawn pillars, the margin on time comes first, so there the
  count may rise with fineness, or differ by facing, as README.md says. Above 10,000 corners, the
  search may give up.
- A room of up to 10,000 corners in all, with up to 500 pillars, is answered within 10 seconds.
  Larger ones may take quadratic time, but those without pillars in README.md's table take at most
  about twice as long as SPEC.md's method alone.
- The single lamp goes to the first of `room.corners` that will do. If none will, it goes to the
  middle of the region: halfway from left to right, and there halfway up. That's rounded to whole
  coordinates, with ties to even, when the rounded point is in the region too.
- A lamp's distance from a triangle is the straight distance to the triangle's farthest corner. Of
  lamps that are equally near, the one with the smaller x gets it, and then the one with the smaller
  y. Standing at one of the triangle's corners counts for nothing more.
- If walls meet in several places, the refusal names just one pair of them.
- A pillar that's inside another is out of place even if that other one surrounds the whole outline.
