# Reviews

## 2027-01-09, at 725bcb3
One bug was found, and it's about time. No answer was wrong, and nothing panicked.

### Bug: a room within the limits takes over 20 seconds
The room is a hall with 1,300 narrow bays along one side, a slightly rough wall along the other, and
a long partition between them that has a corner every 2,998 units. That's 9,905 corners and one
pillar. Save this as tmp/room.py:

```python
W = 3_000_000
o = [(0, 0)]
for i in range(1300):
    y = 150_000 + 2_000 * i
    o += [(0, y), (-300_000, y + 500), (0, y + 1_000)]
o += [(0, W)]
for i in range(2500):
    y = W - 1_200 * i
    o += [(600_000, y), (600_001 + 7 * i % 23, y - 600)]
o += [(600_000, 0)]
p = [(120_000, 1_000 + 2_998 * i) for i in range(1001)] + [(119_900, W // 2)]
print(*(f"{x},{y}" for x, y in o), "pillar", *(f"{x},{y}" for x, y in p))
```
```sh
stet build demo/main.stet -o tmp/demo
time tmp/demo $(python3 tmp/room.py) > tmp/lamps.txt
```

- **The right answer** comes within 10 seconds. NOTES.md promises that for up to 10,000 corners and
  500 pillars, and the ticket says that the limits on time stay.
- **The program** took 22 to 23 s in three runs on an idle machine, and a release build took 31 s in
  one. Its 1,302 lamps and their triangles are right.
- With x and y swapped it takes 14 s. With the same partition drawn by just its three corners, it
  takes 0.6 s. Many rooms of this kind, in other proportions, took 10 to 30 s with four running at
  once.
- It's older than the rule of the nearest lamp: 78dba14 takes 27 s.

### For the owner to decide
README.md names both of these gaps. Each gives a user many needless lamps, with no sign of it.
- **Many plain pillars, and finely drawn walls.** An hourglass with a row of 500 square pillars across
  its waist gets 8 to 12 lamps when its outline has 200 corners. With 7,900 it gets 12 to 233, by
  facing, in about a second of the ten allowed. With 100 pillars, it's 7 to 8 lamps with 200 corners
  and 12 to 24 with 9,500. The ticket and NOTES.md excuse "many finely drawn pillars", but these have
  four corners each. Is this meant to be excused too?
- **Above 10,000 corners, without pillars.** A wavy corridor with 600 bends gets 600 lamps in every
  facing at 9,602 corners. At 96,002 it gets about 600 lying down and over 11,600 upright, in half a
  second.

### What was tried
- 8,000 random rooms, with and without pillars: tangled ones, mazes and car parks on small grids,
  with many ties and corners in line. About a third spanned the range of Int. A separate exact
  program checked the refusals, and where there were several lamps, the cover, the lines of sight,
  the ceiling, that each triangle has its nearest lamp, and that no lamp is needless.
- 12,000 small rooms, nearly all for one lamp. Their regions, some just a segment or a point, and
  the lamp's position were checked with exact fractions.
- About 1,100 runs on curved, jagged, spiky and screened rooms, most of them near 10,000 corners, in
  several facings, for counts and times. About 200 of them got the exact check too.
- The demo, with missing, malformed and extreme corners.
