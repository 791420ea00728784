# Reviews

## 2027-01-09, at 725bcb3
One bug was found, and it's about time. No answer was wrong, and nothing panicked.

### Bug: a room within the limits takes over 20 seconds
The room is a hall with 1,300 narrow bays along one side, a slightly rough wall along the other, and
a long partition between them that has a corner every 2,998 units. That's 9,905 corners and one
pillar. Save this as tmp/room.py:

```python
W = 3_000_000
o = [(0, 0)]
for i in range(1300):
    y = 150_000 + 2_000 * i
    o += [(0, y), (-300_000, y + 500), (0, y + 1_000)]
o += [(0, W)]
for i in range(2500):
    y = W - 1_200 * i
    o += [(600_000, y), (600_001 + 7 * i % 23, y - 600)]
o += [(600_000, 0)]
p = [(120_000, 1_000 + 2_998 * i) for i in range(1001)] + [(119_900, W // 2)]
print(*(f"{x},{y}" for x, y in o), "pillar", *(f"{x},{y}" for x, y in p))
```
```sh
stet build demo/main.stet -o tmp/demo
time tmp/demo $(python3 tmp/room.py) > tmp/lamps.txt
```

- **The right answer** comes within 10 seconds. NOTES.md promises that for up to 10,000 corners and
  500 pillars, and the ticket says that the limits on time stay.
- **The program** took 22 to 23 s in three runs on an idle machine, and a release build took 31 s in
  one. Its 1,302 lamps and their triangles are right.
- With x and y swapped it takes 14 s. With the same partition drawn by just its three corners, it
  takes 0.6 s. Many rooms of this kind, in other proportions, took 10 to 30 s with four running at
  once.
- It's older than the rule of the nearest lamp: 78dba14 takes 27 s.

### For the owner to decide
README.md names both of these gaps. Each gives a user many needless lamps, with no sign of it.
- **Many plain pillars, and finely drawn walls.** An hourglass with a row of 500 square pillars across
  its waist gets 8 to 12 lamps when its outline has 200 corners. With 7,900 it gets 12 to 233, by
  facing, in about a second of the ten allowed. With 100 pillars, it's 7 to 8 lamps with 200 corners
  and 12 to 24 with 9,500. The ticket and NOTES.md excuse "many finely drawn pillars", but these have
  four corners each. Is this meant to be excused too?
- **Above 10,000 corners, without pillars.** A wavy corridor with 600 bends gets 600 lamps in every
  facing at 9,602 corners. At 96,002 it gets about 600 lying down and over 11,600 upright, in half a
  second.

### What was tried
- 8,000 random rooms, with and without pillars: tangled ones, mazes and car parks on small grids,
  with many ties and corners in line. About a third spanned the range of Int. A separate exact
  program checked the refusals, and where there were several lamps, the cover, the lines of sight,
  the ceiling, that each triangle has its nearest lamp, and that no lamp is needless.
- 12,000 small rooms, nearly all for one lamp. Their regions, some just a segment or a point, and
  the lamp's position were checked with exact fractions.
- About 1,100 runs on curved, jagged, spiky and screened rooms, most of them near 10,000 corners, in
  several facings, for counts and times. About 200 of them got the exact check too.
- The demo, with missing, malformed and extreme corners.

## 2027-01-09, a second review, at 940f5e4
One more bug was found, and it's about time too. No answer was wrong, and nothing panicked. The bug
above still stands, and took 18 s on this review's machine.

### Bug: since the rule of the nearest lamp, a room that took a second takes 11 to 39
The room is a hall with 1,000 narrow bays near one end. A finely drawn partition runs along its
other side, and leaves a narrow passage with a slightly rough wall. That's 9,995 corners and one
pillar. Save this as tmp/room.py:

```python
import sys
fine, scale = int(sys.argv[1]), int(sys.argv[2])
W = 300_000_000
o = [(0, 0)]
for i in range(1000 * fine):
    y = 270_000_000 + 24_000 // fine * i
    o += [(0, y), (-200_000_000, y + 6_000 // fine), (0, y + 12_000 // fine)]
o += [(0, W)]
for i in range(1500 * fine):
    y = W - 200_000 // fine * i
    o += [(20_100_000, y), (20_100_001, y - 100_000 // fine)]
o += [(20_100_000, 0)]
p = [(20_000_000, 1_000 + 75_187 // fine * i) for i in range(3990 * fine + 1)]
p += [(19_999_900, W // 2)]
show = lambda ring: [f"{(-x - 80_000_000) * scale},{(W // 2 - y) * scale}" for x, y in ring]
print(*show(o), "pillar", *show(p))
```
```sh
stet build demo/main.stet -o tmp/demo
time tmp/demo $(python3 tmp/room.py 1 1) > tmp/lamps.txt
```

| Arguments | Room | Now | Before the ticket, at 78dba14 |
|-|-|-:|-:|
| `1 1` | 9,995 corners | 11 s | 0.7 s |
| `1 60000000000` | The same, stretched over most of Int's range | 39 s | 1.0 s |
| `2 1` | 19,985 corners | 119 s | 1.2 s |

- **The right answer** to the first two comes within 10 seconds. NOTES.md promises that for up to
  10,000 corners and 500 pillars, and the ticket says that the limits on time stay. Larger rooms
  "may take quadratic time", but here twice the corners take ten times as long.
- **The program** took the times above on an idle machine, and a release build took the same for the
  first two. Their 1,002 lamps and their triangles are right.
- The first room takes from 0.5 to 11 s, by facing.
- Unlike the bug above, this one came with the ticket. So time both rooms after mending either.

### What was tried
- 1.7 million random rooms on grids of up to about 70 by 70, crowded with ties and corners in line,
  with and without pillars. They went through a program that got the package by `stet add`. A
  separate exact program checked the cover and the ceiling, and for the 820,000 with several lamps,
  the lines of sight, that each triangle has its nearest lamp, and that no lamp is needless.
- 199,000 of those against 78dba14, for the ticket's "no lamp is moved, added or lost, and no
  triangle is recut". All had the same lamps in the same order, and the same triangles.
- About 80 shapes, nearly all with no pillar or just a few, drawn coarsely and with nearly 10,000
  corners, in several facings: spirals, scalloped halls, curved halls with side rooms, and straight
  walls with many corners. The counts stayed close. The widest gaps were 8 to 18 lamps with 30
  square pillars, and 9 to 17 with 48, which belong to the first question for the owner above.
- Halls of leaning spikes that span Int's range, with a pillar and without, which took up to 3 s.
- Many hundreds of partitioned halls, for their times before and after the ticket.
