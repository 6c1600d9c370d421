# Reviews

## 2027-01-09, of commit 11167f5

### What I tried
- About 11,600 clouds through a caller, against a separate checker: spheres, rings, boxes, tubes, thin
  plates, voxels and scan lines, with noise, dust, gaps, tilts, far origins and scales from 2^-200 to
  2^250. It checked the empty ball, the edges, the borders and the dropped pieces, that no faces cross
  in exact arithmetic, and that no hole of up to 12 points stays if it has a filling. Nothing failed,
  apart from seven holes that stay by the rule for faces that only miss by rounding.
- Dropping specks against deleting their points by hand, and the same points in other orders.
- The time for a noisy million points with 10,000 specks, a million repeats, a million points in a line,
  tied grids and rings, and holes with islands of many sizes. Also no points, and the extreme
  coordinates and radii.

### Bugs
Every point below faces (0, 0, 1), and points are numbered from 0.

**1. A speck that's dropped can still keep a hole from being filled.** Roll radii 0.7 and 1 over these
points, and close with limit 20 and fewest 4:

    (2.53, 1.65, -0.1)   (2.17, 2.19, 0.02)  (1.25, 1.14, -0.27)  (2.45, 0.01, 0.11)
    (3.03, 3.31, -0.45)  (2.58, 1.59, 0.68)  (2.11, 0.39, -0.4)   (0.22, 2.29, 0.06)
    (2.98, 2.97, -0.71)  (0.8, 0.25, 1.03)   (2.75, 3.21, 0.34)   (1.48, 1.88, -0.34)

- Right answer: the speck's two faces go, with points 4 and 8, and the gap 0 2 5 is filled. That makes 10
  faces, and one hole of 8 points. The ticket says that specks' "faces and their rims go, and they block
  no filling", and README.md says so too. With points 4 and 8 deleted by hand, the package rolls the very
  same nine faces and gives that answer, in each of the 200 orders that I tried.
- What it did: 9 faces, none added, and the holes 5 3 9 2 and 2 7 11 1 10 5 0. The gap's three edges are
  split between those two, so it's never tried. Allowing widening changes nothing.
- The holes that it gave do follow NOTES.md's line that borders which run along no speck stay as they
  are, so that line and the ticket disagree here.
- It takes a rough surface. Of 1,000 sheets of 3,000 scattered points, with noise of 0.4 in height at one
  point per unit of area, 53 got fewer faces than with their borders traced afresh after dropping.

**2. With no speck, the order of the points can decide whether a gap is listed and filled.** Roll radii
0.7 and 1 over these points, and close with limit 20. Then do the same with the list reversed.

    (1.8, 1.48, 0.44)    (0.67, 0.74, -0.23)  (3.06, 2.24, -0.08)  (2.37, 1.25, 0.61)  (2.35, 1.29, 0.22)
    (1.23, 2.32, -0.02)  (1.75, 1.82, 0.53)   (2.89, 0.46, -0.1)   (3.06, 1.28, 0.21)  (1.27, 2.69, -0.02)

- Right answer: both orders roll the same ten faces, so both should have the same holes. As listed, those
  are the gap 4 2 6, which is then filled, and a rim of 9 points. NOTES.md says that holes which touch
  each get a border of their own.
- What it did: reversed, the gap is 5 7 3, and isn't listed. Its edges are split between the holes
  7 1 2 6 9 5 and 4 0 7 3 5 8, and no face is added. That happened in 80 of 200 orders.

**3. One hole with a finely scanned island in it takes minutes, if holes may be widened.** Take the 324
points (x, y, 0) for whole x and y from 0 to 29 that aren't both from 3 to 26. Add the 93,025 points
(5 + i/16, 5 + j/16, 0) for whole i and j from 0 to 304. Roll radii 0.05 and 0.75, and call
`closed_surface(100, may_give_up_points: true)`. That limit is README.md's advice for a solid object.

- Right answer: the hole of 96 points stays, within seconds. README.md says that the work on a hole
  grows with its border, and gives "over 1 s" for 96 points with an island.
- What it did: the right surface, after 128 s. Rolling took 0.2 s, and closing without widening 2 s.
- The time grows with the island: 0.5 s for 400 points, 6 s for 5,929 and 35 s for 36,481. It isn't only
  so on an exact plane. With noise of 0.005 in every height, an island of 23,409 points took 11 s.

### For the owner to decide
These follow README.md and NOTES.md, but could hurt a user.
- **A filling can cover an island that it just misses.** Take a 10 by 10 grid without the points whose x
  and y are both from 3 to 6, and an island on (4, 4), (5, 4) and (4, 5) at a height of 0.001. With radius
  0.75 and limit 20, the hole is filled right under the island, which leaves two layers. With noise of
  0.02 in every height instead, it was filled in 178 of 200 runs. So on a real scan, an island that isn't
  dropped may well not keep its hole open.
- **Dropping specks can leave a hole in a surface that would have been watertight.** This is the open
  question in NOTES.md. On one noisy sphere, no rolled hole had over 5 points, and limit 8 with widening
  closed them all. With fewest 10, a joined border of 10 points stayed. It was 1 of 3,430 such spheres.
- **Far placeholders can still take every face, with no error.** A 10 by 10 grid, and 101 different
  points near 1e38, give no faces at radius 0.75. Only `left_out()` shows why.
- **A sheet that's given once for each side loses a side, or is torn.** Only the first point at a position
  is kept, whatever its normal. With each of a 10 by 10 grid's points facing up and down, in a random
  order, there were 49 faces and 12 holes, where one side alone has 162 faces.
- **Dense scan lines whose normals allow no face take cubic time.** Two lines whose points face along
  them, with a ball that spans them, took 3 s for 1,000 points and 21 s for 2,000.

I also tried the other gaps that are named. A box kept two corner holes, which widening closed. Points at
every power of two didn't overflow the stack. No hole of up to 12 points stayed because its least filling
crossed itself.

## 2027-01-09, of commit d7c0306

The code hasn't changed since the review above, so I looked elsewhere. I found one slow case, and no
wrong answer.

### What I tried
- Closing and widening against a separate model with exact tests for crossing, for limits of up to 40.
  On 2,021 noisy spheres, rings, thin plates and pairs of balls, the faces, the holes and the 8,975
  points that were given up were all the same. No least filling crossed itself.
- 2,000 flat grids with holes of many shapes, tilted, at map coordinates, in 32 bits or rounded to six
  decimals. Each closed as the plain grid does.
- 600 boxes, spheres, rings and cylinders with a bite taken out, each in four orders and poses. All
  closed, though two needed widening, for a triangle at right angles to all its points.
- 1,000 noisy spheres, closed with widening and fewest 10. The 856 that had no holes had no pinched
  point or false handle either.
- On 500 clouds: merging and `spacing()` against a plain scan, with tied distances; scales from 2^-320
  to 2^325; normals' lengths from 2^-1040 to 2^1021; and rolling each radius twice, with a closing between.
- The time for room scans, globes, flipped normals, dust, stepped heights, and holes in hollow shells
  and pipes.
- README.md's examples in a new project, by `stet add`, and the demo.

### Bug
**1. Filling one hole takes minutes, with no widening, if a finely scanned surface rises into it.** Every
point faces (0, 0, 1). Take a wavy sheet of the 1,052 points (x, y, sin(5 atan2(y, x))), for whole x and
y from -21 to 21 with x² + y² > 256. Add a dome of the 305,765 points (x, y, 0.9 - (x² + y²) / 40), for
x = i/24 and y = j/24, with whole i and j and i² + j² < 312². Roll radii 0.05 and 1.2, and call
`closed_surface(100)`.

- Right answer: the hole of 88 points is closed, within seconds. README.md says that the work on a hole
  grows with the cube of its border, and that the costliest is one that stays though it may be widened,
  at "over 1 s" for 96 points.
- What it did: it closed the hole with 86 faces, after 150 s. Rolling took 0.9 s.
- The time grows with the dome's points, for the same border: 3 s for 2,109, 21 s for 19,097 and 58 s for
  76,413. Those have 2, 6 and 12 in place of 24, and a first radius of 1.2 divided by that. With its top
  at 0.1, the dome of 19,097 points takes 0.02 s.
- Unlike bug 3 above, this needs no widening, and the hole has a filling. Time both after mending either.

### For the owner to decide
These follow README.md and NOTES.md, but could hurt a user.
- **README.md's test for a watertight surface passes when there's no surface.** It's
  `closed.surface.holes.is_empty()`, which is true if the radii are too small to make a face, or if every
  piece is dropped. README.md's own octahedron, with its `FewestFaces(10)`, gives no faces and passes.
- **A room scanned from a tripod takes minutes at the advised radii.** Such a scan is far denser straight
  overhead. I simulated 500 rings of 1,000 rays, from 60° below level to straight up, in a room of 10 by 6
  by 3 m, with 2 mm of noise in range. Radii of 2, 4 and 8 spacings took 194 s, where a quarter of the
  points took 32 s. Merging at 1 cm cut it to 5 s, but README.md offers merging only for overlapping scans.
- **A hole in a thin-walled object is slow to give up on, with no island or fine patch.** On a hollow ball
  of radius 40 with a wall of 5.5, and one point per unit of area, a hole of 89 points in the outer side
  stays, since the inner side is in the way. With widening, that one hole took 13 s.
- **On a noisy scan, too small a first ball leaves holes that widening doesn't close.** On a sphere of
  50,000 points, about 1 apart with noise of 0.3, radii of 1, 2, 4 and 8 spacings left 8,993 holes. With
  limit 100, widening and fewest 10, 2,326 stayed. Starting at 2 spacings, 228 of 252 spheres of 2,000
  points with that noise were watertight.
- **Points that are left out can still change the faces.** Giving the whole list twice changed the rolled
  faces of 129 of 500 rough clouds, though the same points were kept. On evenly sampled spheres it took
  noise of 0.3, and changed 3 or 4 faces in 6 of 91.
