# Reviews

## 2027-01-09, of commit 11167f5

### What I tried
- About 11,600 clouds through a caller, against a separate checker: spheres, rings, boxes, tubes, thin
  plates, voxels and scan lines, with noise, dust, gaps, tilts, far origins and scales from 2^-200 to
  2^250. It checked the empty ball, the edges, the borders and the dropped pieces, that no faces cross
  in exact arithmetic, and that no hole of up to 12 points stays if it has a filling. Nothing failed,
  apart from seven holes that stay by the rule for faces that only miss by rounding.
- Dropping specks against deleting their points by hand, and the same points in other orders.
- The time for a noisy million points with 10,000 specks, a million repeats, a million points in a line,
  tied grids and rings, and holes with islands of many sizes. Also no points, and the extreme
  coordinates and radii.

### Bugs
Every point below faces (0, 0, 1), and points are numbered from 0.

**1. A speck that's dropped can still keep a hole from being filled.** Roll radii 0.7 and 1 over these
points, and close with limit 20 and fewest 4:

    (2.53, 1.65, -0.1)   (2.17, 2.19, 0.02)  (1.25, 1.14, -0.27)  (2.45, 0.01, 0.11)
    (3.03, 3.31, -0.45)  (2.58, 1.59, 0.68)  (2.11, 0.39, -0.4)   (0.22, 2.29, 0.06)
    (2.98, 2.97, -0.71)  (0.8, 0.25, 1.03)   (2.75, 3.21, 0.34)   (1.48, 1.88, -0.34)

- Right answer: the speck's two faces go, with points 4 and 8, and the gap 0 2 5 is filled. That makes 10
  faces, and one hole of 8 points. The ticket says that specks' "faces and their rims go, and they block
  no filling", and README.md says so too. With points 4 and 8 deleted by hand, the package rolls the very
  same nine faces and gives that answer, in each of the 200 orders that I tried.
- What it did: 9 faces, none added, and the holes 5 3 9 2 and 2 7 11 1 10 5 0. The gap's three edges are
  split between those two, so it's never tried. Allowing widening changes nothing.
- The holes that it gave do follow NOTES.md's line that borders which run along no speck stay as they
  are, so that line and the ticket disagree here.
- It takes a rough surface. Of 1,000 sheets of 3,000 scattered points, with noise of 0.4 in height at one
  point per unit of area, 53 got fewer faces than with their borders traced afresh after dropping.

**2. With no speck, the order of the points can decide whether a gap is listed and filled.** Roll radii
0.7 and 1 over these points, and close with limit 20. Then do the same with the list reversed.

    (1.8, 1.48, 0.44)    (0.67, 0.74, -0.23)  (3.06, 2.24, -0.08)  (2.37, 1.25, 0.61)  (2.35, 1.29, 0.22)
    (1.23, 2.32, -0.02)  (1.75, 1.82, 0.53)   (2.89, 0.46, -0.1)   (3.06, 1.28, 0.21)  (1.27, 2.69, -0.02)

- Right answer: both orders roll the same ten faces, so both should have the same holes. As listed, those
  are the gap 4 2 6, which is then filled, and a rim of 9 points. NOTES.md says that holes which touch
  each get a border of their own.
- What it did: reversed, the gap is 5 7 3, and isn't listed. Its edges are split between the holes
  7 1 2 6 9 5 and 4 0 7 3 5 8, and no face is added. That happened in 80 of 200 orders.

**3. One hole with a finely scanned island in it takes minutes, if holes may be widened.** Take the 324
points (x, y, 0) for whole x and y from 0 to 29 that aren't both from 3 to 26. Add the 93,025 points
(5 + i/16, 5 + j/16, 0) for whole i and j from 0 to 304. Roll radii 0.05 and 0.75, and call
`closed_surface(100, may_give_up_points: true)`. That limit is README.md's advice for a solid object.

- Right answer: the hole of 96 points stays, within seconds. README.md says that the work on a hole
  grows with its border, and gives "over 1 s" for 96 points with an island.
- What it did: the right surface, after 128 s. Rolling took 0.2 s, and closing without widening 2 s.
- The time grows with the island: 0.5 s for 400 points, 6 s for 5,929 and 35 s for 36,481. It isn't only
  so on an exact plane. With noise of 0.005 in every height, an island of 23,409 points took 11 s.

### For the owner to decide
These follow README.md and NOTES.md, but could hurt a user.
- **A filling can cover an island that it just misses.** Take a 10 by 10 grid without the points whose x
  and y are both from 3 to 6, and an island on (4, 4), (5, 4) and (4, 5) at a height of 0.001. With radius
  0.75 and limit 20, the hole is filled right under the island, which leaves two layers. With noise of
  0.02 in every height instead, it was filled in 178 of 200 runs. So on a real scan, an island that isn't
  dropped may well not keep its hole open.
- **Dropping specks can leave a hole in a surface that would have been watertight.** This is the open
  question in NOTES.md. On one noisy sphere, no rolled hole had over 5 points, and limit 8 with widening
  closed them all. With fewest 10, a joined border of 10 points stayed. It was 1 of 3,430 such spheres.
- **Far placeholders can still take every face, with no error.** A 10 by 10 grid, and 101 different
  points near 1e38, give no faces at radius 0.75. Only `left_out()` shows why.
- **A sheet that's given once for each side loses a side, or is torn.** Only the first point at a position
  is kept, whatever its normal. With each of a 10 by 10 grid's points facing up and down, in a random
  order, there were 49 faces and 12 holes, where one side alone has 162 faces.
- **Dense scan lines whose normals allow no face take cubic time.** Two lines whose points face along
  them, with a ball that spans them, took 3 s for 1,000 points and 21 s for 2,000.

I also tried the other gaps that are named. A box kept two corner holes, which widening closed. Points at
every power of two didn't overflow the stack. No hole of up to 12 points stayed because its least filling
crossed itself.
