# Notes

## Open questions
None.

## Rules that must always hold
They hold with any merging distance.
1. Every face joins three different points of mine, and none of my points is moved.
2. No edge belongs to more than two faces.
3. Two faces that share an edge agree on which side is outside.
4. No face opposes the direction of any of its points.
5. A later radius never removes or changes an earlier face.
6. A face is only made where one of my balls can rest on its outside, with no kept point in the ball.
7. I'm told of all that's missing: each edge with one face is on exactly one hole's border, and the
   unreached points are exactly those that are in no face.
8. No face uses a point that was left out, and each such point repeats an earlier kept one, or is within
   the merging distance of one that it doesn't oppose.
9. No two kept points are within the merging distance of each other, unless their normals oppose.

## Other rules
- Of the points at one position, only the first is kept, whatever their normals, and the rest are left
  out. Positions are the same if they're within 1e-14 of the size of their coordinates (or of the
  cloud's median, if that's larger), or within 1e-100. A position counts once toward that median,
  however often it's given, and whether or not it's kept.
- Taking the points in order, one is also left out if it's at most the merging distance from an earlier
  kept point whose normal doesn't oppose its own. Nothing is moved or averaged.
- A point that's left out is unreached. It doesn't stop the ball, or count toward the spacing.
- A merging distance that's negative or isn't finite is refused. A distance of 0 is the same as none.
- Radii are used in the order given.
- A right angle doesn't oppose. A face is refused if any of its points faces away from it, or if it's at
  right angles to all three, so a box can keep a hole at a corner.
- An angle within a millionth of a radian of a right angle counts as one, whether it's between a normal
  and a face or between two normals.
- An open sheet's rim is a hole.
- Rolling fills no hole that no ball reaches. The hole is reported.
- A new patch starts only on three unreached points.
- An edge stays open if the first point that the ball touches is already surrounded by faces, or would
  make a face that breaks a rule. The ball doesn't roll on through that point.
- A ball that's too large to rest on a face still rolls over its open edges, from the first place where
  it's empty.
- Ties are broken by letting the ball's reach differ from point to point by up to a millionth of the
  spacing there, so rule 6 holds to within that. A grid's diagonals look random, but the same input
  always gives the same surface.
- Rounding never decides which point the ball touches. The coordinates are taken as exact, so a ball
  that's flat enough can miss a point that's below its neighbors only by its last digit.
- Three points that are within about 1e-8 radians of a straight line make no face, since rounding would
  decide which side is outside.
- A radius of more than 10,000 times the diagonal of the kept points' bounding box acts as one of
  that size.
- Patches or holes may touch at a single point. Each still gets a border of its own, which passes no
  point twice.
- No points, or no radii, give a surface with no faces, and aren't an error.
