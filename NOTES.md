# Notes

There are no open questions about the spec.

## Rules that must always hold
They hold with any merging distance, and for a closed surface too.
1. Every face joins three different points of mine, and none of my points is moved.
2. No edge belongs to more than two faces, and two faces that share one agree on which side is outside.
3. No face opposes the direction of any of its points.
4. The work so far only grows. Neither a later radius nor closing removes or changes a face in it.
5. A face is only rolled where one of my balls can rest on its outside, with no kept point in the ball.
6. I'm told of all that's missing: each edge with one face is on exactly one hole's border, and the
   unreached points are exactly those that are in no face.
7. Ties apart, the borders depend only on the faces and their points' positions.
8. A point is left out just if it repeats an earlier kept one, or is within the merging distance of one
   that it doesn't oppose.
9. The faces and holes depend only on the kept points, apart from the numbering, so no face uses a point
   that was left out.

And when holes are closed:

10. A hole is closed whole, goes with the specks whose rim it is, or stays with the very same border.
    Closing never gives a border that rolling didn't list.
11. No face that closing adds crosses or overlaps another face.
12. A rolled face only goes with the whole of a piece that has too few faces, or with a point that's
    given up to widen a hole, if I allow that. The points that are given up are just those that this
    leaves in no face.

## Other rules
These are the ones that neither SPEC.md nor README.md gives.

Points
- A repeat is left out whatever its normal, and positions within 1e-100 of each other are always repeats.
- Points that are left out still count toward the median that says what's a repeat. So taking them out
  of a list can, rarely, change which of the rest are kept.
- Two normals only oppose if they're more than a millionth of a radian past a right angle.
- If several points are bad, the first is the one that's named.
- No points, or no radii, give a surface with no faces, and aren't an error.

Rolling
- A ball that's too large to rest on a face still rolls over its open edges, from the first place where
  it's empty.
- Ties are broken by letting the ball's reach differ from point to point by up to a millionth of the
  spacing there, so rule 5 holds to within that. A grid's diagonals look random, but the same input
  always gives the same surface.
- The coordinates are taken as exact, so a ball that's flat enough can miss a point that's below its
  neighbors only by its last digit.
- Three points that are within about 1e-8 radians of a straight line make no face, since rounding would
  decide which side is outside.
- A radius of more than 10,000 times the diagonal of the kept points' bounding box acts as one of
  that size.

Closing
- Specks that only share borders with one another all go, however many faces they have together.
- Fillings of equal area tie, and the tie goes either way, but always the same way for the same input.
- A point that's given up to widen a hole takes the faces that it has by then, even an earlier filling's.
  So a point where holes touched can be given up once the other holes are closed.
- One of those faces may have its far edge on another hole's border. The filling puts a face back there,
  so the two holes aren't joined.
