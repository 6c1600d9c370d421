# Notes

## Open questions
- **Should the radii be sorted?** The spec speaks of both "larger balls" and "a later radius". They're
  used in the order given, so that adding a radius to the end of any list only adds faces.
- **Does a right angle count as opposing?** No, since a point on a box's edge faces only one of its two
  sides. A triangle is refused if any of its points faces away from it, or if none faces its way. So a
  box can keep a hole at a corner, where all three points face other sides. Letting a rolling ball make
  such a face would close it, but would also join the two sides of a thin plate along their rim.
- **How close to a right angle is one?** Within a millionth of a radian. A tilted box whose coordinates
  were stored as 32-bit floats can be off by more, and then keeps holes along its edges.
- **Should points that nearly coincide count as one?** Only if they differ by rounding (see below), since
  the spec merges none. So overlapping scans make needle-thin faces, and holes where those oppose their
  points. The alternative is a merging distance that the caller chooses.
- **Is the rim of an open sheet a hole?** It's listed as one, since nothing tells the two apart.
- **Should a small hole be filled if none of the balls can reach it?** It isn't, since the spec only adds
  a triangle where a ball touches. It's reported, and a radius between two of the others may close it.

## Rules that must always hold
1. Every face joins three different points of mine, and none of my points is moved.
2. No edge belongs to more than two faces.
3. Two faces that share an edge agree on which side is outside.
4. No face opposes the direction of any of its points.
5. A later radius never removes or changes an earlier face.
6. A face is only made where one of my balls can rest on its outside, with no point in the ball.
7. I'm told of all that's missing: each edge with one face is on exactly one hole's border, and the
   unreached points are exactly those that are in no face.

## Other rules
- Of the points at one position, only the first is used, whatever their normals, and the rest are
  unreached. Positions are the same if they're within 1e-14 of the size of their coordinates (or of the
  cloud's median, if that's larger), or within 1e-100. A position counts once toward that median,
  however often it's given.
- A new patch starts only on three unreached points.
- An edge stays open if the first point that the ball touches is already surrounded by faces, or would
  make a face that breaks a rule. The ball doesn't roll on through that point.
- A ball that's too large to rest on a face still rolls over its open edges, from the first place where
  it's empty.
- Ties are broken by letting the ball's reach differ from point to point by up to a millionth of the
  spacing there, so rule 6 holds to within that. A grid's diagonals look random, but the same input
  always gives the same surface.
- Rounding never decides which point the ball touches. The coordinates are taken as exact, so a ball
  that's flat enough can miss a point that's below its neighbors only by its last digit.
- A normal within a millionth of a radian of a right angle to a face counts as a right angle.
- Three points that are within about 1e-8 radians of a straight line make no face, since rounding would
  decide which side is outside.
- A radius of more than 10,000 times the diagonal of the cloud's bounding box acts as one of that size.
- Patches or holes may touch at a single point. Each still gets a border of its own, which passes no
  point twice.
- No points, or no radii, give a surface with no faces, and aren't an error.
