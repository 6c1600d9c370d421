# Notes

## Open questions
- **Should the radii be sorted?** The spec speaks of both "larger balls" and "a later radius". They're
  used in the order given, so that adding a radius to the end of any list only adds faces.
- **Does a right angle count as opposing?** No, since a point on a box's edge faces only one of its two
  sides. A triangle is refused if any of its points faces away from it, or if none faces its way.
- **Is the rim of an open sheet a hole?** It's listed as one, since nothing tells the two apart.

## Rules that must always hold
1. Every face joins three different points of mine, and none of my points is moved.
2. No edge belongs to more than two faces.
3. Two faces that share an edge agree on which side is outside.
4. No face opposes the direction of any of its points.
5. A later radius never removes or changes an earlier face.
6. A face is only made where one of my balls can rest on its outside, with no point in the ball.
7. I'm told of all that's missing: each edge with one face is on exactly one hole's border, and the
   unreached points are exactly those that are in no face.
