# Notes

## Open questions
1. Should a point that's left out still count toward the median that says what's a repeat? I took it
   that it should, since which points are kept isn't to change. So rule 11 is about lists that keep the
   same points. Taking the others out of a list can, rarely, change which of the rest are repeats.

## Rules that must always hold
They hold with any merging distance, and for a closed surface too, whose added faces need no ball.
1. Every face joins three different points of mine, and none of my points is moved.
2. No edge belongs to more than two faces.
3. Two faces that share an edge agree on which side is outside.
4. No face opposes the direction of any of its points.
5. A later radius never removes or changes an earlier face.
6. A face is only made where one of my balls can rest on its outside, with no kept point in the ball.
7. I'm told of all that's missing: each edge with one face is on exactly one hole's border, and the
   unreached points are exactly those that are in no face.
8. No face uses a point that was left out, and each such point repeats an earlier kept one, or is within
   the merging distance of one that it doesn't oppose.
9. No two kept points are within the merging distance of each other, unless their normals oppose.
10. Ties apart, the borders depend only on the faces and their points' positions.
11. Points that are left out change no face and no hole, apart from the numbering.

And when holes are closed:

12. A hole is closed whole, or stays with the very same border, unless it's the rim of specks that were
    dropped. Closing never gives a border that rolling didn't list, and a rolled face only goes if it's
    in a speck or one of its points was given up.
13. No face that closing adds crosses or overlaps another face.
14. Closing changes nothing in the work so far.
15. Dropping specks takes a piece whole or not at all, and never takes one that has enough faces.
16. Unless points may be given up to widen a hole, each point that's given up was only in specks.

## Other rules
- Of the points at one position, only the first is kept, whatever their normals, and the rest are left
  out. Positions are the same if they're within 1e-14 of the size of their coordinates (or of the
  cloud's median, if that's larger), or within 1e-100. A position counts once toward that median,
  however often it's given, and whether or not it's kept.
- Taking the points in order, one is also left out if it's at most the merging distance from an earlier
  kept point whose normal doesn't oppose its own. Nothing is moved or averaged.
- A point that's left out is unreached. It doesn't stop the ball, or count toward the spacing.
- A merging distance that's negative or isn't finite is refused. A distance of 0 is the same as none.
- Radii are used in the order given.
- A right angle doesn't oppose. A face is refused if any of its points faces away from it, or if it's at
  right angles to all three, so a box can keep a hole at a corner.
- An angle within a millionth of a radian of a right angle counts as one, whether it's between a normal
  and a face or between two normals.
- An open sheet's rim is a hole.
- Rolling fills no hole that no ball reaches. The hole is reported.
- A new patch starts only on three unreached points.
- An edge stays open if the first point that the ball touches is already surrounded by faces, or would
  make a face that breaks a rule. The ball doesn't roll on through that point.
- A ball that's too large to rest on a face still rolls over its open edges, from the first place where
  it's empty.
- Ties are broken by letting the ball's reach differ from point to point by up to a millionth of the
  spacing there, so rule 6 holds to within that. A grid's diagonals look random, but the same input
  always gives the same surface.
- Rounding never decides which point the ball touches. The coordinates are taken as exact, so a ball
  that's flat enough can miss a point that's below its neighbors only by its last digit.
- Three points that are within about 1e-8 radians of a straight line make no face, since rounding would
  decide which side is outside.
- A radius of more than 10,000 times the diagonal of the kept points' bounding box acts as one of
  that size.
- Patches or holes may touch at points. No border passes a point twice, and README.md gives the rule for
  which border gets which edge.
- No points, or no radii, give a surface with no faces, and aren't an error.
- A piece is all the faces that are joined through shared edges, and sharing a point doesn't join them.
  A speck is a piece of the rolled surface with fewer faces than the caller's number, even if it's closed
  or is the only piece. A negative number is refused, and no number, 0 or 1 drops nothing.
- A speck stays if it shares a hole's border with a piece that stays, even if that's another speck.
  Specks that only share borders with one another all go, however many faces they have together.
- Every other speck is dropped before any hole is tried, whatever the limit, and even if it touches a
  larger piece at points. Its rims go too, and it blocks no filling. The points that this leaves in no
  face are given up, even if no hole may be widened.
- Closing takes a limit from 3 to 100, and refuses any other. It tries the holes in the order listed,
  and one whose border has more points than the limit stays.
- A filling for a border of n points is n - 2 faces on just those points. Each obeys the rules for
  directions, straight lines and edges, and meets a face of the surface so far only at the points and
  edge that they share. Unreached points neither join a filling nor block one.
- Of such fillings, the one with the least area is used. If that one crosses, overlaps or touches
  itself, the hole has no filling. Ties go either way, but always the same way for the same input.
- Two faces count as meeting if moving their points by about 1e-14 of each coordinate could make them.
- Points are only given up to widen a hole if the caller allows it, and once every hole has been tried.
  Each hole within the limit that's still open then tries its border's points by increasing index. It
  gives up the first whose faces form one fan, and leave a border that has three or more points, is
  within the limit, passes no point twice and has a filling.
- Those faces are the ones that the point has by then. So a point where holes touched can be given up
  once the other holes are closed, and an earlier filling's faces go with it.
- One of them may have its far edge on another hole's border. The filling puts a face back there, so
  the other hole keeps its border, and the two aren't joined.
- In a closed surface, the rolled faces that remain come first, in their order. A point that was given
  up is unreached, but isn't left out.
