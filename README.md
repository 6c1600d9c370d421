# ballpivot
A Stet package that builds a triangle surface over a cloud of points, by the ball-pivoting algorithm.
It rests a ball on three points, rolls it over each open edge until it touches another point, and adds
a triangle there. Larger balls then bridge the sparse patches, and it can drop specks and close the
holes that are left.

Add it to a project with `stet add PATH/TO/THIS/FOLDER local/ballpivot`.

```stet
import local/ballpivot { Point, reconstruct }
import vectors { vec3 }

fn main() {
  // The corners of an octahedron, each facing outward, and one stray point.
  positions = [
    vec3(1.0, 0.0, 0.0), vec3(0.0, 1.0, 0.0), vec3(0.0, 0.0, 1.0),
    vec3(-1.0, 0.0, 0.0), vec3(0.0, -1.0, 0.0), vec3(0.0, 0.0, -1.0),
    vec3(9.0, 9.0, 9.0),
  ]

  points = positions.map(position => Point { position, normal: position })
  surface = reconstruct(points, [0.5, 1.0])

  // This prints "8 faces, 0 holes, unreached: [6]".
  Console.print("{surface.faces.size} faces, {surface.holes.size} holes, unreached: {surface.unreached}")
}
```

Every number in the `Surface` is an index into your list of points.

| Field | What it holds |
|-|-|
| `faces` | Each triangle as a `Face { a, b, c }`, counterclockwise when seen from outside |
| `holes` | The points around each hole, in the order that a face which filled it would run. An open sheet's rim is one too |
| `unreached` | The points that are in no face, in increasing order |

A normal may have any length. The call fails with `BadPoint` if a normal is zero or isn't finite, or if
a coordinate isn't a number from -1e100 to 1e100. It fails with `BadRadius` unless each radius is finite
and greater than 0.

Give a point on a sharp edge a normal between those of its sides. If it faces just one side, it's at a
right angle to the other, and rounding can tip it past the millionth of a radian that's allowed. That
leaves holes along the edges of a tilted box in 32-bit coordinates, which the normals between close.

## Holes that touch
Where holes touch at a point, a border goes on across its own gap, to the next fan of faces. If that
walk passes a point twice, it's cut into loops, and **the loop of least length is taken first**. A loop
is a stretch of the walk that ends where it began. Its length includes any smaller loops that were
taken from within it, and it's passed over if an earlier loop took its first or last edge.

So the same faces on the same positions have the same borders, in any order of the points. Exact ties
may go either way, and so may the order of the holes and the point that each starts at. Another order
can still roll other faces, on a rough cloud or a grid.

The rule's limit is that it goes by length, and doesn't look for fillings. Where holes touch at two or
more points, a shorter loop can take some of a gap's edges. That gap then isn't a hole of its own, and
can stay open though it has a filling. Its edges are still in `holes`.

## Repeats and placeholders
A point is left out if it repeats an earlier kept point's position, to within 1e-14 of the size of its
coordinates, or of the cloud's median size if that's larger. Each position counts once toward that
median, so your scanner may write the same placeholder, such as 1e38, any number of times. But if far
points make up half or more of the *different* positions, as when each placeholder lies along its own
ray, they still set the median. The real points then count as repeats and get no faces, so remove such
placeholders first.

A point that's left out is among the `unreached`. `Reconstruction.new(points).left_out()` returns just
those points, in increasing order, and needs no rolling. Rolled or closed, the surface depends only on
the kept points and their order, wherever the others stand in the list.

## Merging overlapping scans
Where two scans overlap a hair apart, the spacing is that hair, so radii that are chosen from it give
next to no faces. Larger ones make needle-thin faces and holes. Give a merging distance to prevent that:

```stet
merging = MergingDistance(0.01)
surface = reconstruct(points, [2.0, 4.0, 8.0], merging)

// Or, to roll one ball at a time:
var work = Reconstruction.new(points, merging)
left_out = work.left_out()
```

Taking the points in order, one is then also left out if it's at most that far from an earlier kept
point whose normal doesn't oppose its own. So put your best scan first. A thin plate keeps both sides,
but points at right angles do merge. Nothing is moved or averaged, and every index is still one into
your whole list. A point that's left out doesn't stop the ball, or count toward the spacing.
`MergingDistance` fails with `BadDistance` if the distance is negative or isn't finite, and 0 is the
same as none.

- Choose a distance that's above the largest offset between your scans, and well below the spacing of
  one scan alone. If all of the surface was scanned twice, `spacing()` with no merging is the usual
  offset, and about five times that covers the largest.
- If it's too small, some close pairs are left, with holes beside them. If it's too large, the scan is
  thinned and loses detail.
- Choose the radii from the spacing after merging. On a plate that's thinner than its points are apart,
  `spacing()` can be just its thickness, so take the spacing of one side.
- Merging a million points takes a second or two, whatever the distance.

## Choosing radii
Radii are used in the order given, so put the smallest first. To choose them as you go, make a
`Reconstruction.new(points)`. Its `spacing()` is the usual distance between neighbors, `roll(radius)`
adds faces, and `surface()` returns what there is so far. demo/main.stet does that, and prints an OBJ
file. Build it with `stet build demo/main.stet -o tmp/demo`, and run `tmp/demo > ring.obj`.

- Start at about the spacing for evenly spread points, and at two to four times it for scattered ones.
- Small holes stay where one ball falls through and the next is too large to reach in. Smaller steps
  between radii close more of them. On a noisy scan, a larger first ball helps most.
- The work at each open edge or unreached point grows with the number of points within the ball's
  diameter. A million scattered points on a sphere take 5 to 10 s and 300 MB, on one core. A first ball
  of 32 times the spacing takes some 25 times as long for each point. On dense scan lines whose normals
  allow no face, the work at each point grows with the square of that number.
- Where floating point can't tell which point the ball touches first, exact arithmetic does. That's
  rare, but a grid that was scanned twice, a hair apart, needs it in every cell, and takes some 15 to 40
  times as long unless it's merged.

## Closing holes
Printing a scan or measuring its volume needs a closed surface, and rolling often leaves small holes that
no ball reaches. To close them, give a limit, which is the most points that a hole's border may have:

```stet
closed = reconstruct_closed(points, [1.0, 2.0, 4.0], 20)

// A surface with no faces has no holes either, as when the radii are too small or all is dropped.
is_watertight = closed.surface.holes.is_empty() and not closed.surface.faces.is_empty()

// Or after any roll. This one may also give up a noisy point that holds a hole open.
var work = Reconstruction.new(points)
work.roll(1.0)
tighter = work.closed_surface(20, may_give_up_points: true)
```

`reconstruct_closed` takes `may_give_up_points` too, and a `merging:` distance. Both calls fail with
`BadLimit` unless the limit is from 3 to 100. Closing changes nothing in `work`, so you can ask again
with another limit, or roll on.

| Field | What it holds |
|-|-|
| `surface` | A `Surface`. The rolled faces that remain come first, in their order, and its `holes` are those that stay |
| `added` | The faces that no ball made, as indexes into `surface.faces`, in increasing order |
| `given_up` | The points that were given up, to widen a hole or with a speck, in increasing order. They're unreached, but aren't among `left_out()` |

The holes are taken in order. A border of n points gets the n - 2 faces on those points that have the
least area, of those that obey the rules for a face and run into no other. If points may be given up,
each hole that's still open then tries its points by increasing index. The first whose faces can be
taken away, to leave a wider border with a filling, is given up.

To choose the limit, look at the sizes of the rolled surface's `holes`.
- Take one that's above the holes you want closed, and below any real opening, such as a cup's mouth.
  A filling adds no points, so it's a flat patch, and a large one cuts off whatever bulged there.
- Leave room for giving up a point, which usually makes a border 2 to 5 points longer. For the holes
  that noise leaves, about 20 is a good start. If the object has no real openings, use 100.
- Closing 20,000 small holes among a million points takes 2 to 3 s, and some 350 MB more than rolling.

These make one hole costly:
- **A long border.** One search for a filling grows with the cube of the border, and takes a few
  milliseconds for 96 points.
- **Faces in the way.** The search is repeated each time that its filling runs into more of them, and a
  face that's tried takes longer to rule out the more of them it passes close to. Filling a hole of 88
  points over a dome of 300,000 takes about half a second.
- **Staying open when points may be given up,** since each point then gets searches of its own. With an
  island in the hole, that's about 1 ms for 16 points, and 0.5 to 2 s for 96.
- **Many faces in the box around it,** even if they're never in the way. They're indexed once for the
  hole, and again if it's widened, at under a second and about 300 MB for each million.

With all four, a hole of 96 points around a patch of a million took up to about 6 s.

A hole that's tried is closed whole, or stays with the very same border. It stays if:
- Its border is over the limit.
- Every filling has a face that opposes one of its points. That's the usual cause on a noisy scan, and
  giving up points mends most of those. It's also why a flat sheet's rim stays.
- Every filling has three points in a line, or an edge that another face already has.
- Every filling crosses or touches another face, such as an island in the hole. Faces that only miss
  by rounding, which is about 1e-14 of their coordinates, count as touching. Unreached points never
  block a filling, and nor do specks that you drop.
- The filling with the least area crosses, overlaps or touches itself. No larger one is tried.

Giving up a point doesn't help if its faces form more than one fan, as where open holes touch, or if the
wider border has under three points, is over the limit, passes a point twice or has no filling either.

## Dropping specks
Noise and dust leave specks of a few faces. Their rims count as holes, and they block fillings. To drop
them, give either way of closing the fewest faces that a piece may have:

```stet
closed = reconstruct_closed(points, [1.0, 2.0, 4.0], 20, fewest: FewestFaces(10))

// Or after any roll:
cleaner = work.closed_surface(20, fewest: FewestFaces(100))
```

A piece is all the faces that are joined through shared edges, and a speck is a piece of the rolled
surface that has fewer faces than that. Specks are dropped with their rims before any hole is tried,
whatever the limit. The points that this leaves in no face are in `given_up`, even without
`may_give_up_points`. `FewestFaces` fails with `BadFewest` if the number is negative. With no number,
0 or 1, nothing is dropped.

A speck stays if it shares a hole's border with a piece that stays, even if that piece is another speck,
since dropping it would change that hole. **So small pieces can remain.** Closing the hole joins them to
the rest.

- Choose a number that's above the largest speck, and no more than the faces of the smallest part that
  you want. A piece has up to about two faces for each point. Noise mostly leaves specks of under 10
  faces, so 10 to 100 is a good start for a scan of one object.
- To check it, close the same `work` with a few numbers and no widening, and compare `given_up.size`.
  That levels off once all the specks are gone, and jumps when a real part goes.
- A small part is dropped even if it's closed or is the only piece, and the faces that closing would
  add don't count toward it.
- Roll all your radii first. A ball that's too small breaks a sparse patch into small pieces, which a
  larger one would join to the rest.
- A speck whose rims are its own is dropped even if it touches a larger piece at points. Those points
  stay.
- Dropping 10,000 specks among a million points adds under a second to closing, whatever the number.

## What's proved
Angles and distances below are as floating point works them out. That they're close to the true ones is
only tested.

For any points, radii and merging distance, whether you call `reconstruct` or roll one ball at a time:
- Each face joins three different points of yours, and the package's copy of the points never changes.
- No edge belongs to more than two faces. Two faces that share an edge run along it in opposite
  directions, so they agree on their outside.
- No face opposes its points. Its outside is within a right angle of all three normals, give or take a
  millionth of a radian, and isn't at a right angle to all three.
- No face uses a point that earlier faces surround. A face that joins no earlier one along an edge is
  on three unreached points.
- `roll` only adds faces after the earlier ones, and a refused radius changes nothing. More radii at
  the end of `reconstruct`'s list only add faces after those that the shorter list gives.
- Each edge that has one face is on exactly one hole's border, once, and the way that the missing face
  would run. No other edge is on a border. A border has three or more points, and passes none twice.
  Where holes touch, it isn't proved which of their borders gets which edge.
- `unreached` holds the points that are in no face, and no others, in increasing order.
- No face uses a point that was left out, and `left_out()` lists just those points, in increasing order.
  Each of them repeats an earlier kept point, or is within the merging distance of one whose normal it
  doesn't oppose. The median that sets the limit for a repeat is only tested.
- Every call ends, and none panics, as long as memory lasts. The proof doesn't say how long a call takes.
  That the stack lasts while the points are first indexed is only tested, on clouds that span the whole
  range of sizes.

For a closed surface, with any limit and any fewest faces, and whether or not holes may be widened:
- Each face still joins three different points that weren't left out, and opposes none of them. An edge
  still has at most two faces, which agree on their outside. The rules for borders and for `unreached`
  still hold.
- Dropping takes each speck that shares no border with a piece that stays, whole, and no other face.
- No edge is open that wasn't open before. Each hole that stays has the very same border as before, so
  the others are closed whole or dropped. A hole that's over the limit stays, unless it's the rim of
  specks that were dropped.
- A rolled face only goes if it's dropped, or one of its points is given up. The others come first,
  unchanged and in their order, and `added` lists just the faces after them.
- `given_up` lists just the points that were in a rolled face and are now unreached, in increasing order.
  Unless holes may be widened, each of them was only in specks. Which points widening gives up, and how
  many, is only tested.
- Every limit from 3 to 100 is accepted, and so is every fewest faces of 0 or more. All others are refused.
- Closing only reads the work, so it can't change it.

## What's only tested
The proofs don't say that any face gets made, or anything of where the ball is. That's tested on shapes
with known answers, and against a slow, plain ball on noisy, jumbled and tied clouds:
- A ball of a given radius rests on each face with no kept point inside it.
- No two faces cross or overlap, on flat, curved and solid clouds.
- Grids and rings, where the ball touches many points at once, are covered exactly once. For a flat
  grid, that's however uneven its gaps are, and however large the ball is.
- Floating point stops the ball where exact arithmetic does. The bounds on its error aren't proved.
- After each radius, an edge is only left open if the next face would break a rule, and the ball never
  rolls on through a point that it can't use. No ball could still rest on three unreached points to
  make a face. These are tested on clouds with no ties.
- No face opposes its points in exact arithmetic either, even if it's needle-thin or at extreme
  coordinates. Where the balls rest at such coordinates is only tested with one far point beside a row.
- Where holes touch at a point, each gets its own border, whichever way that point faces.
- The loop of least length is taken first, and the borders don't depend on the order of the points.
- Every point that should be left out is, so no two kept points are within the merging distance unless
  their normals oppose. That's tested against a plain scan of every pair.
- Points that are left out change no face and no hole, rolled or closed, apart from the numbering.
- Which points count as repeats, however often a position is given, and what `spacing()` returns.
- Which points, radii and distances count as bad. It's proved that a call fails for those and for
  nothing else.

Nor do they say that any hole gets closed, or where a filling is. That's tested on shapes with known
answers, and against a plain way that tries every filling, for borders of up to 8 points:
- A hole is closed if it has a filling, by the one with the least area, and the right point is given up.
- No added face crosses, overlaps or touches another, except at the points and edge that they share.
  That's tested in exact arithmetic, on flat, tilted, noisy and jumbled clouds, with any limit. The
  check for one pair of faces is also tested on needles. The bounds on its error aren't proved.
- The holes that stay keep their order, and a point that was unreached stays so.
- A speck that's dropped blocks no filling.

All the test clouds are synthetic.
