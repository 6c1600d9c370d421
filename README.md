# ballpivot
A scanned object arrives as loose points, but printing it or measuring its volume needs a surface. This
Stet package builds one from triangles, by the ball-pivoting algorithm. It rests a ball on three points,
rolls it over each open edge until it touches another point, and adds a triangle there. Larger balls
bridge the sparse patches, and the package can then drop specks and close the holes that are left. It
never moves a point or adds one.

Add it to a project with `stet add PATH/TO/THIS/FOLDER local/ballpivot`.

## From a scan to a watertight surface
Give each point a position, and a normal that points out of the object. Then roll balls whose radii come
from the spacing of the points, close the holes, and check the result.

```stet
import local/ballpivot { FewestFaces, Point, Reconstruction }
import random
import vectors { vec3 }

// Stands in for your scanner, with 2,000 noisy points on a ball of radius 10.
fn scan() -> List<Point> {
  var rng = random.new(1)
  List.filled_by(2000, _ => {
    normal = vec3(rng.normal(), rng.normal(), rng.normal()).normalize_or_zero()
    Point { position: normal * (10.0 + 0.01 * rng.normal()), normal }
  })
}

fn main() {
  var work = Reconstruction.new(scan())
  spacing = work.spacing() else panic("the scan has fewer than two points")
  for factor in [2.0, 4.0, 8.0] { work.roll(factor * spacing) }
  Console.print("Rolling left {work.surface().holes.size} holes.")

  // Drop pieces of under 10 faces, and close holes of up to 20 points, even if that costs a point.
  closed = work.closed_surface(20, may_give_up_points: true, fewest: FewestFaces(10))

  // A surface with no faces has no holes either, as when the radii are too small.
  is_watertight = closed.surface.holes.is_empty() and not closed.surface.faces.is_empty()
  Console.print("The surface has {closed.surface.faces.size} faces. Watertight: {is_watertight}")
}
```

It prints:

```text
Rolling left 10 holes.
The surface has 3994 faces. Watertight: true
```

If your surface isn't watertight, look at the sizes of its `holes`, and read about radii and closing
below. Closing changes nothing in `work`, so you can try other settings, or roll on. If you already know
your radii, `reconstruct(points, radii)` returns the rolled `Surface` in one call, and
`reconstruct_closed(points, radii, limit)` returns the `ClosedSurface`. demo/main.stet shows how to write
an OBJ file: build it with `stet build demo/main.stet -o tmp/demo`, and run `tmp/demo > ring.obj`.

A `Surface` names points by their indexes in your list.

| Field | What it holds |
|-|-|
| `faces` | Each triangle as a `Face { a, b, c }`, counterclockwise when seen from outside |
| `holes` | The points around each hole, in the order that a face which filled it would run. An open sheet's rim is one too |
| `unreached` | The points that are in no face, in increasing order |

A `ClosedSurface` also says what closing did.

| Field | What it holds |
|-|-|
| `surface` | A `Surface`. The rolled faces that remain come first, and its `holes` are those that stay |
| `added` | The faces that no ball made, as indexes into `surface.faces`, in increasing order |
| `given_up` | The points that lost all their faces, in increasing order. They're unreached, but aren't among `left_out()` |

## What's proved
These hold for any points, radii and settings, and for rolled and closed surfaces alike. Angles and
distances are as floating point works them out.
- Each face joins three different points of yours that weren't left out, and the points never change.
- No edge belongs to more than two faces, and two faces that share one agree on their outside.
- No face opposes its points. Its outside is within a right angle of all three normals, give or take a
  millionth of a radian, and isn't at a right angle to all three.
- Each edge that has one face is on exactly one hole's border, once, and no other edge is on any. A
  border has three or more points, and passes none twice.
- `unreached` lists just the points that are in no face.
- Each point in `left_out()` repeats an earlier kept one, or merges into one, and no other is left out.
- A call fails for the inputs that count as bad, and for no others.
- Every call ends, and none panics, as long as memory lasts, and the stack does while the points are
  indexed.

For rolling:
- A later radius only adds faces after the earlier ones, and a refused radius changes nothing.
- No face uses a point that earlier faces surround. A face that joins no earlier one along an edge is
  on three unreached points.

For closing:
- Just the right specks are dropped, by the rule below. Any other rolled face only goes if one of its
  points is given up, and the rest keep their order. `added` lists just the faces after those.
- `given_up` lists just the points that were in a rolled face and are now unreached. Unless you allow
  points to be given up, each of them was only in specks.
- No edge is open that wasn't open before, and each hole that stays has the very same border. A hole
  that's over the limit stays, unless it's the rim of specks that were dropped.

## What's only tested
The proofs don't say that any face gets made, that any hole gets closed, or how long a call takes. The
other rules on this page are tested on shapes with known answers, and against slow, plain models on noisy,
jumbled and tied clouds. All of those are synthetic. In particular, these are only tested:
- A ball of a given radius rests on each rolled face, with no kept point inside it.
- An edge is only left open if the first point that the ball touches would break a rule, and the ball
  never rolls on through that point. No ball could still start a face on three unreached points. These
  are tested on clouds with no ties.
- No two faces cross or overlap, and a grid or a ring is covered exactly once.
- Floating point agrees with exact arithmetic on where the ball stops, which way a face turns, and
  whether two faces meet. The bounds on its error aren't proved, and where the ball rests at extreme
  coordinates is only tested with one far point beside a row.
- Where holes touch, each edge goes to the border that the rule below gives it. The loops that the rule
  makes are checked on every call, so what's proved of borders doesn't depend on it.
- Every point that should be left out is, and the surface depends only on the kept points and their
  order. The spacing, the median that says what's a repeat, and which points and radii count as bad are
  only tested too, as is that the stack lasts.
- A hole that has a filling gets the one with the least area, and the right point is given up. That's
  tested against every filling, for borders of up to 8 points.
- The holes that stay keep their order, an unreached point stays so, and a dropped speck blocks no
  filling.

## The fine points
### What's refused
| Failure | Cause |
|-|-|
| `BadPoint` | A coordinate isn't a number from -1e100 to 1e100, or a normal is zero or isn't finite. A normal may have any other length |
| `BadRadius` | A radius isn't a finite number greater than 0 |
| `BadDistance` | A `MergingDistance` is negative or isn't finite |
| `BadLimit` | A limit isn't from 3 to 100 |
| `BadFewest` | A `FewestFaces` is negative |

### Choosing radii
Radii are used in the order given, so put the smallest first. `spacing()` is the median distance from a
kept point to its nearest neighbor. Start at about that for evenly spread points, and at two to four
times it for scattered ones.

Rolling leaves a hole where one ball falls through and the next is too large to reach in. Smaller steps
between radii leave fewer, and on a noisy scan, a larger first ball helps most.

Give a point on a sharp edge a normal between those of its sides. If it faces just one side, it's at a
right angle to the other. A box can then keep a hole at a corner, or along its edges if rounding to 32
bits tips those normals too far.

### Repeats and merging
A point is left out if it repeats an earlier kept point's position, to within 1e-14 of the size of its
coordinates, or of the cloud's median size if that's larger. It's then unreached, and doesn't stop the
ball or count toward the spacing. `work.left_out()` lists those points in increasing order, even before
any rolling.

Each position counts once toward that median, so your scanner may write one placeholder, such as 1e38,
any number of times. But if far points make up half or more of the *different* positions, the real
points count as repeats and get no faces, so remove such placeholders first.

To leave out points that are merely close, pass a `MergingDistance(0.01)` as the `merging` of
`Reconstruction.new`, `reconstruct` or `reconstruct_closed`. Taking the points in order, one is then left
out if it's at most that far from an earlier kept point whose normal doesn't oppose its own. So put your
best scan first. A thin plate keeps both sides, but points at right angles do merge. A distance of 0 is
the same as none. Merging has two uses:
- **It joins scans that overlap a hair apart.** Otherwise the spacing is that hair, and you get next to
  no faces, or needle-thin ones. Choose a distance that's above the largest offset, and well below the
  spacing of one scan. If all of the surface was scanned twice, five times the unmerged `spacing()` will
  do. Too small a distance leaves close pairs with holes beside them.
- **It thins a scan that's far denser in one place,** as a tripod's is overhead, which is otherwise slow
  to roll. Detail that's finer than the distance is lost.

Choose the radii from the spacing after merging. On a plate that's thinner than its points are apart,
that can be just its thickness, so take the spacing of one side.

### Closing holes
The limit is the most points that a hole's border may have. Take one that's below any real opening, such
as a cup's mouth, since a filling is a flat patch that cuts off whatever bulged there. About 20 suits the
holes that noise leaves, and 100 suits an object with no openings.

The holes are tried in the order listed. A border of n points gets the n - 2 faces on those points that
have the least area, of those that obey the rules for a face and run into no other face. Unreached points
neither join a filling nor block one. A hole within the limit stays if:
- Every filling has a face that opposes one of its points. That's the usual cause on a noisy scan, and
  it's why a flat sheet's rim stays.
- Every filling has three points in a line, or an edge that another face already has.
- Every filling crosses or touches another face. Faces that only miss by rounding, which is about 1e-14
  of their coordinates, count as touching.
- The filling with the least area crosses, overlaps or touches itself. No larger one is tried.

An island in a hole only keeps it open if the filling would touch it. A noisy island can be covered,
which leaves two layers unless you drop it as a speck.

With `may_give_up_points`, which both ways of closing take, each hole within the limit that's still open
once all have been tried is widened. It tries its points by increasing index, and gives up the first whose
faces form one fan and leave a border that can be filled. That border has to have three or more points,
pass none twice and be within the limit, so leave room for it to be 2 to 5 points longer.

### Dropping specks
Noise and dust leave specks, whose rims count as holes. A piece is all the faces that are joined through
shared edges, and not just through points. A speck is a piece of the rolled surface that has fewer faces
than the `fewest` that you give either way of closing, even if it's closed or is the only piece. With no
number, 0 or 1, nothing is dropped.

Specks are dropped with their rims before any hole is tried, whatever the limit, and the points that this
leaves in no face are given up. But a speck stays if it shares a hole's border with a piece that stays,
even another speck, since dropping it would change that hole. **So small pieces can remain.** Closing the
hole joins them to the rest.

Roll all your radii first, since a small ball breaks a sparse patch into pieces that a larger one joins.
Then 10 to 100 is a good number for a scan of one object. To check it, close with a few numbers and no
widening. `given_up.size` levels off once all the specks are gone, and jumps when a real part goes.

### Holes that touch
Where holes touch at a point, a border goes on across its own gap, to the next fan of faces. If that
walk passes a point twice, it's cut into loops, and **the loop of least length is taken first**. A loop
is a stretch of the walk that ends where it began. Its length includes any smaller loops that were
taken from within it, and it's passed over if an earlier loop took its first or last edge.

So the same faces on the same positions have the same borders, in any order of the points. Exact ties
may go either way, and so may the order of the holes and the point that each starts at. Another order
can still roll other faces, on a rough cloud or a grid.

The rule's limit is that it doesn't look for fillings. Where holes touch at two or more points, a shorter
loop can take some of a gap's edges. That gap then isn't a hole of its own, and can stay open though it
has a filling.

### Time and memory
These were measured on one core, with a million points.
- Rolling a scattered sphere takes 5 to 10 s and 300 MB. The work at each point grows with the number of
  points within the ball's diameter, so a first ball of 32 spacings takes some 25 times as long. On dense
  scan lines whose normals allow no face, it grows with the square of that number.
- Where floating point can't tell which point the ball touches first, exact arithmetic does. That's rare,
  but a grid that was scanned twice, a hair apart, takes 15 to 40 times as long unless it's merged.
- Merging takes a second or two, whatever the distance, and dropping 10,000 specks takes under a second.
- Closing 20,000 small holes takes 2 to 3 s, and up to some 350 MB more than rolling.
- One hole costs more with the cube of its border, with the faces that are near it or in its way, and if
  it stays open though points may be given up. With an island in it, that's about 1 ms for 16 points, and
  0.5 to 2 s for 96. Around a patch of a million points, it took up to about 6 s, and 300 MB for each
  million faces.
