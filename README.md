# ballpivot
A Stet package that builds a triangle surface over a cloud of points, by the ball-pivoting algorithm.
It rests a ball on three points, rolls it over each open edge until it touches another point, and adds
a triangle there. Larger balls then bridge the sparse patches.

Add it to a project with `stet add PATH/TO/THIS/FOLDER local/ballpivot`.

```stet
import local/ballpivot { Point, reconstruct }
import vectors { vec3 }

fn main() {
  // The corners of an octahedron, each facing outward, and one stray point.
  positions = [
    vec3(1.0, 0.0, 0.0), vec3(0.0, 1.0, 0.0), vec3(0.0, 0.0, 1.0),
    vec3(-1.0, 0.0, 0.0), vec3(0.0, -1.0, 0.0), vec3(0.0, 0.0, -1.0),
    vec3(9.0, 9.0, 9.0),
  ]

  points = positions.map(position => Point { position, normal: position })
  surface = reconstruct(points, [0.5, 1.0])

  // This prints "8 faces, 0 holes, unreached: [6]".
  Console.print("{surface.faces.size} faces, {surface.holes.size} holes, unreached: {surface.unreached}")
}
```

Every number in the `Surface` is an index into your list of points.

| Field | What it holds |
|-|-|
| `faces` | Each triangle as a `Face { a, b, c }`, counterclockwise when seen from outside |
| `holes` | The points around each hole, in the order that a face which filled it would run. An open sheet's rim is one too |
| `unreached` | The points that are in no face, in increasing order |

A normal may have any length. The call fails with `BadPoint` if a normal is zero or isn't finite, or if
a coordinate isn't a number from -1e100 to 1e100. It fails with `BadRadius` unless each radius is finite
and greater than 0.

## Choosing radii
Radii are used in the order given, so put the smallest first. To choose them as you go, make a
`Reconstruction.new(points)`. Its `spacing()` is the usual distance between neighbors, `roll(radius)`
adds faces, and `surface()` returns what there is so far. demo/main.stet does that, and prints an OBJ
file. Build it with `stet build demo/main.stet -o tmp/demo`, and run `tmp/demo > ring.obj`.

- Start at about the spacing for evenly spread points, and at two to four times it for scattered ones.
- Small holes stay where one ball falls through and the next is too large to reach in. Smaller steps
  between radii close more of them. On a noisy scan, a larger first ball helps most.
- The work at each open edge or unreached point grows with the number of points within the ball's
  diameter. A million scattered points on a sphere take about 5 s and 300 MB, on one core. A first ball
  of 32 times the spacing takes some 15 times as long for each point.

## What's proved
For every call that returns:
- Each face joins three different points of yours, and the package's copy of the points never changes.
- No edge belongs to more than two faces. Two faces that share an edge run along it in opposite
  directions, so they agree on their outside.
- Every face has passed the check that it doesn't oppose its points' directions. That check's
  arithmetic is only tested.
- `roll` only adds faces after the earlier ones, and a refused radius changes nothing. `reconstruct`
  is a loop of such rolls, and that a longer list of radii keeps a shorter one's faces is tested.
- `unreached` holds the points that are in no face, and no others.

## What's only tested
The proofs don't say that any face gets made. The geometry is tested on shapes with known answers, and
against a slow, plain ball on noisy, jumbled and tied clouds:
- A ball of a given radius rests on each face with no point inside it.
- An edge is only left open if the next face would break a rule, and no ball could still rest on three
  unreached points to make a face.
- Grids and rings, where the ball touches many points at once, are covered with no overlaps.
- The holes' borders list each edge that has one face, once.
- Bad points and radii are refused.

Indexes are checked at run time. That the rolling ends is not proved.
