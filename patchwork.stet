// A copy of the rolled faces that closing can change, and can search by point and by place.

import ./bounds { Bounds }
import ./cloud { Cloud }
import ./contact { Triangle }
import ./geometry { Face }
import ./kd_tree { Attachments }

// Giving up a point only marks it, since it would be slow to take its faces out of a long list.
pub type Patchwork {
  made: List<Face>,
  is_given_up: List<Bool>,
  // The faces that were made at each point.
  around: List<List<Face>>,
  // Each face is attached to its first corner.
  attachments: Attachments,
}

pub fn Patchwork.of(faces: [Face], cloud: Cloud) -> Patchwork {
  var patchwork = Patchwork {
    made: [],
    is_given_up: List.filled(cloud.points.size, false),
    around: List.filled(cloud.points.size, List<Face>()),
    attachments: Attachments.new(cloud.tree),
  }

  patchwork.add(faces, cloud)
  patchwork
}

pub fn Patchwork.add(edit self, faces: [Face], cloud: Cloud) {
  for face in faces {
    @made.push(face)
    for corner in [face.a, face.b, face.c] { @around[corner].push(face) }
    bounds = Triangle.of(face, cloud.points).bounds
    @attachments.add(cloud.tree, cloud.points[face.a].position, bounds)
  }
}

// Takes away all of the point's faces.
pub fn Patchwork.give_up(edit self, point: Int) { @is_given_up[point] = true }

// Whether none of the face's points has been given up.
pub fn Patchwork.keeps(self, face: Face) -> Bool {
  not (@is_given_up[face.a] or @is_given_up[face.b] or @is_given_up[face.c])
}

// The same, if `without` were given up too.
pub fn Patchwork.would_keep(self, face: Face, without: Int?) -> Bool {
  @keeps(face) and not (without is some(point) and face.has_corner(point))
}

// Returns the faces that remain, in the order that they were made.
pub fn Patchwork.faces(self) -> List<Face> { @made.filter(face => @keeps(face)) }

pub fn Patchwork.faces_at(self, point: Int) -> List<Face> {
  @around[point].filter(face => @keeps(face))
}

// Returns the points that were given up, in increasing order.
pub fn Patchwork.given_up(self) -> List<Int> {
  points_where(@is_given_up.size, point => @is_given_up[point])
}

// Returns the points that are in no face, in increasing order.
pub fn Patchwork.unreached(self) -> List<Int> {
  points_where(@around.size, point => not @around[point].any(face => @keeps(face)))
}

fn points_where(count: Size, is_wanted: pure fn(Int) -> Bool) -> List<Int> {
  var found = List<Int>()
  for point in 0..count {
    if is_wanted(point) { found.push(point) }
  }

  found
}

// Whether no face runs along any of this one's edges in the same direction, besides those at the
// point `without`.
pub fn Patchwork.has_room_for(self, face: Face, without: Int?) -> Bool {
  [(face.a, face.b), (face.b, face.c), (face.c, face.a)].all(((from, to)) => {
    not @around[from].any(other => other.has_edge(from, to) and @would_keep(other, without))
  })
}

// Returns each face whose own bounds meet these, besides those at the point `without`.
pub fn Patchwork.faces_near(self, bounds: Bounds, without: Int?, cloud: Cloud) -> List<Triangle> {
  var near = List<Triangle>()
  @attachments.each_near(cloud.tree, bounds, entry => {
    for face in @around[entry.index] {
      if face.a != entry.index or not @would_keep(face, without) { continue }
      triangle = Triangle.of(face, cloud.points)
      if triangle.bounds.meets(bounds) { near.push(triangle) }
    }
  })

  near
}
