// A copy of the rolled faces that closing can change, and can search by point and by place.

import ./bounds { Bounds }
import ./cloud { Cloud }
import ./contact { Triangle }
import ./geometry { Face }
import ./kd_tree { Attachments }

pub type Patchwork {
  pub readonly faces: List<Face>,
  // The faces at each point.
  around: List<List<Face>>,
  // Each face is attached to its first corner.
  attachments: Attachments,
}

pub fn Patchwork.of(faces: [Face], cloud: Cloud) -> Patchwork {
  var patchwork = Patchwork {
    faces: [],
    around: List.filled(cloud.points.size, List<Face>()),
    attachments: Attachments.new(cloud.tree),
  }

  patchwork.add(faces, cloud)
  patchwork
}

pub fn Patchwork.add(edit self, faces: [Face], cloud: Cloud) {
  for face in faces {
    @faces.push(face)
    for corner in [face.a, face.b, face.c] { @around[corner].push(face) }
    bounds = Triangle.of(face, cloud.points).bounds
    @attachments.add(cloud.tree, cloud.points[face.a].position, bounds)
  }
}

// Whether no face runs along any of this one's edges in the same direction.
pub fn Patchwork.has_room_for(self, face: Face) -> Bool {
  [(face.a, face.b), (face.b, face.c), (face.c, face.a)].all(((from, to)) => {
    not @around[from].any(other => other.has_edge(from, to))
  })
}

// Returns each face whose own bounds meet these.
pub fn Patchwork.faces_near(self, bounds: Bounds, cloud: Cloud) -> List<Triangle> {
  var near = List<Triangle>()
  @attachments.each_near(cloud.tree, bounds, entry => {
    for face in @around[entry.index] {
      if face.a != entry.index { continue }
      triangle = Triangle.of(face, cloud.points)
      if triangle.bounds.meets(bounds) { near.push(triangle) }
    }
  })

  near
}
