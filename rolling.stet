// Rolls one ball over a cloud, and adds the faces that it rests on to a mesh.

import ./cloud { Cloud, Site, uses_kept_points }
import ./geometry { Face, shorter }
import ./hinge { Hinge }
import ./mesh { Mesh, faces_are_limited, may_follow, reach, run_along }

// A ball this many times the size of the cloud is as good as flat. A far larger one would miss the
// points that rounding has put just below a flat sheet, and the square of its radius could
// overflow.
const flat_ball_ratio = 1e4

// Whether the mesh was made for this cloud, and each face obeys the rules for the cloud's points.
pub spec fn is_over(mesh: Mesh, cloud: Cloud) -> Bool {
  mesh.point_count() == cloud.points.size and every face in mesh.faces {
    face.is_turned_outward(cloud.points) and uses_kept_points(face, cloud)
  }
}

// Rolls the ball over every open edge, and then starts it again wherever it can rest on three
// unreached points, until it can add no more faces.
pub fn roll(edit mesh: Mesh, cloud: Cloud, radius: F64) {
  proved require is_over(mesh, cloud)

  claim is_over(mesh, cloud) and mesh.faces.starts_with((old mesh).faces)
  claim terminates
  claim never panics

  var ball = Ball { radius: min(radius, flat_ball_ratio * cloud.tree.extent()) }
  ball.spread(0, edit mesh, cloud)
  for entry in cloud.tree.entries {
    first_new = mesh.faces.size
    if not mesh.is_reached(entry.index) and ball.seed(entry.index, edit mesh, cloud) {
      ball.spread(first_new, edit mesh, cloud)
    }
  }
}

// `near` is scratch space for the sites within the ball's reach.
type Ball { radius: F64, near: List<Site> = [] }

// Pivots around the edges of each face from `first` on, including the faces that this adds.
fn Ball.spread(edit self, first: Size, edit mesh: Mesh, cloud: Cloud) {
  proved require is_over(mesh, cloud)

  claim is_over(mesh, cloud) and mesh.faces.starts_with((old mesh).faces)

  var next = first
  while next < mesh.faces.size {
    decreases cloud.points.size * cloud.points.size - next

    proof faces_are_limited(mesh)
    Face { a, b, c } = mesh.faces[next]
    @pivot(a, b, c, edit mesh, cloud)
    @pivot(b, c, a, edit mesh, cloud)
    @pivot(c, a, b, edit mesh, cloud)
    next += 1
  }
}

// Rolls the ball off the face (from, to, behind) over its first edge, if that edge is open. If the
// first point that it touches can't be used, the edge stays open.
fn Ball.pivot(edit self, from: Int, to: Int, behind: Int, edit mesh: Mesh, cloud: Cloud) {
  proved require is_over(mesh, cloud)
  proved require run_along(mesh.faces, from, to) and 0 <= behind < cloud.points.size

  claim is_over(mesh, cloud) and mesh.faces.starts_with((old mesh).faces)
  claim never panics

  if mesh.has_edge(to, from) { return }

  (start, end, corner) = (cloud.site(from), cloud.site(to), cloud.site(behind).position)

  // From the far end of a needle, rounding would put the corner on the edge.
  backward = shorter(corner - start.position, corner - end.position)
  hinge = Hinge.of(start, end, backward, @radius) else return
  cloud.find_near(start, @radius, edit @near)
  touched = hinge.stops(@near).first() else return
  if not mesh.is_enclosed(touched) {
    _ = add(Face { a: to, b: from, c: touched }, edit mesh, cloud)
  }
}

// Tries to rest the ball on this unreached point and two others, and says whether it made a face.
fn Ball.seed(edit self, point: Int, edit mesh: Mesh, cloud: Cloud) -> Bool {
  proved require is_over(mesh, cloud) and cloud.keeps(point) and not reach(mesh.faces, point)

  claim is_over(mesh, cloud) and mesh.faces.starts_with((old mesh).faces)
  claim never panics

  start = cloud.site(point)
  cloud.find_near(start, @radius, edit @near)
  if @near.count(site => not mesh.is_reached(site.index)) < 2 { return false }

  // The nearest sites block the most, so with them first a buried edge is given up sooner.
  @near.sort_by(site => (site.position - start.position).length_squared())
  for partner in @near {
    invariant identical(mesh, old mesh)

    // Each triangle only needs trying from its lowest index.
    if partner.index < point or mesh.is_reached(partner.index) { continue }
    across = (partner.position - start.position).unit_perpendicular() else continue
    hinge = Hinge.of(start, partner, across, @radius) else continue
    for third in hinge.stops(@near) {
      if not mesh.is_reached(third)
          and add(Face { a: partner.index, b: point, c: third }, edit mesh, cloud) {
        return true
      }
    }
  }

  false
}

fn add(face: Face, edit mesh: Mesh, cloud: Cloud) -> Bool {
  proved require may_follow(face, mesh.faces) and uses_kept_points(face, cloud)

  claim result or identical(mesh, old mesh)

  face.agrees_with(cloud.points) and mesh.add(face)
}
