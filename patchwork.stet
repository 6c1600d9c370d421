// A copy of the rolled faces that closing can change, and can search by point and by position.

part proofs/patchwork

import ./bounds { nowhere }
import ./cloud { Cloud, uses_kept_points }
import ./contact { Triangle, bounds_of, face_bounds }
import ./face_index { FaceIndex, having }
import ./geometry { Face, points_where }
import ./holes { net_along }
import ./kd_tree { Attachments }
import ./mesh { have_same_edge, reach, runs_each_edge_once }

// Giving up a point only marks it, since it would be slow to take its faces out of a long list.
pub type Patchwork {
  pub readonly made: FaceIndex,
  pub readonly is_given_up: List<Bool>,
  attachments: Attachments,
}
  claim @made.point_count() == @is_given_up.size
  claim runs_each_edge_once(@remaining())

// The faces that remain, in the order that they were made.
pub spec fn Patchwork.remaining(self) -> [Face] { avoiding(@made.faces, @is_given_up) }

// Whether it only differs from the earlier one in that the point is given up.
pub spec fn Patchwork.is_just_without(self, point: Int, earlier: Patchwork) -> Bool {
  identical(@made, earlier.made)
    and identical(@attachments, earlier.attachments)
    and @is_given_up.size == earlier.is_given_up.size
    and every i, is_so in @is_given_up { is_so == (earlier.is_given_up[i] or i == point) }
}

// Whether it was made for this cloud, and each face obeys the rules for the cloud's points.
pub spec fn Patchwork.is_over(self, cloud: Cloud) -> Bool {
  @made.point_count() == cloud.points.size
    and @attachments.fit(cloud.tree)
    and every face in @made.faces { is_allowed(face, cloud) }
}

pub spec fn is_allowed(face: Face, cloud: Cloud) -> Bool {
  face.is_within(cloud.points.size)
    and face.is_turned_outward(cloud.points)
    and uses_kept_points(face, cloud)
}

pub fn Patchwork.of(take made: FaceIndex, cloud: Cloud) -> Patchwork {
  proved require made.point_count() == cloud.points.size and runs_each_edge_once(made.faces)
  proved require every face in made.faces { is_allowed(face, cloud) }

  claim result.is_over(cloud) and result.made.faces == (old made).faces
  claim result.remaining() == (old made).faces and not result.is_given_up.has(true)

  var attachments = Attachments.new(cloud.tree)
  for face in made.faces { attach(edit attachments, face, cloud) }
  Patchwork { made, is_given_up: List.filled(cloud.points.size, false), attachments }
}

// A face is attached to its first corner.
fn attach(edit attachments: Attachments, face: Face, cloud: Cloud) {
  proved require attachments.fit(cloud.tree) and face.is_within(cloud.points.size)

  attachments.add(cloud.tree, cloud.points[face.a].position, face_bounds(face, cloud.points))
}

pub fn Patchwork.add(edit self, faces: [Face], cloud: Cloud) {
  proved require @is_over(cloud) and runs_each_edge_once(@remaining() + faces)
  proved require every face in faces { is_allowed(face, cloud) and avoids(face, @is_given_up) }

  claim @is_over(cloud) and @is_given_up == old @is_given_up
  claim @made.faces == old @made.faces + faces and @remaining() == (old self).remaining() + faces

  for at, face in faces {
    invariant @made.faces == old @made.faces + faces[..at]
      and @made.point_count() == cloud.points.size

    @made.add(face)
    attach(edit @attachments, face, cloud)
  }
}

// Takes away all of the point's faces.
pub fn Patchwork.give_up(edit self, point: Int) {
  proved require 0 <= point < @is_given_up.size

  claim @is_just_without(point, old self) and @remaining() == lacking((old self).remaining(), point)

  spec before = @is_given_up
  @is_given_up[point] = true
  proof marking_takes_faces(@made.faces, before, @is_given_up, point)
}

// Undoes `give_up`. `earlier` is the patchwork as it was before that.
pub fn Patchwork.take_back(edit self, point: Int, earlier: ProofOnly<Patchwork>) {
  proved require earlier.is_given_up.get(point) == false and @is_just_without(point, earlier)

  claim identical(self, earlier)

  @is_given_up[point] = false
}

// Whether none of the face's points has been given up.
fn Patchwork.still_has(self, face: Face) -> Bool {
  require face.is_within(@is_given_up.size)

  claim result == avoids(face, @is_given_up)

  not (@is_given_up[face.a] or @is_given_up[face.b] or @is_given_up[face.c])
}

// Returns the faces that remain, in the order that they were made.
pub fn Patchwork.faces(self) -> List<Face> {
  claim result == @remaining()

  @made.faces.filter(face => @still_has(face))
}

// Returns how many of the first faces that were made remain.
pub fn Patchwork.count_remaining(self, first: Size) -> Size {
  proved require first <= @made.faces.size

  claim result == avoiding(@made.faces[..first], @is_given_up).size

  @made.faces[..first].count(face => @still_has(face))
}

pub fn Patchwork.faces_at(self, point: Int) -> List<Face> {
  proved require 0 <= point < @is_given_up.size

  claim result == having(@remaining(), point)

  proof filters_commute(@made.faces, @is_given_up, point)
  @made.faces_at(point).filter(face => @still_has(face))
}

// Returns the points that are in no face, in increasing order.
pub fn Patchwork.unreached(self) -> List<Int> {
  claim every point: Int {
    result.has(point) == (0 <= point < @is_given_up.size and not reach(@remaining(), point))
  }

  claim every i in 1..result.size { result[i - 1] < result[i] }

  points_where(@made.point_count(), point => not @is_reached(point))
}

fn Patchwork.is_reached(self, point: Int) -> Bool {
  require 0 <= point < @is_given_up.size

  claim result == reach(@remaining(), point)

  @made.edges_from(point).any(((_, at)) => @still_has(@made.faces[at]))
}

// Whether it joins three of the points, and no face runs along any of its edges in the same
// direction.
pub fn Patchwork.has_room_for(self, face: Face) -> Bool {
  claim if result {
    every other in @remaining() { not have_same_edge(face, other) }
  }

  claim never panics

  face.is_within(@made.point_count())
    and not @has_edge(face.a, face.b)
    and not @has_edge(face.b, face.c)
    and not @has_edge(face.c, face.a)
}

fn Patchwork.has_edge(self, from: Int, to: Int) -> Bool {
  proved require 0 <= from < @made.point_count()

  claim never panics

  @made.edges_from(from).any(((end, at)) => end == to and @still_has(@made.faces[at]))
}

// Returns the corners of the faces at these points, with repeats.
pub fn Patchwork.neighborhood(self, points: [Int]) -> List<Int> {
  proved require every point in points { 0 <= point < @is_given_up.size }

  claim every corner in result { 0 <= corner < @is_given_up.size }
  claim never panics

  var corners = List<Int>()
  for point in points {
    for face in @faces_at(point) { corners.extend([face.a, face.b, face.c]) }
  }

  corners
}

// Returns each face whose own bounds meet the box around these points. They're in the order of the
// cloud's tree, so those that are close in space tend to be close in the list.
pub fn Patchwork.faces_near(self, points: [Int], cloud: Cloud) -> List<Triangle> {
  proved require @is_over(cloud) and every point in points { 0 <= point < cloud.points.size }

  claim never panics

  var bounds = nowhere
  for point in points {
    bounds = bounds.joined(bounds_of(cloud.points[point].position))
  }

  var near = List<Triangle>()
  @attachments.each_near(cloud.tree, bounds, entry => {
    for (_, at) in @made.edges_from(entry.index) {
      face = @made.faces[at]
      if face.a != entry.index or not @still_has(face) { continue }
      if face_bounds(face, cloud.points).meets(bounds) {
        near.push(Triangle.of(face, cloud.points))
      }
    }
  })

  near
}
