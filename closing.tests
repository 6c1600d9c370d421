import vectors { vec3 }
import ./face_index { FaceIndex }

// Returns the faces at point 0 that join each of these points to the next.
fn fan(rim: [Int]) -> List<Face> {
  List.filled_by(rim.size - 1, i => Face { a: 0, b: rim[i], c: rim[i + 1] })
}

test "a wider border goes around the far side of the point's fan" {
  expect widened([1, 0, 2, 3], 1, fan([1, 4, 5, 2]).reversed()) == [2, 3, 1, 4, 5]
  expect widened([0, 2, 3, 1], 0, fan([1, 2])) == [2, 3, 1]
  expect widened([2, 3, 1, 0], 3, [Face { a: 4, b: 0, c: 1 }, Face { a: 4, b: 2, c: 0 }])
    == [2, 3, 1, 4]
}

test "there's no wider border where holes touch, or where the point has a closed fan too" {
  expect widened([1, 0, 2, 3], 1, fan([1, 4]) + fan([5, 2])) is none
  expect widened([1, 0, 2, 3], 1, fan([1, 4, 2]) + fan([5, 6])) is none
  expect widened([1, 0, 2, 3], 1, fan([1, 4, 2]) + fan([5, 6, 7, 5])) is none
}

// A cone whose mouth is the border 0 1 2 3. Its smaller filling is a roof with the ridge 0 2.
fn cone() -> List<Point> {
  [
    Point { position: vec3(4.0, 0.0, 0.5), normal: vec3(1.0, 0.0, 1.0) },
    Point { position: vec3(0.0, 6.0, -1.5), normal: vec3(0.0, 1.0, 1.0) },
    Point { position: vec3(-4.0, 0.0, 0.5), normal: vec3(-1.0, 0.0, 1.0) },
    Point { position: vec3(0.0, -6.0, -1.5), normal: vec3(0.0, -1.0, 1.0) },
    Point { position: vec3(0.0, 0.0, -9.0), normal: vec3(0.0, 0.0, -1.0) },
  ]
}

fn cone_faces(first: Int) -> List<Face> {
  List.filled_by(4, i => Face { a: first + (i + 1) % 4, b: first + i, c: first + 4 })
}

fn added_faces(points: [Point], faces: [Face], holes: [List<Int>]) -> List<Face> {
  cloud = Cloud.new(points)
  var patchwork = Patchwork.of(FaceIndex.of(faces, points.size), cloud)
  _ = close_holes(edit patchwork, holes, 4, false, cloud)
  patchwork.faces()[faces.size..]
}

fn have_edge(faces: [Face], from: Int, to: Int) -> Bool {
  faces.any(face => face.has_edge(from, to))
}

test "a filling avoids an earlier one, where two cones are mouth to mouth" {
  points = cone() + cone().map(point => Point {
    position: vec3(point.position.y, point.position.x, -point.position.z),
    normal: vec3(point.normal.y, point.normal.x, -point.normal.z),
  })

  faces = cone_faces(0) + cone_faces(5)
  first = added_faces(points, faces, [[0, 1, 2, 3], [5, 6, 7, 8]])
  expect first.size == 4 and have_edge(first, 0, 2) and have_edge(first, 6, 8)
  second = added_faces(points, faces, [[5, 6, 7, 8], [0, 1, 2, 3]])
  expect second.size == 4 and have_edge(second, 5, 7) and have_edge(second, 1, 3)
}

test "a filling doesn't run along an edge that already has a face" {
  points = cone() + [Point { position: vec3(0.0, 0.0, 3.0), normal: vec3(0.0, 1.0, 0.0) }]
  expect have_edge(added_faces(points, cone_faces(0), [[0, 1, 2, 3]]), 0, 2)

  // The fin stands on the ridge, so it would cross neither side of the roof.
  fin = Face { a: 0, b: 2, c: 5 }
  added = added_faces(points, cone_faces(0) + [fin], [[0, 1, 2, 3], [5, 2, 0]])
  expect added.size == 2 and have_edge(added, 1, 3)
}
