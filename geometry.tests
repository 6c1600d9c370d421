import vectors { vec3 }

const up = vec3(0.0, 0.0, 1.0)
const sideways = vec3(1.0, 0.0, 0.0)
const upward_face = Face { a: 0, b: 1, c: 2 }

fn triangle(normals: [Vector], size: F64 = 1.0) -> List<Point> {
  positions = [vec3(0.0, 0.0, 0.0), vec3(size, 0.0, 0.0), vec3(0.0, size, 0.0)]
  List.filled_by(3, i => Point { position: positions[i], normal: normals[i] })
}

test "a face's outside is where its corners run counterclockwise" {
  points = triangle([up, up, up])
  expect upward_face.agrees_with(points)
  expect not Face { a: 0, b: 2, c: 1 }.agrees_with(points)
}

test "one point that faces slightly away is enough to refuse a face" {
  var normals = [up, up, up]
  normals[each(0..3)] = vec3(1.0, 0.0, -0.00001)
  expect not upward_face.agrees_with(triangle(normals))
}

test "points at right angles are accepted if another faces the same way" {
  var normals = [vec3(1.0, 0.0, each(-1e-12, 0.0, 1e-12)); 3]
  expect not upward_face.agrees_with(triangle(normals))
  normals[each(0..3)] = up
  expect upward_face.agrees_with(triangle(normals))
}

test "the lengths of the normals and the size of the face don't matter" {
  normal = up * each(1e-300, 1.0, 1e300)
  expect upward_face.agrees_with(triangle([normal, normal, sideways], each(1e-99, 1.0, 1e99)))
}

test "a face with no area is refused" {
  var points = triangle([up, up, up])
  points[2].position = vec3(2.0, 0.0, 0.0)
  expect not upward_face.agrees_with(points)
}
