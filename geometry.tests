import random
import vectors { vec3 }
import ./exact

const up = vec3(0.0, 0.0, 1.0)
const sideways = vec3(1.0, 0.0, 0.0)
const upward_face = Face { a: 0, b: 1, c: 2 }

fn triangle(normals: [Vector], size: F64 = 1.0) -> List<Point> {
  positions = [vec3(0.0, 0.0, 0.0), vec3(size, 0.0, 0.0), vec3(0.0, size, 0.0)]
  List.filled_by(3, i => Point { position: positions[i], normal: normals[i] })
}

test "a face's outside is where its corners run counterclockwise" {
  points = triangle([up, up, up])
  expect upward_face.agrees_with(points)
  expect not Face { a: 0, b: 2, c: 1 }.agrees_with(points)
}

test "one point that faces slightly away is enough to refuse a face" {
  var normals = [up, up, up]
  normals[each(0..3)] = vec3(1.0, 0.0, -0.00001)
  expect not upward_face.agrees_with(triangle(normals))
}

test "points at right angles are accepted if another faces the same way" {
  var normals = [vec3(1.0, 0.0, each(-1e-12, 0.0, 1e-12)); 3]
  expect not upward_face.agrees_with(triangle(normals))
  normals[each(0..3)] = up
  expect upward_face.agrees_with(triangle(normals))
}

test "a right angle is one to within a millionth of a radian" {
  var normals = [up, up, up]
  corner = each(0..3)
  normals[corner] = vec3(1.0, 0.0, -0.9e-6)
  expect upward_face.agrees_with(triangle(normals))
  normals[corner].z = -1.1e-6
  expect not upward_face.agrees_with(triangle(normals))
  expect not upward_face.agrees_with(triangle([vec3(1.0, 0.0, 0.9e-6); 3]))
  expect upward_face.agrees_with(triangle([vec3(1.0, 0.0, 1.1e-6); 3]))
}

test "the lengths of the normals and the size of the face don't matter" {
  normal = up * each(1e-300, 1.0, 1e300)
  expect upward_face.agrees_with(triangle([normal, normal, sideways], each(1e-99, 1.0, 1e99)))
}

test "a face with no area is refused" {
  var points = triangle([up, up, up])
  points[2].position = vec3(2.0, 0.0, 0.0)
  expect not upward_face.agrees_with(points)
}

test "a face that's all but a line is refused too" {
  var points = triangle([up, up, up])
  points[2].position = vec3(2.0, 1e-7, 0.0)
  expect upward_face.agrees_with(points)
  points[2].position.y = 1e-9
  expect not upward_face.agrees_with(points)
}

// From the far corner, the other two once seemed to lie along the z axis.
test "a face with one far corner is judged by its true outside, whichever corner comes first" {
  positions = [vec3(1e100, 1e100, 0.0), vec3(1.0, 0.0, 0.0), vec3(0.0, 0.0, 1.0)]
  face = each(Face { a: 0, b: 1, c: 2 }, Face { a: 1, b: 2, c: 0 }, Face { a: 2, b: 0, c: 1 })
  expect face.agrees_with(positions.map(position => Point { position, normal: -up }))
  expect not face.agrees_with(positions.map(position => Point {
    position,
    normal: vec3(-1.0, 1.0, 3.0),
  }))
}

fn any_vector(edit rng: random.Rng) -> Vector { vec3(rng.normal(), rng.normal(), rng.normal()) }

// The third corner is `along` the side between the first two, and `off` from it.
test "the check of a face's direction agrees with exact arithmetic, however thin the face" (
  seed: u32,
) {
  var rng = random.new(u64(seed))
  (along, off) = (each(0.0, 0.5, 1.0, 1e15), each(1.0, 1e-6, 1e-12, 1e-16))
  (a, b) = (any_vector(edit rng), any_vector(edit rng))
  c = a + (b - a) * along + any_vector(edit rng) * off
  points = [a, b, c].map(position => Point { position, normal: any_vector(edit rng) })
  cosines = points.map(point => exact.cosine(a, b, c, point.normal) else 0.0)
  if upward_face.agrees_with(points) {
    expect cosines.all(found => found >= -1.1e-6) and cosines.any(found => found > 0.9e-6)
  } else if along <= 1.0 and off == 1.0 {
    expect cosines.any(found => found < 1.1e-6)
  }
}
