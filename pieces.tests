import ./face_index { FaceIndex }
import ./surfaces { face }

// Returns the faces that aren't in specks, and those that are.
fn split(faces: [Face], fewest: Int, point_count: Size) -> (List<Face>, List<Face>) {
  index = FaceIndex.of(faces, point_count)
  is_large = mark_large(Adjacency.of(index), fewest)
  var large = List<Face>(), small = List<Face>()
  for at, one in faces {
    if is_large[at] { large.push(one) } else { small.push(one) }
  }

  (large, small)
}

test "a piece is counted whole, in whatever order its faces come" {
  // The strip's ends come first, and only its last face joins them.
  strip = [face(0, 1, 2), face(2, 3, 4), face(2, 1, 3)].list()
  pair = [face(5, 6, 7), face(7, 6, 8)].list()
  faces = [strip[0], pair[0], strip[1], pair[1], strip[2]].list()
  expect split(faces, each(0, 1, 2), 9) == (faces, [])
  expect split(faces, 3, 9) == (strip, pair)
  expect split(faces, each(4, Int.max_value()), 9) == ([], faces)
}

test "faces that only share a point are in different pieces" {
  faces = [face(0, 1, 2), face(2, 1, 3), face(3, 4, 5)].list()
  expect split(faces, 2, 6) == (faces[..2].list(), [faces[2]])
}
