import ./surfaces { face }

test "faces are found by point, whether they're given at first or added" {
  faces = [face(0, 1, 2), face(2, 1, 3), face(3, 4, 2)].list()
  given = each(0..=3)
  var index = FaceIndex.of(faces[..given], 6)
  for later in faces[given..] { index.add(later) }
  expect index.faces == faces and index.faces_at(3) == faces[1..] and index.faces_at(5).is_empty()
  expect index.edges_from(2) == [(0, 0), (1, 1), (3, 2)]
}
