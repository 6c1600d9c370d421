import ./surfaces { face }

// Three cells of a grid that's five points wide, in the shape of an L whose inner corner is
// point 6.
fn elbow() -> List<Face> {
  [0, 1, 5].flat_map(low => [face(low, low + 1, low + 6), face(low, low + 6, low + 5)].list())
}

const elbow_rim: List<Int> = [0, 5, 10, 11, 6, 7, 2, 1]

// Returns the borders that are left, once the pieces with fewer than two faces are dropped.
fn without_lone_faces(take faces: List<Face>, take borders: List<List<Int>>) -> List<List<Int>> {
  var index = FaceIndex.of(faces, 25)
  drop_specks(edit index, edit borders, 2)
  borders
}

test "a speck's rim goes, and the other borders stay just as they are" {
  speck = each(face(13, 14, 18), face(7, 8, 13))
  (pair, pair_rim) = ([face(15, 16, 21), face(15, 21, 20)].list(), [21, 16, 15, 20].list())
  borders: List<List<Int>> = [pair_rim, [speck.c, speck.b, speck.a], elbow_rim]
  expect without_lone_faces(elbow() + [speck] + pair, borders) == [pair_rim, elbow_rim]
}

test "a speck that bridges a notch stays, and so do the borders on either side of it" {
  (pair, pair_rim) = ([face(15, 16, 21), face(15, 21, 20)].list(), [21, 16, 15, 20].list())
  borders: List<List<Int>> = [[6, 7, 11], [0, 5, 10, 11, 12, 7, 2, 1], pair_rim]
  expect without_lone_faces(elbow() + [face(7, 12, 11)] + pair, borders) == borders
}
