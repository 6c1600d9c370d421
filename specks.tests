fn face(a: Int, b: Int, c: Int) -> Face { Face { a, b, c } }

test "a piece is counted whole, in whatever order its faces come" {
  // The strip's ends come first, and only its last face joins them.
  strip = [face(0, 1, 2), face(2, 3, 4), face(2, 1, 3)].list()
  pair = [face(5, 6, 7), face(7, 6, 8)].list()
  faces = [strip[0], pair[0], strip[1], pair[1], strip[2]].list()
  expect split(faces, FewestFaces(each(0, 1, 2)), 9) == (faces, [])
  expect split(faces, FewestFaces(3), 9) == (strip, pair)
  expect split(faces, FewestFaces(each(4, Int.max_value())), 9) == ([], faces)
}

test "faces that only share a point are in different pieces" {
  faces = [face(0, 1, 2), face(2, 1, 3), face(3, 4, 5)].list()
  expect split(faces, FewestFaces(2), 6) == (faces[..2].list(), [faces[2]])
}

test "a negative number of faces is refused, and named" {
  count = each(-1, Int.min_value())
  _ = FewestFaces(count) catch e {
    expect e.fewest == count and "{e}" == "the fewest faces, {count}, isn't a number of 0 or more"
    return
  }

  panic("the number was accepted")
}
