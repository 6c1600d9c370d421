import ./surfaces { face }

test "an edge takes a second face only if it runs the other way, and never a third" {
  var mesh = Mesh.new(5)
  expect mesh.add(face(0, 1, 2))
  expect not mesh.add(each(face(0, 1, 3), face(3, 0, 1), face(1, 3, 0)))
  expect mesh.add(face(1, 0, 3))
  expect not mesh.add(each(face(0, 1, 4), face(1, 0, 4)))
  expect mesh.faces == [face(0, 1, 2), face(1, 0, 3)]
  expect mesh.unreached() == [4]
  expect mesh.missing_edges().sorted() == [(0, 2), (1, 3), (2, 1), (3, 0)]
}

test "a point is enclosed once faces go all the way around it" {
  var mesh = Mesh.new(4)
  for each_face in [face(0, 1, 2), face(0, 2, 3), face(0, 3, 1)] {
    expect not mesh.is_enclosed(0)
    expect mesh.add(each_face)
  }

  expect mesh.is_enclosed(0) and not mesh.is_enclosed(1)
}
