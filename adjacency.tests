import ./surfaces { face }

test "the faces along a ring are those that run along its edges the other way" {
  index = FaceIndex.of([face(0, 1, 2), face(2, 1, 3), face(3, 4, 2)], 5)
  adjacency = Adjacency.of(index)
  expect adjacency.across(2, 1) == 0 and adjacency.across(0, 1) is none
  expect adjacency.along([2, 1, 3]) == [0, 2]
    and adjacency.along([0, 2, 4, 3, 1]) == [0, 2, 2, 1, 0]
}
