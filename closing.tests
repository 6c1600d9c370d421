// Returns the faces at point 0 that join each of these points to the next.
fn fan(rim: [Int]) -> List<Face> {
  List.filled_by(rim.size - 1, i => Face { a: 0, b: rim[i], c: rim[i + 1] })
}

test "a wider border goes around the far side of the point's fan" {
  expect widened([1, 0, 2, 3], 1, fan([1, 4, 5, 2]).reversed()) == [2, 3, 1, 4, 5]
  expect widened([0, 2, 3, 1], 0, fan([1, 2])) == [2, 3, 1]
  expect widened([2, 3, 1, 0], 3, [Face { a: 4, b: 0, c: 1 }, Face { a: 4, b: 2, c: 0 }])
    == [2, 3, 1, 4]
}

test "there's none where holes touch, or where the point has a closed fan too" {
  expect widened([1, 0, 2, 3], 1, fan([1, 4]) + fan([5, 2])) is none
  expect widened([1, 0, 2, 3], 1, fan([1, 4, 2]) + fan([5, 6])) is none
  expect widened([1, 0, 2, 3], 1, fan([1, 4, 2]) + fan([5, 6, 7, 5])) is none
}
