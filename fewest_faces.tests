test "a negative number of faces is refused, and named" {
  count = each(-1, Int.min_value())
  _ = FewestFaces(count) catch e {
    expect e.fewest == count and "{e}" == "the fewest faces, {count}, isn't a number of 0 or more"
    return
  }

  panic("the number was accepted")
}
