// Follows the loop of rolls in `reconstruct`, to compare its runs on a list of radii and on that
// list's first `count`.

part of ballpivot

proof fn rolls_start_alike(points: [Point], radii: [F64], count: Int, rolls: Int) {
  require 0 <= rolls <= count <= radii.size
  require reconstruct.given(points, radii).loop(2).reaches(rolls)
  require reconstruct.given(points, radii[..count]).loop(2).reaches(rolls)

  claim identical(
    reconstruct.given(points, radii).after(rolls).work,
    reconstruct.given(points, radii[..count]).after(rolls).work,
  )

  if rolls > 0 { rolls_start_alike(points, radii, count, rolls - 1) }
}

proof fn rolls_only_add(points: [Point], radii: [F64], count: Int, rolls: Int) {
  require 0 <= count <= rolls <= radii.size
  require reconstruct.given(points, radii).loop(2).reaches(rolls)

  spec earlier = reconstruct.given(points, radii).after(count).work
  claim reconstruct.given(points, radii).after(rolls).work.grew_from(earlier)

  if rolls > count { rolls_only_add(points, radii, count, rolls - 1) }
}
