// Facts about the faces that remain when points are given up.

part of patchwork

pub spec fn avoids(face: Face, is_marked: [Bool]) -> Bool {
  not (is_marked.get(face.a) == true
    or is_marked.get(face.b) == true
    or is_marked.get(face.c) == true)
}

pub spec fn avoiding(faces: [Face], is_marked: [Bool]) -> [Face] {
  faces.filter(face => avoids(face, is_marked))
}

pub spec fn lacking(faces: [Face], point: Int) -> [Face] {
  faces.filter(face => not face.has_corner(point))
}

proof fn marking_takes_faces(faces: [Face], before: [Bool], after: [Bool], point: Int) {
  require 0 <= point < before.size, after.size == before.size
  require every i, is_marked in after { is_marked == (before[i] or i == point) }

  claim avoiding(faces, after) == lacking(avoiding(faces, before), point)
}

proof fn filters_commute(faces: [Face], is_marked: [Bool], point: Int) {
  claim avoiding(having(faces, point), is_marked) == having(avoiding(faces, is_marked), point)
}

pub proof fn faces_split(faces: [Face], point: Int) {
  claim every from: Int, to: Int {
    net_along(faces, from, to)
      == net_along(having(faces, point), from, to) + net_along(lacking(faces, point), from, to)
  }
}
