// Builds a triangle surface over a cloud of points, by rolling a ball over them.

pub module

import ./geometry

pub type Point = geometry.Point
pub type Face = geometry.Face
