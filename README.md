# ballpivot
A Stet package that builds a triangle surface over a cloud of points, by rolling a ball over them.
