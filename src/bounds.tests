fn bounds_of(text: Str, voxel: Voxel) -> Bounds {
  (Corners.read(text) else panic("the box was refused")).on_grid(voxel)
}

test "each face moves inward to a plane of the grid" {
  expect bounds_of("-12.5,19,90.1,-8,22.9,110", 1.0)
    == Bounds { low: point(-12, 19, 91), high: point(-8, 22, 110) }
  expect bounds_of("-5,-1,0.5,-3,1,1.5", 2.0)
    == Bounds { low: point(-2, 0, 1), high: point(-2, 0, 0) }
}

test "a face within a millionth of a voxel of a plane is on it" {
  expect bounds_of("10.000009,10.000011,9.999991,19.999991,19.999989,20.000009", 10.0)
    == Bounds { low: point(1, 2, 1), high: point(2, 1, 2) }
}

test "a face that's typed on a plane stays there, at any voxel" (plane: i16, microns: u16) {
  size = Int(microns) + 1
  (low, high) = ("{plane * size}e-3", "{(Int(plane) + 1) * size}e-3")
  found = bounds_of([low, low, low, high, high, high].join(","), F64(size) / 1000.0)
  expect found.low == point(plane, plane, plane) and found.high == found.low.plus(point(1, 1, 1))
}

test "a box may be far beyond the grid's reach" {
  expect bounds_of("-1e308,-1e30,-1e9,1e308,1e30,1e9", each(0.001, 1000.0)) == everywhere
}
