import ./shapes { field_from, tangle }

test "a halo has its neighbors' borders, and nothing where a block is missing" {
  samples = tangle(u64(each(0..4)), each(3, 10))
  center = each(point(0, 0, 0), point(-1, 0, -1))
  halo = gather(field_from(samples), center)
  grid.each_point(point(-1, -1, -1), point(9, 9, 9), at => {
    expect halo.sample(at) == (samples.get(center.times(block_side).plus(at)) else unknown)
  })
}

test "the masks find the same cubes as a look at each corner" {
  halo = gather(field_from(tangle(u64(each(0..6)), 10)), point(0, 0, 0))
  var expected = List<(Point, u8)>(), found = List<(Point, u8)>()
  grid.each_point(point(-1, -1, -1), point(8, 8, 8), cube => {
    values = List.filled_by(8, corner => halo.sample(cube.plus(tetrahedra.offset(u8(corner)))))
    expect halo.is_known(cube) == not values.has(unknown)
    inside = List.filled_by(8, corner => if values[corner] < 0 { 1 << corner } else { 0 }).sum()
    if not values.has(unknown) and 0 < inside < 255 and max(cube.x, max(cube.y, cube.z)) < 8 {
      expected.push((cube, u8(inside)))
    }
  })

  halo.each_cut_cube((cube, inside) => found.push((cube, inside)))
  expect found.size > 0 and found == expected
}
