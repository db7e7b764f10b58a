import ./plain
import ./testing/fields { field_from, tangle }

fn has(rows: Rows, at: Point) -> Bool { (rows[row_index(at.y, at.z)] >> (at.x + 1)) & 1 == 1 }

test "a halo has its neighbors' borders, and nothing where a block is missing" {
  samples = tangle(u64(each(0..4)), each(3, 18))
  center = each(point(0, 0, 0), point(-1, 0, -1))
  halo = gather(field_from(samples), center)
  grid.each_point(point(-1, -1, -1), point(17, 17, 17), at => {
    sample = samples.get(center.times(block_side).plus(at))
    expect has(halo.inside, at) == (sample is some(value) and value < 0)
    expect has(halo.outside, at) == (sample is some(value) and value >= 0)
  })
}

test "the masks find the same cubes as a look at each corner" {
  samples = tangle(u64(each(0..6)), 18)
  halo = gather(field_from(samples), point(0, 0, 0))
  expect halo.cut_cubes.any(row => row != 0)
  grid.each_point(point(-1, -1, -1), point(16, 16, 16), cube => {
    inside = plain.inside_corners(samples, cube)
    expect halo.is_known(cube) == (inside is not none)
    expect has(halo.cut_cubes, cube) == (inside is some(set) and 0 < set < 255)
    if inside is some(set) {
      expect halo.inside_corners(row_index(cube.y, cube.z), cube.x) == set
    }
  })
}

test "a crossing's ends are found across borders, even where no cube is known" {
  samples = tangle(u64(each(0..4)), 18)
  field = field_from(samples)
  block = field.find(point(0, 0, 0)) else panic("the tangle fills this block")
  ends = gather(field, block.at).crossing_ends(block)
  grid.each_point(point(0, 0, 0), point(15, 15, 15), at => {
    is_end = same_and_adjacent.any(step => {
      samples.get(at) is some(here)
        and samples.get(at.plus(step)) is some(there)
        and (here < 0) != (there < 0)
    })

    expect ends.has(grid.index_in_block(at.x, at.y, at.z)) == is_end
  })
}
