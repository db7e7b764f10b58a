import ./plain
import ./scan { Camera }
import ./testing/scans { floor_scan, picture_of }
import ./testing/scenes { any_scene }

// Returns the depth and the facing at one of the scan's own columns and rows.
fn Picture.at(self, column: Int, row: Int) -> (u16, u8) {
  (x, y) = (column - @left, row - @top)
  if not (0 <= x < @width and 0 <= y < @height) { return (0, 0) }
  (@depths[y * @width + x], @facings[y * @width + x])
}

test "a picture has all of its scan's depths, and the plain version's facings" (seed: u64) {
  scene = any_scene(seed)
  for taken in scene.scans {
    picture = picture_of(taken, scene.voxel)
    Camera { width, height, .. } = taken.camera
    for row in -1..=height {
      for column in -1..=width + lanes {
        is_pixel = 0 <= column < width and 0 <= row < height
        is_patch = is_pixel and column < width - 1 and row < height - 1
        (depth, facing) = picture.at(column, row)
        expect depth == if is_pixel { taken.depths[row * width + column] } else { 0 }
        expect facing == if is_patch { plain.facing(taken, scene.voxel, column, row) } else { 0 }
      }
    }
  }
}

test "only the pixels around the readings are kept" {
  var floor = floor_scan(0.0)
  floor.depths.fill(0)
  expect picture_of(floor).depths.size == 3 * lanes

  // One of these has only a high byte, and the other only a low one.
  floor.depths[5 * 24 + 7] = 256
  floor.depths[8 * 24 + 9] = 1
  picture = picture_of(floor)
  expect (picture.left, picture.top, picture.width, picture.height) == (6, 4, lanes, 6)
}

test "a glancing scan is no evidence" {
  expect picture_of(floor_scan(80.0)).facings.all(facing => facing == 0)
}

test "pixels that are more than 8 voxels apart are no evidence" {
  expect picture_of(floor_scan(0.0), 0.13).facings.any(facing => facing > 0)
  expect picture_of(floor_scan(0.0), 0.12).facings.all(facing => facing == 0)
}

test "a missing or stray pixel spoils the four patches around it, and no others" {
  var floor = floor_scan(0.0)
  floor.depths[5 * 24 + 7] = each(0, 9000, 11_000)
  picture = picture_of(floor)
  for patch in 0..floor.depths.size {
    (row, column) = (patch / 24, patch % 24)
    is_last = row == 19 or column == 23
    expect (picture.at(column, row).1 == 0) == (is_last or (4 <= row <= 5 and 6 <= column <= 7))
  }
}
