fn scan_ball(reflects: fn(Vec3<F64>) -> Bool) -> Scan {
  camera = aim(vec3(0.0, 0.0, 100.0), Vec3.zero(), 60.0, 3, 3)
  capture(camera, point => point.length() - 10.0, reflects)
}

test "only the middle pixel meets a small ball, 90 mm away" {
  expect scan_ball(_ => true).depths == [0, 0, 0, 0, 4500, 0, 0, 0, 0]
}

test "a place that doesn't reflect gives no reading" {
  expect scan_ball(point => point.z < 9.0).depths.all(depth => depth == 0)
}

test "noise moves readings a little, and makes no new ones" {
  var noisy = scan_ball(_ => true)
  add_noise(edit noisy, 0.5, 1)
  expect noisy.depths[4] != 4500 and 4400 < noisy.depths[4] < 4600
  expect noisy.depths.count(depth => depth != 0) == 1
}
