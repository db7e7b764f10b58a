import vectors { vec3 }

expect Mirror.read("y=250") == Mirror { axis: :y, at: 250.0 }
expect Mirror.read("x=-2.25") == Mirror { axis: :x, at: -2.25 }
expect Mirror.read("z=+1e3") == Mirror { axis: :z, at: 1000.0 }

test "a point goes as far beyond the plane, and a direction only turns around" {
  (axis, image, turned) = each(
    (Axis.x, vec3(510.0, 40.0, 300.0), vec3(10.0, 40.0, 300.0)),
    (Axis.y, vec3(-10.0, 460.0, 300.0), vec3(-10.0, -40.0, 300.0)),
    (Axis.z, vec3(-10.0, 40.0, 200.0), vec3(-10.0, 40.0, -300.0)),
  )

  plane = Mirror { axis, at: 250.0 }
  expect plane.image(vec3(-10.0, 40.0, 300.0)) == image
  expect plane.turn(vec3(-10.0, 40.0, 300.0)) == turned
}
