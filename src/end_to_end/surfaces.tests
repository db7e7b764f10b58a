// Tests that the saved mesh is where the part is, and only where the scans give evidence.
import vectors { Vec3, vec3 }
import server/scenarios
import ../main { with_tool }
import ../scan { Scan }
import ../scanner
import ../testing/command { mesh_of, openings_of, run_fuse }
import ../testing/scans { Rig, ball_scans, floor_edge, level_rig, spiral, square_floor, with_noise }
import ../testing/shapes {
  ball_center, distance_to_ball, distance_to_box, distance_to_bracket, distance_to_drilled_plate,
  distance_to_slotted_plate,
}

// A scan of a shape that's near the origin, which takes in 20 mm.
fn scan_from(eye: Vec3<F64>, distance: fn(Vec3<F64>) -> F64) -> Scan {
  scanner.capture(scanner.aim(eye, Vec3.zero(), 20.0, 40, 40), distance, _ => true)
}

// A sheet that's 12 mm square and 1 mm thick, with nothing behind it.
const sheet_center = vec3(0.2, 0.3, 0.1)

fn distance_to_sheet(at: Vec3<F64>) -> F64 {
  distance_to_box(at - sheet_center, vec3(6.0, 6.0, 0.5))
}

fn distance_to_block(at: Vec3<F64>) -> F64 {
  distance_to_box(at - sheet_center, vec3(5.5, 5.5, 5.5))
}

test "a ball comes out closed, in its place and facing outward" with scenarios {
  voxel = each(0.5, 1.0)
  with_tool(() => {
    model = mesh_of(run_fuse(ball_scans(20, 32), "--voxel {voxel}"))
    expect model.vertices.size - model.triangles.size / 2 == 2  // This is Euler's formula.
    expect model.vertices.all(at => distance_to_ball(at).abs() < 0.15 * voxel)
    for triangle in model.triangles {
      expect model.normal(triangle).dot(model.vertices[triangle[0]] - ball_center) > 0.0
    }
  })
}

test "gaps in the evidence are listed, and more scans close them" with scenarios {
  with_tool(() => {
    sparse = run_fuse(ball_scans(14, 32), "--voxel 0.5")
    expect sparse.stderr == "8,104 vertices, 16,192 triangles, 4 holes, 0 edges\n"
    expect sparse.stdout.lines().map(line => line.cut(',').0)
      == ["kind", "hole", "hole", "hole", "hole"]
    dense = run_fuse(ball_scans(20, 32), "--voxel 0.5")
    expect dense.stdout.lines().size == 1
  })
}

test "averaging takes out most of the scans' noise" with scenarios {
  with_tool(() => {
    floor = scan_from(vec3(0.0, 0.0, 100.0), at => at.z - 0.4)
    errors = mesh_of(run_fuse(with_noise(List.filled(16, floor), 0.1))).vertices
      .map(at => (at.z - 0.4).abs())
    expect errors.sum() / F64(errors.size) < 0.03
  })
}

test "a thin wall that's scanned from both sides keeps its thickness" with scenarios {
  middle = each(0.0, 0.3, 0.5)
  with_tool(() => {
    eyes = [
      vec3(9.0, 0.0, 99.0),
      vec3(0.0, 9.0, 99.0),
      vec3(9.0, 0.0, -99.0),
      vec3(0.0, 9.0, -99.0),
    ]
    model = mesh_of(run_fuse(eyes.map(eye => scan_from(eye, at => (at.z - middle).abs() - 0.75))))
    heights = model.vertices.filter(at => at.xy().length() < 8.0).map(at => at.z - middle)
    expect heights.any(z => z > 0.0) and heights.any(z => z < 0.0)
    expect heights.all(z => z.abs().is_near(0.75, 0.25))
  })
}

test "a thin wall with many more scans of its front than of its back keeps its thickness"
    with scenarios {
  with_tool(() => {
    eyes = spiral(40, 0.9).map(direction => direction * 100.0)
      + [vec3(9.0, 0.0, -99.0), vec3(0.0, 9.0, -99.0)]
    model = mesh_of(run_fuse(eyes.map(eye => scan_from(eye, at => (at.z - 0.3).abs() - 0.75))))
    heights = model.vertices.filter(at => at.xy().length() < 8.0).map(at => at.z - 0.3)
    expect heights.max() is some(front) and front.is_near(0.75, 0.25)
    expect heights.min() is some(back) and back.is_near(-0.75, 0.25)
  })
}

test "the scans of a thin wall's front are no evidence for its back" with scenarios {
  with_tool(() => {
    eyes = [vec3(9.0, 0.0, 99.0), vec3(0.0, 9.0, 99.0), vec3(0.0, 9.0, -99.0)]
    model = mesh_of(run_fuse(eyes.map(eye => scan_from(eye, at => (at.z - 0.3).abs() - 0.75))))
    expect model.vertices.all(at => at.z.is_near(1.05, 0.25))
  })
}

test "a thin sheet's mesh is on its faces, and within half a voxel of its free edge"
    with scenarios {
  set_time_limit(120s)
  (count, voxel) = each((6, 1.0), (24, 0.5), (24, 1.0), (60, 0.5), (60, 1.0))
  with_tool(() => {
    scans = Rig { side: 110, span: 22.0 }.scan(spiral(count), distance_to_sheet)
    vertices = mesh_of(run_fuse(scans, "--voxel {voxel}")).vertices
    expect vertices.all(at => distance_to_sheet(at).abs() < voxel / 2.0)

    faces = vertices.filter(at => max(at.x.abs(), at.y.abs()) < 6.0 - 3.0 * voxel)
    expect faces.any(at => at.z > 0.5) and faces.any(at => at.z < -0.3)
    expect faces.all(at => distance_to_sheet(at).abs() < 0.15 * voxel)
  })
}

test "a solid block comes out closed, with nothing in the air beside its edges" with scenarios {
  set_time_limit(120s)
  with_tool(() => {
    model = mesh_of(run_fuse(Rig { side: 44, span: 22.0 }.scan(spiral(60), distance_to_block)))
    expect model.vertices.all(at => distance_to_block(at).abs() < 0.5)
    expect model.vertices.size - model.triangles.size / 2 == 2
  })
}

test "a bolt hole goes through its plate" with scenarios {
  set_time_limit(120s)
  with_tool(() => {
    model = mesh_of(
      run_fuse(level_rig(100, 0.5).scan(spiral(60), at => distance_to_drilled_plate(at, 15.0)))
    )
    expect model.vertices.all(at => distance_to_drilled_plate(at, 15.0).abs() <= 1.2)
    expect model.vertices.any(at => at.xy().length() < 2.2 and at.z.abs() < 0.5)
  })
}

test "a long slot goes through its plate" with scenarios {
  set_time_limit(120s)
  with_tool(() => {
    model = mesh_of(
      run_fuse(
        level_rig(150, 0.5).scan(spiral(60), at => distance_to_slotted_plate(at, 25.0, 30.0))
      )
    )
    expect model.vertices.all(at => distance_to_slotted_plate(at, 25.0, 30.0).abs() <= 1.2)
    expect model.vertices.any(at => at.xy().length() < 1.7 and at.z.abs() < 0.5)
  })
}

test "a box in the middle of a bolt hole or a slot has nothing in it" with scenarios {
  (is_slot, count, box) = each((false, 50, "0,0,-2,1,1,2"), (true, 26, "-1,0,-2,2,1,2"))
  middle = vec3(0.5, 0.5, 0.0)
  rig = Rig { ..level_rig(16, 0.5), target: middle, range: 25.0 }
  scans = rig.scan(spiral(count), at => if is_slot {
    distance_to_slotted_plate(at - middle, 25.0, 30.0)
  } else {
    distance_to_drilled_plate(at - middle, 15.0)
  })

  with_tool(() => {
    ran = run_fuse(scans, "--box {box}")
    expect ran.exit_code == 1 and ran.stdout == "" and ran.stderr.contains("--box")
  })
}

test "an angle bracket that's turned 45 degrees comes out closed" with scenarios {
  set_time_limit(120s)
  scans = level_rig(150, 0.5).scan(spiral(60), at => {
    distance_to_bracket(
      vec3(at.x + at.y, at.y - at.x, at.z * F64(2).sqrt()) / F64(2).sqrt(),
      26.0,
      30.0,
    )
  })

  with_tool(() => { expect openings_of(run_fuse(scans)).is_empty() })
}

test "there's a surface only where enough scans overlap" with scenarios {
  (min_scans, low, high) = each((1, -9.0, 9.0), (2, -3.0, 3.0))
  with_tool(() => {
    camera = scanner.aim(vec3(0.0, 0.0, 100.0), Vec3.zero(), 30.0, 60, 60)
    left = scanner.capture(camera, at => at.z - 0.4, at => -9.0 < at.x < 3.0)
    right = scanner.capture(camera, at => at.z - 0.4, at => -3.0 < at.x < 9.0)
    xs = mesh_of(run_fuse([left, right], "--min-scans {min_scans}")).vertices.map(at => at.x)
    expect xs.all(x => low <= x <= high)
    expect xs.any(x => x <= low + 1.0) and xs.any(x => x >= high - 1.0)
  })
}

test "one scan makes a surface at --min-scans 1" with scenarios {
  scans = [square_floor()]
  with_tool(() => {
    ran = run_fuse(scans, "--min-scans 1 --threads 3")
    expect openings_of(ran) == [floor_edge]
    expect ran.stderr == "289 vertices, 512 triangles, 0 holes, 1 edge\n"
  })
}

test "no wall is made up between a near edge and what's behind it" with scenarios {
  with_tool(() => {
    // A thin shelf at z = 12 covers the half of the floor where x is negative.
    scans = [vec3(0.0, 0.0, 100.0), vec3(-5.0, 3.0, 100.0)].map(eye => {
      scan_from(eye, at => min(at.z, max((at.z - 12.0).abs() - 0.1, at.x)))
    })

    heights = mesh_of(run_fuse(scans)).vertices.map(at => at.z)
    expect heights.any(z => z > 6.0) and heights.any(z => z < 6.0)
    expect heights.all(z => z.is_near(0.0, 0.1) or z.is_near(12.1, 0.1))
  })
}
