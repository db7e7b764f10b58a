// Tests of `--carve`.
import vectors { vec3 }
import server/scenarios { read_file_bytes, run_command, write_file }
import ../main { with_tool }
import ../testing/command { mesh_of, named_in, openings_of, run_fuse, save_scans, saved_file }
import ../testing/scans {
  bench_scans, dome_scans, floor_and_clamp, floor_edge, level_rig, rough_depth, scan_of, spiral,
  square_floor,
}
import ../testing/shapes { Brick, distance_to_dome }

test "--carve takes away a clamp that two scans saw, and three saw through" with scenarios {
  with_tool(() => {
    ran = run_fuse(floor_and_clamp(3), "--carve")
    expect openings_of(ran) == [floor_edge]
    expect named_in(ran) == ["3.pgm 100.0%", "4.pgm 100.0%"]
  })
}

test "a clamp stands if as many scans saw it as saw through it" with scenarios {
  with_tool(() => {
    ran = run_fuse(floor_and_clamp(2), "--carve")
    expect openings_of(ran)
      == [floor_edge, "edge,-10.000,20.000,90.500,5.657,16.000,0.000,0.000,-1.000"]

    // They lose at the clamp's 25 points, and win at the floor's 81.
    expect named_in(ran) == ["0.pgm 23.6%", "1.pgm 23.6%"]
  })
}

test "a clamp stands where the scan that would outvote it has no readings" with scenarios {
  with_tool(() => {
    var scans = floor_and_clamp(3)
    for row in 0..10 { scans[2].depths[10 * row..10 * row + 5].fill(0) }
    ran = run_fuse(scans, "--carve")
    expect openings_of(ran)
      == [floor_edge, "edge,-11.000,20.000,90.500,4.472,12.000,0.000,0.000,-1.000"]
    expect named_in(ran) == ["3.pgm 40.0%", "4.pgm 40.0%", "0.pgm 14.2%", "1.pgm 14.2%"]
  })
}

test "readings outside the box vote, and if nothing is left both options are named" with scenarios {
  with_tool(() => {
    ran = run_fuse(floor_and_clamp(3), "--carve --box -50,0,80,50,50,95")
    expect ran.exit_code == 1 and ran.stdout == "" and read_file_bytes("out.ply") == none
    expect named_in(ran) == ["3.pgm 100.0%", "4.pgm 100.0%"]
    expect ran.stderr.ends_with("check --voxel and --min-scans, and --box, and --carve\n")
  })
}

test "there's no vote outside the box" with scenarios {
  with_tool(() => {
    ran = run_fuse(floor_and_clamp(3), "--carve --box -50,0,95,50,50,110")
    expect openings_of(ran) == [floor_edge] and named_in(ran).is_empty()
  })
}

test "scans are named as given, each on one line, after the warning and before the summary"
    with scenarios {
  with_tool(() => {
    scans = floor_and_clamp(3) + [scan_of(30, 30, rough_depth)]
    _ = save_scans(scans)
    write_file("a b\n.pgm", scans[3].encode())
    ran = run_command("fuse 0.pgm 1.pgm 2.pgm 'a b\n.pgm' ./4.pgm 5.pgm -o out.ply --carve")
    expect ran.exit_code == 0 and ran.stderr.lines()[0].contains("too steep")
    expect ran.stderr.lines()[1..] == [
      "scanfuse: ./4.pgm disagrees with other scans, and lost 100.0% of its votes",
      `scanfuse: a b\x0a.pgm disagrees with other scans, and lost 100.0% of its votes`,
      "289 vertices, 512 triangles, 0 holes, 1 edge",
    ]
  })
}

test "with --shrink, the shrunk scans vote" with scenarios {
  with_tool(() => {
    scans = List.filled_by(5, k => {
      eye = vec3(10.0 + 0.01 * F64(k), 20.0, 0.0)
      scan_of(30, 30, (x, y) => if k < 3 { rough_depth(x, y) } else { 9050 }, eye)
    })

    expect openings_of(run_fuse(scans, "--carve"))
      == ["edge,10.000,20.000,90.500,2.828,8.000,0.000,0.000,-1.000"]
    expect openings_of(run_fuse(scans, "--carve --shrink 3"))
      == ["edge,10.000,20.000,100.500,2.828,8.000,0.000,0.000,-1.000"]
  })
}

test "a dome comes out without its bench or its clamp, and the clamp's scans are named"
    with scenarios {
  set_time_limit(120s)
  with_tool(() => {
    ran = run_fuse(dome_scans(), "--carve --box -100,-100,5,100,100,100")
    expect openings_of(ran).map(line => line.cut(',').0) == ["cut"]
    expect named_in(ran).map(line => line.cut(' ').0).sorted() == ["2.pgm", "3.pgm", "5.pgm"]
    expect mesh_of(ran).vertices.all(at => distance_to_dome(at).abs() < 0.25)
  })
}

test "clean scans of a 40 mm block on a bench lose nothing to --carve, and none is named"
    with scenarios {
  set_time_limit(120s)
  brick = Brick {
    center: vec3(0.3, 0.6, 0.0),
    corner: vec3(20.0, 15.0, 20.4),
    turn: each(0.0, 0.5),
  }

  scans = bench_scans(spiral(24, 0.1), 120, 80.0, at => brick.distance(at))
  with_tool(() => {
    whole = (run_fuse(scans), saved_file())
    expect run_fuse(scans, "--carve") == whole.0 and saved_file() == whole.1
  })
}

test "two poses of 16 that are 5 mm off are named, and their skin goes unless it's inside"
    with scenarios {
  error = each(-5.0, 5.0)
  var scans =
    List.filled_by(16, k => square_floor(-10.0 + 0.01 * F64(k), if k < 2 { 6 } else { 10 }))
  for edit taken in scans[..2] { taken.camera.pose.at.z += error }
  with_tool(() => {
    expect mesh_of(run_fuse(scans)).vertices.any(at => at.z.is_near(100.5 + error, 0.01))
    ran = run_fuse(scans, "--carve")
    expect named_in(ran).map(line => line.cut(' ').0) == ["0.pgm", "1.pgm"]
    expect mesh_of(ran).vertices.all(at => at.z.is_near(100.5, 0.01)) == (error < 0.0)
  })
}

// README.md gives this limit.
test "one scan that's 3 voxels too deep can open a ball almost across, and not be named"
    with scenarios {
  set_time_limit(120s)
  var scans = level_rig(200, 0.5).scan(spiral(24), at => at.length() - 40.0)
  scans[0].camera.pose.at.z -= 3.0
  with_tool(() => {
    ran = run_fuse(scans, "--carve")
    widest = openings_of(ran)[0].split(',').list()
    expect widest is ["hole", _, _, _, "77.675", ..]
    expect openings_of(ran).size > 200 and named_in(ran).is_empty()
  })
}
