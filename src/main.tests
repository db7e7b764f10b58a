// These tests run the real main on a simulated machine.
import vectors { vec3 }
import server/scenarios {
  CommandResult, check_all_or_nothing, read_file, read_file_bytes, run_command, write_file,
}
import ./scan { Scan }
import ./scanner
import ./testing/command {
  mesh_of, named_in, openings_of, refusal, run_fuse, save_scans, saved_file,
}
import ./testing/scans {
  ball_scans, bench_scans, dome_scans, floor_and_clamp, floor_edge, pair_of, rough_depth, scan_of,
  spiral, square_floor,
}
import ./testing/shapes { Brick, ball_center, ball_radius, distance_to_ball, distance_to_dome }

// Runs a scene on a simulated machine, where `run_command` runs the real main.
pub fn with_tool(scene: fn()) { scenarios.run(main, autostart: false, scene) }

// A scan with this in its header is read whole, and not in pieces.
pub const long_comment = "#" + "-".repeat(usual_header_bytes)

test "--carve takes away a clamp that two scans saw, and three saw through" with scenarios {
  with_tool(() => {
    ran = run_fuse(floor_and_clamp(3), "--carve")
    expect openings_of(ran) == [floor_edge]
    expect named_in(ran) == ["3.pgm 100.0%", "4.pgm 100.0%"]
  })
}

test "on a tie the clamp stands" with scenarios {
  with_tool(() => {
    ran = run_fuse(floor_and_clamp(2), "--carve")
    expect openings_of(ran)
      == [floor_edge, "edge,-10.000,20.000,90.500,5.657,16.000,0.000,0.000,-1.000"]

    // They lose at the clamp's 25 points, and win at the floor's 81.
    expect named_in(ran) == ["0.pgm 23.6%", "1.pgm 23.6%"]
  })
}

test "so it does where the third scan has no readings" with scenarios {
  with_tool(() => {
    var scans = floor_and_clamp(3)
    for row in 0..10 { scans[2].depths[10 * row..10 * row + 5].fill(0) }
    ran = run_fuse(scans, "--carve")
    expect openings_of(ran)
      == [floor_edge, "edge,-11.000,20.000,90.500,4.472,12.000,0.000,0.000,-1.000"]
    expect named_in(ran) == ["3.pgm 40.0%", "4.pgm 40.0%", "0.pgm 14.2%", "1.pgm 14.2%"]
  })
}

test "readings outside the box vote, and if nothing is left both options are named" with scenarios {
  with_tool(() => {
    ran = run_fuse(floor_and_clamp(3), "--carve --box -50,0,80,50,50,95")
    expect ran.exit_code == 1 and ran.stdout == "" and read_file_bytes("out.ply") == none
    expect named_in(ran) == ["3.pgm 100.0%", "4.pgm 100.0%"]
    expect ran.stderr.ends_with("check --voxel and --min-scans, and --box, and --carve\n")
  })
}

test "there's no vote outside the box" with scenarios {
  with_tool(() => {
    ran = run_fuse(floor_and_clamp(3), "--carve --box -50,0,95,50,50,110")
    expect openings_of(ran) == [floor_edge] and named_in(ran).is_empty()
  })
}

test "scans are named as given, each on one line, after the warning and before the summary"
    with scenarios {
  with_tool(() => {
    scans = floor_and_clamp(3) + [scan_of(30, 30, rough_depth)]
    _ = save_scans(scans)
    write_file("a b\n.pgm", scans[3].encode())
    ran = run_command("fuse 0.pgm 1.pgm 2.pgm 'a b\n.pgm' ./4.pgm 5.pgm -o out.ply --carve")
    expect ran.exit_code == 0 and ran.stderr.lines()[0].contains("too steep")
    expect ran.stderr.lines()[1..] == [
      "scanfuse: ./4.pgm disagrees with other scans, and lost 100.0% of its votes",
      `scanfuse: a b\x0a.pgm disagrees with other scans, and lost 100.0% of its votes`,
      "289 vertices, 512 triangles, 0 holes, 1 edge",
    ]
  })
}

test "with --shrink, the shrunk scans vote" with scenarios {
  with_tool(() => {
    scans = List.filled_by(5, k => {
      eye = vec3(10.0 + 0.01 * F64(k), 20.0, 0.0)
      scan_of(30, 30, (x, y) => if k < 3 { rough_depth(x, y) } else { 9050 }, eye)
    })

    expect openings_of(run_fuse(scans, "--carve"))
      == ["edge,10.000,20.000,90.500,2.828,8.000,0.000,0.000,-1.000"]
    expect openings_of(run_fuse(scans, "--carve --shrink 3"))
      == ["edge,10.000,20.000,100.500,2.828,8.000,0.000,0.000,-1.000"]
  })
}

test "a dome comes out without its bench or its clamp, and the clamp's scans are named"
    with scenarios {
  set_time_limit(120s)
  with_tool(() => {
    ran = run_fuse(dome_scans(), "--carve --box -100,-100,5,100,100,100")
    expect openings_of(ran).map(line => line.cut(',').0) == ["cut"]
    expect named_in(ran).map(line => line.cut(' ').0).sorted() == ["2.pgm", "3.pgm", "5.pgm"]
    expect mesh_of(ran).vertices.all(at => distance_to_dome(at).abs() < 0.25)
  })
}

test "clean scans of a 40 mm block on a bench lose nothing to --carve, and none is named"
    with scenarios {
  set_time_limit(120s)
  brick = Brick {
    center: vec3(0.3, 0.6, 0.0),
    corner: vec3(20.0, 15.0, 20.4),
    turn: each(0.0, 0.5),
  }

  scans = bench_scans(spiral(24, 0.1), 120, 80.0, at => brick.distance(at))
  with_tool(() => {
    whole = (run_fuse(scans), saved_file())
    expect run_fuse(scans, "--carve") == whole.0 and saved_file() == whole.1
  })
}

test "two poses of 16 that are 5 mm off are named, and their skin goes unless it's inside"
    with scenarios {
  error = each(-5.0, 5.0)
  var scans =
    List.filled_by(16, k => square_floor(-10.0 + 0.01 * F64(k), if k < 2 { 6 } else { 10 }))
  for edit taken in scans[..2] { taken.camera.pose.at.z += error }
  with_tool(() => {
    expect mesh_of(run_fuse(scans)).vertices.any(at => at.z.is_near(100.5 + error, 0.01))
    ran = run_fuse(scans, "--carve")
    expect named_in(ran).map(line => line.cut(' ').0) == ["0.pgm", "1.pgm"]
    expect mesh_of(ran).vertices.all(at => at.z.is_near(100.5, 0.01)) == (error < 0.0)
  })
}

test "--mirror lists the image's openings, with the usual summary" with scenarios {
  (plane, opening) = each(
    ("x=0", "edge,10.000,20.000,100.500,11.314,32.000,0.000,0.000,-1.000"),
    ("y=250", "edge,-10.000,480.000,100.500,11.314,32.000,0.000,0.000,-1.000"),
    ("z=50.1", "edge,-10.000,20.000,-0.300,11.314,32.000,0.000,0.000,1.000"),
    ("x=-5", "edge,0.000,20.000,100.500,11.314,32.000,0.000,0.000,-1.000"),
    ("x=1e5", "edge,200010.000,20.000,100.500,11.314,32.000,0.000,0.000,-1.000"),
  )

  with_tool(() => {
    expect run_fuse(pair_of(square_floor()), "--mirror {plane}") == CommandResult {
      stdout: "kind,x,y,z,width,rim_length,facing_x,facing_y,facing_z\n{opening}\n",
      stderr: "289 vertices, 512 triangles, 0 holes, 1 edge\n",
    }
  })
}

test "a mirrored ball is closed, in its image's place and facing outward" with scenarios {
  (plane, center) = each(
    ("x=0", vec3(-0.3, -0.6, 0.9)),
    ("y=250", vec3(0.3, 500.6, 0.9)),
    ("z=-12000.3", vec3(0.3, -0.6, -24_001.5)),
  )

  with_tool(() => {
    model = mesh_of(run_fuse(ball_scans(20, 32), "--voxel 0.5 --mirror {plane}"))
    expect model.vertices.size - model.triangles.size / 2 == 2
    expect model.vertices.all(at => (at - center).length().is_near(ball_radius, 0.075))
    for triangle in model.triangles {
      expect model.normal(triangle).dot(model.vertices[triangle[0]] - center) > 0.0
    }
  })
}

test "with --mirror, the box is where the part was scanned, and a cut stays one" with scenarios {
  with_tool(() => {
    ran = run_fuse(pair_of(square_floor()), "--box -12.5,19,90,-8,22.9,110 --mirror y=-2.25")
    expect openings_of(ran) == ["cut,-10.000,-25.000,100.500,5.000,14.000,0.000,0.000,-1.000"]
    expect ran.stderr == "63 vertices, 96 triangles, 0 holes, 0 edges, 1 cut\n"
  })
}

test "--mirror keeps the openings' order, the named scans and the warning" with scenarios {
  with_tool(() => {
    ran = run_fuse(floor_and_clamp(2), "--carve --mirror z=0")
    expect named_in(ran) == ["0.pgm 23.6%", "1.pgm 23.6%"]
    expect openings_of(ran) == [
      "edge,-10.000,20.000,-100.500,11.314,32.000,0.000,0.000,1.000",
      "edge,-10.000,20.000,-90.500,5.657,16.000,0.000,0.000,1.000",
    ]

    scans = floor_and_clamp(3) + [scan_of(30, 30, rough_depth)]
    usual = run_fuse(scans, "--carve").stderr
    expect usual.contains("too steep") and run_fuse(scans, "--carve --mirror x=7").stderr == usual
  })
}

test "if --mirror is given twice, only the last plane counts" with scenarios {
  with_tool(() => {
    ran = run_fuse(pair_of(square_floor()), "--mirror x=0 --mirror y=250")
    expect openings_of(ran) == ["edge,-10.000,480.000,100.500,11.314,32.000,0.000,0.000,-1.000"]
    expect ran.stderr == "289 vertices, 512 triangles, 0 holes, 1 edge\n"
  })
}

test "a plane so distant that a floor's vertices would merge is refused" with scenarios {
  with_tool(() => {
    ran = run_fuse(pair_of(square_floor()), "--mirror x=1e7")
    expect ran.exit_code == 2 and ran.stdout == "" and ran.stderr.contains("--mirror")
  })
}

test "--mirror takes only an axis and a finite number" with scenarios {
  with_tool(() => {
    planes = [
      "w=0", "x", "x=nan", "x=inf", "x=-inf", "x=1e999", "x=", "=0", "X=0", "xy=0", "x=1=2",
      "x=1mm", "x=1,y=2", "'x= 1'", "''", "",
    ]

    for plane in planes {
      ran = run_fuse(pair_of(square_floor()), "--mirror {plane}")
      expect ran.exit_code == 2 and ran.stdout == "" and ran.stderr.lines()[0].contains("--mirror")
    }

    expect read_file_bytes("out.ply") == none
  })
}

test "a plane that's too distant for the file is refused, and the last mesh is left alone"
    with scenarios {
  with_tool(() => {
    scans = ball_scans(5, 20)
    write_file("out.ply", "the last mesh")
    for plane in ["x=33000", "y=-1e6", "z=1e39", "x=1.7e308"] {
      expect run_fuse(scans, "--mirror {plane}") == refusal(
        2,
        "--mirror puts the mesh too far from the origin for the file to keep its shape; "
          + "use a nearer plane, or raise --voxel",
      )
    }

    expect read_file("out.ply") == "the last mesh"
  })
}

test "the order of the scans changes nothing that's written" with scenarios {
  with_tool(() => {
    names = save_scans(ball_scans(5, 20))
    forward = (run_command("fuse {names.join(" ")} -o out.ply"), saved_file())
    backward = (run_command("fuse {names.reversed().join(" ")} -o out.ply"), saved_file())
    expect forward.0.exit_code == 0 and forward == backward
  })
}

test "a scan is the same whether it's read in pieces or, for its long header, whole"
    with scenarios {
  with_tool(() => {
    file = scanner
      .capture(
        scanner.aim(vec3(0.0, 0.0, 80.0), ball_center, 14.0, 300, 300),
        distance_to_ball,
        _ => true,
      )
      .encode()
    expect file.size > piece_bytes
    write_file("short.pgm", file)
    write_file("long.pgm", concat(["P5 ", long_comment, file[2..]]))
    expect run_command("fuse short.pgm --min-scans 1 -o out.ply").exit_code == 0
    expect run_command("fuse long.pgm short.pgm -o out.ply")
      == refusal(2, "long.pgm and short.pgm are the same scan")
  })
}

test "a scan that's given twice isn't taken for two" with scenarios {
  with_tool(() => {
    scans = ball_scans(2, 12)
    expect run_fuse([scans[0], scans[1], scans[0]])
      == refusal(2, "0.pgm and 2.pgm are the same scan")
  })
}

test "a copy of a scan with its last row cut off counts as another scan" with scenarios {
  whole = square_floor()
  shorter = Scan {
    ..whole,
    camera: Camera { ..whole.camera, height: 9 },
    depths: whole.depths[..90],
  }

  with_tool(() => {
    ran = run_fuse([whole, shorter])
    expect openings_of(ran) == ["edge,-10.000,19.500,100.500,10.630,30.000,0.000,0.000,-1.000"]
    expect ran.stderr == "255 vertices, 448 triangles, 0 holes, 1 edge\n"
    expect run_fuse([whole, whole]) == refusal(2, "0.pgm and 1.pgm are the same scan")
  })
}

test "scans from one place are different if one pixel is, or if their readings are moved"
    with scenarios {
  with_tool(() => {
    var first = ball_scans(1, 24)[0]
    first.depths[..48].fill(0)
    var second = first
    if each(true, false) { second.depths[300] += 1 } else { second.depths.rotate_left(24) }
    expect run_fuse([first, second]).exit_code == 0
  })
}

test "with too little evidence, the last mesh is left alone" with scenarios {
  with_tool(() => {
    write_file("out.ply", "the last mesh")
    expect run_fuse(ball_scans(1, 12)) == refusal(
      1,
      "the scans give too little evidence for any surface; check --voxel and --min-scans",
    )
    expect read_file("out.ply") == "the last mesh"
  })
}

test "bad input is named, and nothing is saved" with scenarios {
  with_tool(() => {
    _ = save_scans(ball_scans(1, 12))
    write_file("notes.txt", "hello")
    expect run_command("fuse 0.pgm gone.pgm -o out.ply")
      == refusal(2, "gone.pgm: no such file or folder")
    expect run_command("fuse 0.pgm notes.txt -o out.ply")
      == refusal(2, "notes.txt: it isn't a binary PGM picture")
    expect run_command("fuse 0.pgm -o out.ply --voxel 0.001")
      == refusal(2, "0.pgm: it's over 32000 voxels from the origin; raise --voxel")
    for option in ["--voxel 0", "--voxel nan", "--min-scans 0", "--threads 0"] {
      expect run_command("fuse 0.pgm -o out.ply {option}").exit_code == 2
    }

    expect read_file_bytes("out.ply") == none
  })
}

test "the mesh never replaces a scan" with scenarios {
  with_tool(() => {
    file = ball_scans(1, 12)[0].encode()
    for name in ["0.pgm", "odd.ply"] { write_file(name, file) }
    expect run_command("fuse --min-scans 1 -o 0.pgm odd.ply")
      == refusal(2, "--out has to name a .ply file")
    expect run_command("fuse --min-scans 1 -o odd.ply ./odd.ply")
      == refusal(2, "--out is the scan ./odd.ply")
    expect read_file_bytes("0.pgm") == file and read_file_bytes("odd.ply") == file
  })
}

test "whichever scans are fused, and wherever the mesh goes, every scan is kept" with scenarios {
  with_tool(() => {
    names = ["a.pgm", "b.ply", "c.PLY"]
    preamble = each("", " \n", "{long_comment}\n")
    files = ball_scans(names.size, 8).map(taken => concat([preamble, taken.encode()]))
    for index, name in names { write_file(name, files[index]) }

    listed = each("a.pgm", "b.ply", "a.pgm c.PLY")
    out = each("a.pgm", "b.ply", "./c.PLY", "new.ply")

    // The second run finds what the first one saved.
    for _ in 0..2 {
      ran = run_command("fuse {listed} --min-scans 1 --voxel 3 -o {out}")
      for index, name in names { expect read_file_bytes(name) == files[index] }
      expect ran.exit_code == if out == "new.ply" { 0 } else { 2 }
    }
  })
}

test "a mesh that can't be saved is reported" with scenarios {
  with_tool(() => {
    _ = save_scans(ball_scans(1, 12))
    expect run_command("fuse 0.pgm --min-scans 1 -o gone/out.ply")
      == refusal(3, "gone/out.ply: no such file or folder")
  })
}

test "whatever fails, the mesh is the old one or the new one" with scenarios {
  with_tool(() => {
    _ = save_scans(ball_scans(1, 8))
    write_file("out.ply", "the last mesh")
    check_all_or_nothing("fuse 0.pgm --min-scans 1 --voxel 3 -o out.ply")
  })
}

test "sample writes scans that can be read" with scenarios {
  with_tool(() => {
    expect run_command("sample --out scans --scans 1001 --pixels 8").exit_code == 2
    expect run_command("sample --out scans --scans 2 --pixels 8") == CommandResult {}
    for name in ["cover-000.pgm", "cover-001.pgm"] {
      file = read_file_bytes("scans/{name}") else panic("{name} is missing")
      expect file[scan.parse(file, file.size).size..].any(byte => byte != 0)
    }
  })
}

test "sample never replaces a scan" with scenarios {
  with_tool(() => {
    write_file("cover-000.pgm", "a real scan")
    ran = run_command("sample --out . --scans 1 --pixels 8")
    expect ran.exit_code == 3 and ran.stdout == "" and ran.stderr.contains("cover-000.pgm")
    expect read_file("cover-000.pgm") == "a real scan"
  })
}
