// Tests of the files that the command reads and writes. Its other tests are in end_to_end/.
import vectors { vec3 }
import server/scenarios {
  CommandResult, check_all_or_nothing, read_file, read_file_bytes, run_command, write_file,
}
import ./scan { Scan }
import ./scanner
import ./testing/command { openings_of, refusal, run_fuse, save_scans, saved_file }
import ./testing/scans { ball_scans, square_floor }
import ./testing/shapes { ball_center, distance_to_ball }

// Runs a scene on a simulated machine, where `run_command` runs the real main.
pub fn with_tool(scene: fn()) { scenarios.run(main, autostart: false, scene) }

// A scan with this in its header is read whole, and not in pieces.
pub const long_comment = "#" + "-".repeat(usual_header_bytes)

test "the order of the scans changes nothing that's written" with scenarios {
  with_tool(() => {
    names = save_scans(ball_scans(5, 20))
    forward = (run_command("fuse {names.join(" ")} -o out.ply"), saved_file())
    backward = (run_command("fuse {names.reversed().join(" ")} -o out.ply"), saved_file())
    expect forward.0.exit_code == 0 and forward == backward
  })
}

test "a scan is the same whether it's read in pieces or, for its long header, whole"
    with scenarios {
  with_tool(() => {
    file = scanner
      .capture(
        scanner.aim(vec3(0.0, 0.0, 80.0), ball_center, 14.0, 300, 300),
        distance_to_ball,
        _ => true,
      )
      .encode()
    expect file.size > piece_bytes
    write_file("short.pgm", file)
    write_file("long.pgm", concat(["P5 ", long_comment, file[2..]]))
    expect run_command("fuse short.pgm --min-scans 1 -o out.ply").exit_code == 0
    expect run_command("fuse long.pgm short.pgm -o out.ply")
      == refusal(2, "long.pgm and short.pgm are the same scan")
  })
}

test "a scan that's given twice isn't taken for two" with scenarios {
  with_tool(() => {
    scans = ball_scans(2, 12)
    expect run_fuse([scans[0], scans[1], scans[0]])
      == refusal(2, "0.pgm and 2.pgm are the same scan")
  })
}

test "a copy of a scan with its last row cut off counts as another scan" with scenarios {
  whole = square_floor()
  shorter = Scan {
    ..whole,
    camera: Camera { ..whole.camera, height: 9 },
    depths: whole.depths[..90],
  }

  with_tool(() => {
    ran = run_fuse([whole, shorter])
    expect openings_of(ran) == ["edge,-10.000,19.500,100.500,10.630,30.000,0.000,0.000,-1.000"]
    expect ran.stderr == "255 vertices, 448 triangles, 0 holes, 1 edge\n"
    expect run_fuse([whole, whole]) == refusal(2, "0.pgm and 1.pgm are the same scan")
  })
}

test "scans from one place are different if one pixel is, or if their readings are moved"
    with scenarios {
  with_tool(() => {
    var first = ball_scans(1, 24)[0]
    first.depths[..48].fill(0)
    var second = first
    if each(true, false) { second.depths[300] += 1 } else { second.depths.rotate_left(24) }
    expect run_fuse([first, second]).exit_code == 0
  })
}

test "with too little evidence, the last mesh is left alone" with scenarios {
  with_tool(() => {
    write_file("out.ply", "the last mesh")
    expect run_fuse(ball_scans(1, 12)) == refusal(
      1,
      "the scans give too little evidence for any surface; check --voxel and --min-scans",
    )
    expect read_file("out.ply") == "the last mesh"
  })
}

test "bad input is named, and nothing is saved" with scenarios {
  with_tool(() => {
    _ = save_scans(ball_scans(1, 12))
    write_file("notes.txt", "hello")
    expect run_command("fuse 0.pgm gone.pgm -o out.ply")
      == refusal(2, "gone.pgm: no such file or folder")
    expect run_command("fuse 0.pgm notes.txt -o out.ply")
      == refusal(2, "notes.txt: it isn't a binary PGM picture")
    expect run_command("fuse 0.pgm -o out.ply --voxel 0.001")
      == refusal(2, "0.pgm: it's over 32000 voxels from the origin; raise --voxel")
    for option in ["--voxel 0", "--voxel nan", "--min-scans 0", "--threads 0"] {
      expect run_command("fuse 0.pgm -o out.ply {option}").exit_code == 2
    }

    expect read_file_bytes("out.ply") == none
  })
}

test "the mesh never replaces a scan" with scenarios {
  with_tool(() => {
    file = ball_scans(1, 12)[0].encode()
    for name in ["0.pgm", "odd.ply"] { write_file(name, file) }
    expect run_command("fuse --min-scans 1 -o 0.pgm odd.ply")
      == refusal(2, "--out has to name a .ply file")
    expect run_command("fuse --min-scans 1 -o odd.ply ./odd.ply")
      == refusal(2, "--out is the scan ./odd.ply")
    expect read_file_bytes("0.pgm") == file and read_file_bytes("odd.ply") == file
  })
}

test "whichever scans are fused, and wherever the mesh goes, every scan is kept" with scenarios {
  with_tool(() => {
    names = ["a.pgm", "b.ply", "c.PLY"]
    preamble = each("", " \n", "{long_comment}\n")
    files = ball_scans(names.size, 8).map(taken => concat([preamble, taken.encode()]))
    for index, name in names { write_file(name, files[index]) }

    listed = each("a.pgm", "b.ply", "a.pgm c.PLY")
    out = each("a.pgm", "b.ply", "./c.PLY", "new.ply")

    // The second run finds what the first one saved.
    for _ in 0..2 {
      ran = run_command("fuse {listed} --min-scans 1 --voxel 3 -o {out}")
      for index, name in names { expect read_file_bytes(name) == files[index] }
      expect ran.exit_code == if out == "new.ply" { 0 } else { 2 }
    }
  })
}

test "a mesh that can't be saved is reported" with scenarios {
  with_tool(() => {
    _ = save_scans(ball_scans(1, 12))
    expect run_command("fuse 0.pgm --min-scans 1 -o gone/out.ply")
      == refusal(3, "gone/out.ply: no such file or folder")
  })
}

test "whatever fails, the mesh is the old one or the new one" with scenarios {
  with_tool(() => {
    _ = save_scans(ball_scans(1, 8))
    write_file("out.ply", "the last mesh")
    check_all_or_nothing("fuse 0.pgm --min-scans 1 --voxel 3 -o out.ply")
  })
}

test "sample writes scans that can be read" with scenarios {
  with_tool(() => {
    expect run_command("sample --out scans --scans 1001 --pixels 8").exit_code == 2
    expect run_command("sample --out scans --scans 2 --pixels 8") == CommandResult {}
    for name in ["cover-000.pgm", "cover-001.pgm"] {
      file = read_file_bytes("scans/{name}") else panic("{name} is missing")
      expect file[scan.parse(file, file.size).size..].any(byte => byte != 0)
    }
  })
}

test "sample never replaces a scan" with scenarios {
  with_tool(() => {
    write_file("cover-000.pgm", "a real scan")
    ran = run_command("sample --out . --scans 1 --pixels 8")
    expect ran.exit_code == 3 and ran.stdout == "" and ran.stderr.contains("cover-000.pgm")
    expect read_file("cover-000.pgm") == "a real scan"
  })
}
