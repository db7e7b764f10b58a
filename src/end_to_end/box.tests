// Tests of `--box`.
import vectors { vec3 }
import server/scenarios { read_file_bytes }
import ../main { with_tool }
import ../testing/command { mesh_of, openings_of, refusal, run_fuse }
import ../testing/scans { pair_of, scan_of, square_floor }

test "--box keeps the cubes within it, though the scanners are outside" with scenarios {
  with_tool(() => {
    model =
      mesh_of(run_fuse([square_floor(), square_floor(-9.99)], "--box -12.5,19,90,-8,22.9,110"))
    expect model.triangles.size == 4 * 3 * 8
    expect model.vertices.all(at => -12.0 <= at.x <= -8.0 and 19.0 <= at.y <= 22.0)
  })
}

test "an opening that's all in the box's faces is a cut, and the summary counts those"
    with scenarios {
  with_tool(() => {
    inner = run_fuse(pair_of(square_floor()), "--box -12.5,19,90,-8,22.9,110")
    expect openings_of(inner) == ["cut,-10.000,20.500,100.500,5.000,14.000,0.000,0.000,-1.000"]
    expect inner.stderr == "63 vertices, 96 triangles, 0 holes, 0 edges, 1 cut\n"

    partial = run_fuse(pair_of(square_floor()), "--box -11,0,90,50,50,110")
    expect openings_of(partial) == ["edge,-8.500,20.000,100.500,9.434,26.000,0.000,0.000,-1.000"]
    expect partial.stderr == "187 vertices, 320 triangles, 0 holes, 1 edge, 0 cuts\n"
  })
}

test "a box's faces stay on their planes at a voxel that no float is exactly" with scenarios {
  with_tool(() => {
    floor = scan_of(10, 10, (_, _) => 10_055, vec3(-10.0, 20.0, 0.0))
    ran = run_fuse(pair_of(floor), "--voxel 0.1 --box -10.1,19.9,100.5,-9.7,20.2,100.6")
    expect openings_of(ran) == ["cut,-9.900,20.050,100.550,0.500,1.400,0.000,0.000,-1.000"]
  })
}

test "--box takes only six finite numbers, each low one under its high one" with scenarios {
  with_tool(() => {
    boxes = [
      "-8,19,90,-12,23,110", "0,2,0,1,1,1", "0,0,2,1,1,1", "1,0,0,1,1,1", "0,-0,0,1,0,1",
      "0,0,1,1,1,1", "0,0,0,1,1", "0,0,0,1,1,1,1", "0,0,0,1,1,1,", "0,,0,1,1,1", "0,0,0,1,1,inf",
      "-inf,0,0,1,1,1", "nan,0,0,1,1,1", "0,0,0,1,1,1e999", "0,0,0,1,1,1mm", "",
    ]

    for box in boxes {
      ran = run_fuse(pair_of(square_floor()), "--box {box}")
      expect ran.exit_code == 2 and ran.stdout == "" and ran.stderr.lines()[0].contains("--box")
    }
  })
}

test "a box that leaves nothing is named, and nothing is saved" with scenarios {
  // These are above the floor, too thin for a cube, between two planes, and beyond the grid's
  // reach.
  (bottom, top) = each(("80", "95"), ("100", "100.9"), ("100.2", "100.8"), ("1e300", "1e301"))
  with_tool(() => {
    expect run_fuse(pair_of(square_floor()), "--box -50,0,{bottom},50,50,{top}") == refusal(
      1,
      "the scans give too little evidence for any surface; check --voxel and --min-scans, and --box",
    )
    expect read_file_bytes("out.ply") == none
  })
}
