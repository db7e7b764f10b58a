// Tests of `--mirror`.
import vectors { vec3 }
import server/scenarios { CommandResult, read_file, read_file_bytes, write_file }
import ../main { with_tool }
import ../testing/command { mesh_of, named_in, openings_of, refusal, run_fuse }
import ../testing/scans { ball_scans, floor_and_clamp, pair_of, rough_depth, scan_of, square_floor }
import ../testing/shapes { ball_radius }

test "--mirror lists the image's openings, with the usual summary" with scenarios {
  (plane, opening) = each(
    ("x=0", "edge,10.000,20.000,100.500,11.314,32.000,0.000,0.000,-1.000"),
    ("y=250", "edge,-10.000,480.000,100.500,11.314,32.000,0.000,0.000,-1.000"),
    ("z=50.1", "edge,-10.000,20.000,-0.300,11.314,32.000,0.000,0.000,1.000"),
    ("x=-5", "edge,0.000,20.000,100.500,11.314,32.000,0.000,0.000,-1.000"),
    ("x=1e5", "edge,200010.000,20.000,100.500,11.314,32.000,0.000,0.000,-1.000"),
  )

  with_tool(() => {
    expect run_fuse(pair_of(square_floor()), "--mirror {plane}") == CommandResult {
      stdout: "kind,x,y,z,width,rim_length,facing_x,facing_y,facing_z\n{opening}\n",
      stderr: "289 vertices, 512 triangles, 0 holes, 1 edge\n",
    }
  })
}

test "a mirrored ball is closed, in its image's place and facing outward" with scenarios {
  (plane, center) = each(
    ("x=0", vec3(-0.3, -0.6, 0.9)),
    ("y=250", vec3(0.3, 500.6, 0.9)),
    ("z=-12000.3", vec3(0.3, -0.6, -24_001.5)),
  )

  with_tool(() => {
    model = mesh_of(run_fuse(ball_scans(20, 32), "--voxel 0.5 --mirror {plane}"))
    expect model.vertices.size - model.triangles.size / 2 == 2
    expect model.vertices.all(at => (at - center).length().is_near(ball_radius, 0.075))
    for triangle in model.triangles {
      expect model.normal(triangle).dot(model.vertices[triangle[0]] - center) > 0.0
    }
  })
}

test "with --mirror, the box is where the part was scanned, and a cut stays one" with scenarios {
  with_tool(() => {
    ran = run_fuse(pair_of(square_floor()), "--box -12.5,19,90,-8,22.9,110 --mirror y=-2.25")
    expect openings_of(ran) == ["cut,-10.000,-25.000,100.500,5.000,14.000,0.000,0.000,-1.000"]
    expect ran.stderr == "63 vertices, 96 triangles, 0 holes, 0 edges, 1 cut\n"
  })
}

test "--mirror keeps the openings' order, the named scans and the warning" with scenarios {
  with_tool(() => {
    ran = run_fuse(floor_and_clamp(2), "--carve --mirror z=0")
    expect named_in(ran) == ["0.pgm 23.6%", "1.pgm 23.6%"]
    expect openings_of(ran) == [
      "edge,-10.000,20.000,-100.500,11.314,32.000,0.000,0.000,1.000",
      "edge,-10.000,20.000,-90.500,5.657,16.000,0.000,0.000,1.000",
    ]

    scans = floor_and_clamp(3) + [scan_of(30, 30, rough_depth)]
    usual = run_fuse(scans, "--carve").stderr
    expect usual.contains("too steep") and run_fuse(scans, "--carve --mirror x=7").stderr == usual
  })
}

test "if --mirror is given twice, only the last plane counts" with scenarios {
  with_tool(() => {
    ran = run_fuse(pair_of(square_floor()), "--mirror x=0 --mirror y=250")
    expect openings_of(ran) == ["edge,-10.000,480.000,100.500,11.314,32.000,0.000,0.000,-1.000"]
    expect ran.stderr == "289 vertices, 512 triangles, 0 holes, 1 edge\n"
  })
}

test "a plane so distant that a floor's vertices would merge is refused" with scenarios {
  with_tool(() => {
    ran = run_fuse(pair_of(square_floor()), "--mirror x=1e7")
    expect ran.exit_code == 2 and ran.stdout == "" and ran.stderr.contains("--mirror")
  })
}

test "--mirror takes only an axis and a finite number" with scenarios {
  with_tool(() => {
    planes = [
      "w=0", "x", "x=nan", "x=inf", "x=-inf", "x=1e999", "x=", "=0", "X=0", "xy=0", "x=1=2",
      "x=1mm", "x=1,y=2", "'x= 1'", "''", "",
    ]

    for plane in planes {
      ran = run_fuse(pair_of(square_floor()), "--mirror {plane}")
      expect ran.exit_code == 2 and ran.stdout == "" and ran.stderr.lines()[0].contains("--mirror")
    }

    expect read_file_bytes("out.ply") == none
  })
}

test "a plane that's too distant for the file is refused, and the last mesh is left alone"
    with scenarios {
  with_tool(() => {
    scans = ball_scans(5, 20)
    write_file("out.ply", "the last mesh")
    for plane in ["x=33000", "y=-1e6", "z=1e39", "x=1.7e308"] {
      expect run_fuse(scans, "--mirror {plane}") == refusal(
        2,
        "--mirror puts the mesh too far from the origin for the file to keep its shape; "
          + "use a nearer plane, or raise --voxel",
      )
    }

    expect read_file("out.ply") == "the last mesh"
  })
}
