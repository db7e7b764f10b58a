// Tests of `--shrink`.
import random
import vectors { Vec3, vec3 }
import server/scenarios { run_command, write_file }
import ../main { long_comment, with_tool }
import ../plain
import ../scanner
import ../testing/chance { any_direction, one_of }
import ../testing/command { mesh_of, openings_of, refusal, run_fuse, saved_file, warnings_of }
import ../testing/scans { ball_scans, noisy_ball_scans, pair_of, rough_depth, scan_of }
import ../testing/shapes { distance_to_ball, distance_to_noisy_ball }

test "with --shrink, a ball in fine, noisy scans is closed and in its place" with scenarios {
  set_time_limit(120s)
  with_tool(() => {
    scans = noisy_ball_scans()
    for factor in [3, 5] {
      ran = run_fuse(scans, "--shrink {factor}")
      expect openings_of(ran).is_empty() and not warnings_of(ran).has("too steep")
      model = mesh_of(ran)
      expect model.vertices.size - model.triangles.size / 2 == 2
      expect model.vertices.all(at => distance_to_noisy_ball(at).abs() < 0.25)
    }
  })
}

test "--shrink does just what the shrunk scans would as files" (seed: u64) with scenarios {
  set_time_limit(120s)
  var rng = random.new(seed)
  factor = 1 + 2 * rng.below(8)
  scans = List.filled_by(2, _ => {
    (width, height) = (8 * factor + rng.below(20), 8 * factor + rng.below(20))
    var camera = scanner.aim(any_direction(edit rng) * 80.0, Vec3.zero(), 14.0, width, height)
    camera.lens.focal_y *= 0.7 + rng.float()
    camera.lens.center_x *= 0.5 + rng.float()

    var taken = scanner.capture(camera, distance_to_ball, _ => true)
    scanner.add_noise(edit taken, 0.2, rng.next())
    missing = one_of(edit rng, [0.0, 0.2, 0.45])
    for edit depth in taken.depths {
      if rng.chance(missing) { depth = 0 }
    }

    taken
  })

  with_tool(() => {
    shrunk = scans.map(taken => plain.shrunk(taken, factor))
    write_file("out.ply", "")
    expected = (run_fuse(shrunk, "--min-scans 1"), saved_file())

    write_file("0.pgm", scans[0].encode())
    write_file("1.pgm", concat([long_comment, "\n", scans[1].encode()]))
    write_file("out.ply", "")
    ran = run_command("fuse 0.pgm 1.pgm --min-scans 1 -o out.ply --shrink {factor}")
    expect (ran, saved_file()) == expected
  })
}

test "--shrink drops the columns and rows that are left over from its squares" with scenarios {
  with_tool(() => {
    floor = scan_of(34, 29, (x, y) => rough_depth(x, y) + 25, vec3(9.92, 20.23, 0.0))
    expect openings_of(run_fuse(pair_of(floor), "--voxel 0.5 --shrink 5"))
      == ["edge,9.500,20.250,100.750,2.500,7.000,0.000,0.000,-1.000"]
  })
}

test "a square with five readings of nine is surface, and one with four is a hole" with scenarios {
  with_tool(() => {
    var floor = scan_of(45, 45, (x, y) => if (x % 3 == 1) == (y % 3 == 1) { 10_050 } else { 0 })
    floor.depths[22 * 45 + 22] = 0
    expect openings_of(run_fuse(pair_of(floor), "--shrink 3")) == [
      "edge,10.000,20.000,100.500,5.657,16.000,0.000,0.000,-1.000",
      "hole,10.000,20.000,100.500,2.828,8.000,0.000,0.000,-1.000",
    ]
  })
}

test "a square with four near readings and four far ones is near" with scenarios {
  with_tool(() => {
    (near, far) = (10_025, 10_075)
    square = [[far, near, far], [near, 0, near], [far, near, far]]
    expect openings_of(
      run_fuse(pair_of(scan_of(30, 30, (x, y) => square[y % 3][x % 3])), "--shrink 3")
    ) == ["edge,10.000,20.000,100.250,2.828,8.000,0.000,0.000,-1.000"]
  })
}

test "--shrink takes only an odd number from 1 to 15" with scenarios {
  with_tool(() => {
    scans = ball_scans(1, 20)
    for factor in ["0", "2", "4", "16", "17", "-1", "-3", "3.0", "three", ""] {
      ran = run_fuse(scans, "--shrink {factor}")
      expect ran.exit_code == 2 and ran.stdout == "" and ran.stderr.contains("--shrink")
    }
  })
}

test "a scan that's shrunk to no pixels, or to a focal length under one, is named" with scenarios {
  with_tool(() => {
    var least = scan_of(3, 3, (_, _) => 10_000)
    (least.camera.lens.focal_x, least.camera.lens.focal_y) = (3.0, 3.0)
    var short_x = least, short_y = least
    (short_x.camera.lens.focal_x, short_y.camera.lens.focal_y) = (2.99, 2.99)
    (low, narrow) = (scan_of(30, 2, (_, _) => 10_000), scan_of(2, 30, (_, _) => 10_000))

    expect run_fuse([least], "--shrink 3").exit_code == 1
    for small in [low, narrow] {
      expect run_fuse([least, small], "--shrink 3")
        == refusal(2, "1.pgm: --shrink leaves it no pixels")
    }

    for short in [short_x, short_y] {
      expect run_fuse([least, short], "--shrink 3")
        == refusal(2, "1.pgm: --shrink leaves it a focal length of under one pixel")
    }
  })
}

test "scans that are the same once they're shrunk aren't taken for two" with scenarios {
  with_tool(() => {
    first = scan_of(7, 7, (_, _) => 10_000)
    var second = first
    second.depths[0] = each(10_000, 9000, 0)
    expect run_fuse([first, second], "--shrink 3")
      == refusal(2, "0.pgm and 1.pgm are the same scan")
  })
}
