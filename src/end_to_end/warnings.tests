// Tests of the warnings about steep patches, noise and coarse scans.
import random
import vectors { Vec3, vec3 }
import server/scenarios
import ../main { with_tool }
import ../plain
import ../scan { Scan }
import ../scanner
import ../testing/chance { any_direction, one_of }
import ../testing/command { mesh_of, openings_of, run_fuse, warnings_of }
import ../testing/scans {
  Rig, any_relief_scan, floor_and_clamp, level_rig, noisy_ball_scans, noisy_floor, pair_of,
  rough_depth, scan_of, spiral, square_floor, with_noise,
}
import ../testing/shapes { distance_to_box, distance_to_prism }

// A 2 mm plate with 24 scans above and 4 below, in pixels that are 0.1 mm apart and have 0.05 mm of
// noise.
fn noisy_plate_scans() -> List<Scan> {
  directions = spiral(24, 0.1) + spiral(4, 0.8).map(up => vec3(up.x, up.y, -up.z))
  scans = level_rig(300, 0.1).scan(directions, at => distance_to_box(at, vec3(10.0, 10.0, 1.0)))
  with_noise(scans, 0.05)
}

// A block with a pin on it that's 2 mm across and 15 tall.
fn distance_to_pinned_block(at: Vec3<F64>) -> F64 {
  pin = distance_to_prism((at - vec3(0.5, 0.5, 0.0)).xy().length() - 1.0, (at.z - 7.0).abs() - 8.0)
  min(pin, distance_to_box(at - vec3(0.0, 0.0, -5.0), vec3(20.0, 20.0, 5.0)))
}

test "fine, noisy scans of a ball aren't thrown away in silence" with scenarios {
  set_time_limit(120s)
  with_tool(() => {
    ran = run_fuse(noisy_ball_scans())
    expect ran.exit_code == 0 and warnings_of(ran) == ["too steep"] and ran.stderr.lines().size == 2
  })
}

test "there's a warning just when over a quarter of all the patches are too steep" (seed: u64)
    with scenarios {
  var rng = random.new(seed)
  scans = List.filled_by(1 + rng.below(4), _ => {
    (width, height) = (1 + rng.below(40), 1 + rng.below(40))
    gap = one_of(edit rng, [0.07, 0.3, 1.0])
    eye = (vec3(0.0, 0.0, 1.0) + any_direction(edit rng) * 0.97).normalize_or_zero() * 200.0
    camera = scanner.aim(eye, Vec3.zero(), F64(width) * gap, width, height)
    radius = F64(width) * gap * rng.float()
    var taken = scanner.capture(camera, at => at.z, at => at.length() < radius)
    scanner.add_noise(edit taken, gap * one_of(edit rng, [0.0, 0.5, 1.0, 2.0]), rng.next())
    taken
  })

  counts = scans.map(plain.count_patches)
  is_due = 4 * counts.sum(each => each.1) > counts.sum(each => each.0)
  voxel = one_of(edit rng, [1.0, 3.0])
  with_tool(() => {
    ran = run_fuse(scans, "--voxel {voxel}")
    expect warnings_of(ran).has("too steep") == is_due
    expect ran.stderr.lines().size == 1 + Int(is_due or warnings_of(ran) == ["noise"])
  })
}

test "a rough floor gets a warning and no surface, until it's shrunk" with scenarios {
  with_tool(() => {
    floor = scan_of(30, 30, rough_depth)
    ran = run_fuse(pair_of(floor))
    expect ran.exit_code == 1 and ran.stdout == ""
    expect ran.stderr
      == "scanfuse: warning: about 100% of the scans' patches were dropped as too steep; "
        + "if they're noisy, try a larger --shrink\n"
        + "scanfuse: the scans give too little evidence for any surface; "
        + "check --voxel and --min-scans\n"
    expect openings_of(run_fuse(pair_of(floor), "--shrink 3"))
      == ["edge,10.000,20.000,100.500,2.828,8.000,0.000,0.000,-1.000"]
  })
}

test "a floor that's partly rough gets a warning, and a mesh of the rest" with scenarios {
  with_tool(() => {
    floor = scan_of(30, 30, (x, y) => if x < 17 { 10_050 } else { rough_depth(x, y) })
    ran = run_fuse(pair_of(floor))
    expect warnings_of(ran) == ["too steep"] and ran.stderr.lines().size == 2
    expect openings_of(ran) == ["edge,9.500,20.000,100.500,2.236,6.000,0.000,0.000,-1.000"]
  })
}

test "noise that would thicken a wall gets a warning, and --shrink 3 cures both" with scenarios {
  set_time_limit(120s)
  with_tool(() => {
    scans = noisy_plate_scans()
    expect warnings_of(run_fuse(scans)) == ["noise"]
    ran = run_fuse(scans, "--shrink 3")
    expect warnings_of(ran).is_empty()
    heights = mesh_of(ran).vertices.filter(at => at.xy().length() < 6.0).map(at => at.z)
    for face in [heights.filter(z => z > 0.0), heights.filter(z => z < 0.0)] {
      expect (face.sum() / F64(face.size)).abs().is_near(1.0, 0.05)
    }
  })
}

test "the warning about noise changes nothing else, and comes before a failure" with scenarios {
  with_tool(() => {
    ran = run_fuse(pair_of(noisy_floor()))
    expect warnings_of(ran) == ["noise"] and ran.stderr.lines().size == 2
    expect openings_of(ran) == ["edge,10.000,20.000,100.500,2.828,8.000,0.000,0.000,-1.000"]

    failed = run_fuse(pair_of(noisy_floor()), "--min-scans 3")
    expect failed.exit_code == 1 and failed.stdout == ""
    expect failed.stderr.lines() is [first, second]
      and first == ran.stderr.lines()[0]
      and second.contains("too little evidence")
  })
}

test "noise of over a third of the gap gets a warning, and under a fifth never does, on any shape" (
  seed: u64,
) with scenarios {
  set_time_limit(120s)
  var rng = random.new(seed)
  noise = one_of(edit rng, [0.0, 0.1, 0.195, 0.195, 0.34, 0.34, 0.6, 1.0, 2.0])
  scans =
    List.filled_by(2 + rng.below(3), k => any_relief_scan(edit rng, noise, vec3(F64(k), 0.0, 0.0)))
  with_tool(() => {
    found = warnings_of(run_fuse(scans))
    if found.has("too steep") {
      expect found.size == 1
    } else {
      expect found == if noise > 0.3 { ["noise"] } else { List<Text>() }
    }
  })
}

test "scans whose pixels are too far apart to show a pin get a warning" with scenarios {
  set_time_limit(120s)
  factor = each(1, 3)
  scans = level_rig(36 * factor, 2.0 / F64(factor)).scan(spiral(100), distance_to_pinned_block)
  with_tool(() => {
    expect warnings_of(run_fuse(scans, "--shrink {factor}")) == ["coarse"]
    if factor == 3 {
      ran = run_fuse(scans)
      expect warnings_of(ran).is_empty()
      expect mesh_of(ran).vertices.any(at => at.z > 14.5)
    }
  })
}

test "scans whose pixels are too far apart to show a stain get a warning" with scenarios {
  scans = level_rig(20, 2.0).scan(spiral(24, 0.1), at => at.z - 0.3, at => at.xy().length() > 2.0)
  with_tool(() => { expect warnings_of(run_fuse(scans)) == ["coarse"] })
}

test "the warning about coarse scans goes by the voxel and --shrink, and changes nothing else"
    with scenarios {
  (focal, side, depth, options, opening) = each(
    (48.0, 6, 10_050, "", "edge,10.000,20.000,100.500,14.142,40.000,0.000,0.000,-1.000"),
    (
      144.0,
      18,
      10_050,
      "--shrink 3",
      "edge,10.000,20.000,100.500,14.142,40.000,0.000,0.000,-1.000",
    ),
    (
      98.0,
      10,
      10_025,
      "--voxel 0.5",
      "edge,10.000,20.000,100.250,12.728,36.000,0.000,0.000,-1.000",
    ),
    (48.0, 6, 10_050, "--voxel 0.2", ""),
  )

  var floor = scan_of(side, side, (_, _) => depth)
  (floor.camera.lens.focal_x, floor.camera.lens.focal_y) = (focal, focal)
  with_tool(() => {
    ran = run_fuse(pair_of(floor), options)
    expect warnings_of(ran) == ["coarse"]
    expect ran.stderr.lines() is [first, _]
      and first.contains("unlisted")
      and first.contains("finer")
    if opening == "" {
      expect ran.exit_code == 1 and ran.stdout == ""
    } else {
      expect openings_of(ran) == [opening]
    }
  })
}

test "a 2 mm pin or a 4 mm stain is never lost in silence, however coarse the scans" (seed: u64)
    with scenarios {
  set_time_limit(120s)
  var rng = random.new(seed)
  (up, spot) = (any_direction(edit rng), any_direction(edit rng))
  (gap, has_pin) = (0.8 + 2.2 * rng.float() * rng.float(), rng.chance(0.5))
  rig = level_rig((24.0 / gap).to_int_clamped(8, 30), gap)
  scans = spiral(24).flat_map(direction => {
    Rig { ..rig, target: any_direction(edit rng) }.scan(
      [direction],
      at => {
        (height, aside) = ((at - spot).dot(up), (at - spot).cross(up).length())
        slab = distance_to_prism(aside - 10.0, (height + 2.0).abs() - 2.0)
        if has_pin {
          min(slab, distance_to_prism(aside - 1.0, (height - 3.0).abs() - 5.0))
        } else {
          slab
        }
      },
      at => has_pin or (at - spot).length() > 2.0,
    )
  })

  with_tool(() => {
    ran = run_fuse(scans)
    is_listed = openings_of(ran).any(line => {
      [x, y, z] = line.split(',').list()[1..4].filter_map(number => number.to_float())
        else panic("a center has three numbers")
      (vec3(x, y, z) - spot).cross(up).length() < 3.0 and (vec3(x, y, z) - spot).dot(up) > -2.0
    })

    is_meshed = has_pin and mesh_of(ran).vertices.any(at => (at - spot).dot(up) > 6.0)
    expect is_listed or is_meshed or warnings_of(ran).has("coarse")
  })
}

test "there's a warning just when over a quarter of all the patches are coarse" (seed: u64)
    with scenarios {
  var rng = random.new(seed)
  voxel = one_of(edit rng, [0.3, 1.0, 2.0])
  scans = List.filled_by(2 + rng.below(3), k => {
    (rise, missing) = (rng.below(60), one_of(edit rng, [0.0, 0.3]))
    var taken = scan_of(
      2 + rng.below(30),
      2 + rng.below(30),
      (x, _) => if rng.chance(missing) { 0 } else { 9500 + rise * x },
      vec3(F64(k), 0.0, 0.0),
    )
    focal = (76.0 + 14.0 * rng.float()) / voxel
    edit lens = taken.camera.lens
    (lens.focal_x, lens.focal_y) =
      one_of(edit rng, [(focal, focal), (focal, 2.0 * focal), (2.0 * focal, focal)])
    taken
  })

  whole = scans.sum(taken => plain.count_patches(taken).0)
  is_due = 4 * scans.sum(taken => plain.count_coarse(taken, voxel)) > whole
  with_tool(() => {
    ran = run_fuse(scans, "--voxel {voxel}")
    expect warnings_of(ran).has("coarse") == is_due
  })
}

test "the warnings come in their order, before the named scans, whatever the scans' order"
    with scenarios {
  with_tool(() => {
    (first, word) = each((scan_of(30, 30, rough_depth), "too steep"), (noisy_floor(), "noise"))
    var scans = floor_and_clamp(3) + [first]
    for k in 0..8 { scans.push(square_floor(100.0 + F64(k), 10, 15_050)) }
    ran = run_fuse(scans, "--carve")
    expect warnings_of(ran) == [word, "coarse"]
    expect ran.stderr.lines() is [_, _, third, fourth, last]
      and third.contains("3.pgm")
      and fourth.contains("4.pgm")
      and last.contains("vertices")
    expect run_fuse(scans.reversed(), "--carve").stderr.lines()[..2] == ran.stderr.lines()[..2]
  })
}
