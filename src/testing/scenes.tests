// Scenes that are drawn at random, to compare the program with its plain version.
import random
import vectors { Vec3 }
import ../bounds { Bounds }
import ../grid { point }
import ../plain { Scene }
import ../scanner
import ./chance { any_direction, one_of }

// Returns a few scans of a small shape, with whatever makes scans hard to fuse: lenses that are
// wide or off center, coarse or fine pixels, noise, stray pixels and poses that are a little wrong.
pub fn any_scene(seed: u64) -> Scene {
  var rng = random.new(seed)
  shape = rng.below(5)
  tilt = any_direction(edit rng)
  far = one_of(edit rng, [0, 0, 0, 30_000])
  center = point(rng.below(16) + far, rng.below(16) - far, rng.below(16) - 8)
  voxel = one_of(edit rng, [1.0, 1.0, 0.7, 1.3])
  scans = List.filled_by(2 + rng.below(3), index => {
    range = one_of(edit rng, [11.0, 25.0, 80.0, 900.0])
    eye = (tilt * one_of(edit rng, [0.0, 1.0, 2.0]) + any_direction(edit rng)).normalize_or_zero()
    side = one_of(edit rng, [6, 14, 27, 50, 75, 130])
    var camera = scanner.aim(eye * range, Vec3.zero(), 22.0, side, side + rng.below(9))
    camera.lens.focal_y *= one_of(edit rng, [1.0, 1.0, 0.6, 1.5])
    camera.lens.center_x += F64(side) * one_of(edit rng, [0.0, 0.0, 0.3])

    var scan = scanner.capture(camera, at => distance_to(shape, tilt, at), at => at.length() < 9.0)
    scanner.add_noise(edit scan, one_of(edit rng, [0.0, 0.03, 0.2]), seed +% u64(index))
    for _ in 0..rng.below(4) {
      scan.depths[rng.below(scan.depths.size)] = u16.wrap(rng.next())
    }

    error = any_direction(edit rng) * one_of(edit rng, [0.0, 0.0, 0.3, 2.0])
    scan.camera.pose.at += center.to_vector() * voxel + error
    scan
  })

  Scene { scans, voxel, min_scans: one_of(edit rng, [1, 2]), center, spread: 27 }
}

fn distance_to(shape: Int, up: Vec3<F64>, at: Vec3<F64>) -> F64 {
  height = at.dot(up)
  match shape {
    0 => at.length() - 7.0                                  // A ball
    1 => height                                             // A floor
    2 => height.abs() - 0.8                                 // A thin wall
    3 => min(height + 3.0, (at - up * 2.0).length() - 2.5)  // A ball that hides part of a floor
    else => 0.6 * (height + 1.5 * (0.7 * at.x).sin())       // Ribs
  }
}

// Returns a box whose faces often cut the scene's shape, and are sometimes a block's border.
pub fn any_bounds(scene: Scene, seed: u64) -> Bounds {
  var rng = random.new(~seed)
  Bounds {
    low: scene.center.plus(point(1 - rng.below(14), 1 - rng.below(14), 1 - rng.below(14))),
    high: scene.center.plus(point(rng.below(14), rng.below(14), rng.below(14))),
  }
}
