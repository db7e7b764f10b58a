// Simulated scans of parts on a bench, whose top is at z = 0.
import vectors { Vec3, vec3 }
import ./scan { Scan, Side }
import ./scanner
import ./shapes { distance_to_box }

// Returns one of `count` scans from above the bench, each of which takes in `span` millimeters.
pub fn scan_on_bench(
  index: Size,
  count: Size,
  span: F64,
  side: Side,
  distance: fn(Vec3<F64>) -> F64,
) -> Scan {
  target = vec3(0.0, 0.0, span / 8.0)
  eye = target + scanner.spiral_direction(index, count, 0.1) * 400.0
  camera = scanner.aim(eye, target, span, side, side)
  scanner.capture(camera, at => min(at.z, distance(at)), at => at.length() < span)
}

pub fn distance_to_dome(at: Vec3<F64>) -> F64 { (at - vec3(0.3, -0.6, 0.0)).length() - 40.0 }

// Scans 2, 3 and 5 of these 24 have a clamp on top of the dome.
pub fn dome_scans() -> List<Scan> {
  List.filled_by(24, index => {
    var taken = scan_on_bench(index, 24, 120.0, 160, at => {
      if index is not (2 | 3 | 5) { return distance_to_dome(at) }
      min(distance_to_dome(at), distance_to_box(at - vec3(0.0, 0.0, 45.0), vec3(8.0, 6.0, 10.0)))
    })

    scanner.add_noise(edit taken, 0.03, u64(index))
    taken
  })
}

// A square-edged block that's turned by some radians on the bench.
pub data Brick { center: Vec3<F64>, corner: Vec3<F64>, turn: F64 }

pub fn Brick.distance(self, at: Vec3<F64>) -> F64 {
  (cosine, sine) = (@turn.cos(), @turn.sin())
  turned = vec3(at.x * cosine - at.y * sine, at.x * sine + at.y * cosine, at.z)
  distance_to_box(turned - @center, @corner)
}
