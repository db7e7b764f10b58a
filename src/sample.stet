// Sample scans of a made-up engine cover, to try the program on.
//
// The cover is a dome 400 mm long, 260 wide and 110 high. It has a spine, cooling ribs and two
// dents. The scanner gets no reading from an oil stain on it, which leaves a hole to rescan.
import vectors { Vec3, vec3 }
import ./scan { Scan, Side }
import ./scanner

const radii = vec3(200.0, 130.0, 110.0)
const oil_stain = vec3(-90.0, -70.0, 78.5)
const oil_stain_radius = 14.0
const noise = 0.05

// Returns one of `count` square scans, from positions that are spread above the cover.
pub fn cover_scan(index: Size, count: Int, side: Side) -> Scan {
  target = vec3(0.0, 0.0, 30.0)
  eye = target + scanner.spiral_direction(index, count, 0.0) * 700.0
  var scan = scanner.capture(scanner.aim(eye, target, 440.0, side, side), distance, reflects)
  scanner.add_noise(edit scan, noise, u64(index))
  scan
}

fn distance(point: Vec3<F64>) -> F64 {
  dome = (point.over(radii).length() - 1.0) * radii.z
  if dome > 10.0 { return max(dome - 6.0, -point.z) }  // The details don't reach this far.

  dents = 9.0 * bump((point - vec3(70.0, -65.0, 87.0)).length() / 50.0)
    + 5.0 * bump((point - vec3(155.0, 15.0, 68.0)).length() / 28.0)
  spine = 3.0 * bump(point.y / 14.0)
  ribs = 2.5 * bump((point.x.floor_mod(24.0) - 12.0) / 8.0) * bump((point.z - 38.0) / 30.0)
    * bump(point.x / 150.0)

  // The details steepen the surface, so a step of the whole distance could pass through it.
  max(0.8 * (dome + dents - spine - ribs), -point.z)
}

// The cover rests on a black cloth, which hides its underside.
fn reflects(point: Vec3<F64>) -> Bool {
  point.z > 0.1 and (point - oil_stain).length() > oil_stain_radius
}

// A smooth hill that's 1 at 0, and 0 from -1 and 1 outward.
fn bump(x: F64) -> F64 { max(1.0 - x * x, 0.0).powi(2) }
