// Scans of shapes whose true surface is known, for the tests of several modules.
import vectors { Vec3, vec3 }
import ./scan { Scan, Side }
import ./scanner
import ./view { View }

// The ball is near the origin, so that it lies in blocks on both sides of every axis.
pub const ball_center = vec3(0.3, -0.6, 0.9)
pub const ball_radius = 6.0

pub fn distance_to_ball(at: Vec3<F64>) -> F64 { (at - ball_center).length() - ball_radius }

// Returns scans of the ball from all around it.
pub fn ball_scans(count: Size, side: Side) -> List<Scan> {
  List.filled_by(count, index => {
    eye = ball_center + scanner.spiral_direction(index, count, -1.0) * 80.0
    scanner.capture(scanner.aim(eye, ball_center, 14.0, side, side), distance_to_ball, _ => true)
  })
}

pub fn views_of(scans: [Scan], voxel: F64 = 1.0) -> List<View> {
  scans.map(scan => View.new(scan, voxel) catch _ { panic("the tests' shapes are within reach") })
}
