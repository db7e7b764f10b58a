// A scan that's been placed in the grid.
import extra/space { Affine, Mat3 }
import ./coverage { Cluster }
import ./grid { Voxel }
import ./picture { Picture }
import ./readings { Readings }
import ./scan { Camera, Preface }

// Lengths here are in voxels.
pub type View {
  pub readonly camera: Camera,
  pub readonly to_scanner: Mat3<F64>,
  pub readonly unit: F64,
  pub readonly picture: Picture,
  pub readonly clusters: List<Cluster>,  // The scan has no reading for a point of any other block.
}

pub fn View.new(preface: Preface, readings: Readings, voxel: Voxel) -> View {
  pose = Affine { ..preface.camera.pose, at: preface.camera.pose.at / voxel }
  (camera, unit) = (Camera { ..preface.camera, pose }, preface.unit / voxel)
  to_scanner = pose.linear.inverse() else panic("a pose is a rotation")
  rated = Picture.new(readings, camera.lens, unit)
  clusters = coverage.find(camera, unit, rated)
  View { camera, to_scanner, unit, picture: rated, clusters }
}

// Places a scan whose whole file is in memory.
pub fn parse(file: [u8], voxel: Voxel) -> View {
  preface = scan.parse(file, file.size)
  var readings = Readings.new(preface.camera.width, preface.camera.height)
  readings.add_rows(file[preface.size..])
  View.new(preface, readings, voxel)
}
