// A scan that's been placed in the grid.
import extra/space { Affine, Mat3 }
import ./coverage { Cluster }
import ./grid { Voxel }
import ./picture { Picture }
import ./scan { Camera, ScanFile }

// Lengths here are in voxels.
pub type View {
  pub readonly camera: Camera,
  pub readonly to_scanner: Mat3<F64>,
  pub readonly unit: F64,
  pub readonly picture: Picture,
  pub readonly clusters: List<Cluster>,  // The scan has no reading for a point of any other block.
}

pub fn View.new(file: ScanFile, voxel: Voxel) -> View {
  pose = Affine { ..file.camera.pose, at: file.camera.pose.at / voxel }
  (camera, unit) = (Camera { ..file.camera, pose }, file.unit / voxel)
  to_scanner = pose.linear.inverse() else panic("a pose is a rotation")
  rated = Picture.new(file, unit)
  clusters = coverage.find(camera, unit, rated)
  View { camera, to_scanner, unit, picture: rated, clusters }
}
