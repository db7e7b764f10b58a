import ./field
import ./mesh
import ./ply
import ./testing/meshes { flatten }
import ./testing/scans { views_of }

// `distance` understates the true distance, and dividing by its slope makes up for that.
fn error_at(at: Vec3<F64>) -> F64 {
  here = distance(at)
  slope = vec3(
    distance(at + vec3(0.001, 0.0, 0.0)) - here,
    distance(at + vec3(0.0, 0.001, 0.0)) - here,
    distance(at + vec3(0.0, 0.0, 0.001)) - here,
  )

  here.abs() / (slope.length() / 0.001)
}

test "the fused cover is within 0.4 mm of the real one, dents and all, and omits the stain" {
  set_time_limit(120s)
  surface =
    mesh.extract(field.fuse(views_of(List.filled_by(12, i => cover_scan(i, 12, 200)), 2.0), 2))
  vertices = flatten(surface).vertices.map(position => ply.to_millimeters(position, 2.0))
  expect vertices.map(error_at).max() is some(worst) and worst < 0.4
  bottom_of_dent = vec3(70.0, -65.0, 87.0) * (1.0 - 9.0 / 110.0)
  expect vertices.any(at => (at - bottom_of_dent).length() < 2.0)
  expect vertices.all(at => (at - oil_stain).length() > oil_stain_radius - 2.0)
}
