import ./grid { block_side, point }
import ./mirror { Axis }
import ./testing/fields { field_from, field_of, tangle }
import ./testing/meshes { Model, flatten, read_ply }

fn encode(mesh: Mesh, voxel: Voxel, plane: Mirror? = none) -> List<u8> {
  var file = List<u8>()
  write(mesh, voxel, plane, bytes => file.extend(bytes))
  file
}

test "the file has the mesh's vertices in millimeters, and its triangles" (seed: u64) {
  surface = mesh.extract(field_from(tangle(seed, 2)))
  flat = flatten(surface)
  model = read_ply(encode(surface, 0.5))
  expect model.vertices == flat.vertices.map(position => position.to_vector() / 512.0)
  expect model.triangles == flat.triangles
}

test "a file that's written in several parts has the mesh's vertices and triangles" {
  surface =
    mesh.extract(field_of(point(0, 0, 0), point(80, 80, 1), at => i16(at.x % 9 + 50 - 99 * at.z)))
  flat = flatten(surface)
  model = read_ply(encode(surface, 1.0))
  expect surface.piece_count() > part_size
  expect model.vertices == flat.vertices.map(position => position.to_vector() / 256.0)
  expect model.triangles == flat.triangles
}

test "a mirrored file has the image of each vertex, and of each triangle's outward side" (
  seed: u64,
  axis: Axis,
  quarters: i16,
) {
  surface = mesh.extract(field_from(tangle(seed, 2)))
  plane = Mirror { axis, at: F64(quarters) / 4.0 }
  (usual, image) = (read_ply(encode(surface, 1.0)), read_ply(encode(surface, 1.0, plane)))
  expect image.vertices == usual.vertices.map(at => plane.image(at))
  expect image.triangles == usual.triangles.map(([a, b, c]) => [a, c, b])
  expect image.triangles.map(triangle => image.normal(triangle))
    == usual.triangles.map(triangle => plane.turn(usual.normal(triangle)))
}

test "batches leave out no part, and keep their order" {
  count = each(0, batch_size, 2 * batch_size + 1)
  var numbers = List<Int>()
  write_parts(
    count,
    (index, edit bytes) => { bytes = copy "{index}".bytes },
    bytes => if not bytes.is_empty() { numbers.push(bytes.to_int() else -1) },
  )

  expect numbers == List.filled_by(count, index => index)
}

fn expect_nothing_merged_or_flat(model: Model, surface: Mesh) {
  expect Set.of(model.vertices.map(it => (it.x.bits(), it.y.bits(), it.z.bits()))).size
    == surface.vertex_count
  expect model.triangles.all(triangle => model.normal(triangle).length() > 0.0)
}

const far_corner = point(1, -1, 1).times(grid.reach / block_side)

test "rounding merges no vertices and flattens no triangle at the grid's far corner" (seed: u64) {
  surface = mesh.extract(field_from(tangle(seed, 2, far_corner)))
  expect_nothing_merged_or_flat(read_ply(encode(surface, each(0.001, 0.13, 1.0, 1000.0))), surface)
}

test "a part near the origin can be mirrored to anywhere within the grid's reach" (
  seed: u64,
  axis: Axis,
  shortfall: u8,
) {
  surface = mesh.extract(field_from(tangle(seed, 2)))
  for voxel in [0.001, 0.13, 1.0, 1.025, 1000.0] {
    for share in [-1.0, 0.0, 0.6, 1.0] {
      to = share * (F64(grid.reach - 2) - F64(shortfall) / 7.0)
      expect can_hold_image(surface, voxel, Mirror { axis, at: to / 2.0 * voxel })
    }
  }
}

test "an image is held just when the file has each vertex in its place, and each triangle outward" (
  seed: u64,
  axis: Axis,
) {
  for center in [point(0, 0, 0), point(499, -499, 499), far_corner] {
    surface = mesh.extract(field_from(tangle(seed, 2, center)))
    positions = flatten(surface).vertices
    from = center.times(block_side).to_vector().component(Int(axis))
    for voxel in [0.13, 1.0, 1.03] {
      for to in [7980.3, -15_990.1, 31_990.7, -50_000.3, 65_536.1, 80_000.1, -1_000_000.3] {
        plane = Mirror { axis, at: (from + to) / 2.0 * voxel }
        model = read_ply(encode(surface, voxel, plane))
        vertices = positions.map(at => plane.image(at.to_vector() * voxel / 256.0))
        exact = Model { ..model, vertices }
        errors = List.filled_by(vertices.size, k => model.vertices[k] - vertices[k])
        is_sound = errors.all(error => error.max_abs_component() < voxel / 512.0)
          and model.triangles.all(each => model.normal(each).dot(exact.normal(each)) > 0.0)

        expect can_hold_image(surface, voxel, plane) == is_sound
        if is_sound { expect_nothing_merged_or_flat(model, surface) }
      }
    }
  }
}

test "an image isn't held if a sliver would be flat, though its vertices stay apart" {
  surface = mesh.extract(field_from(tangle(15056191179988306238, 2, far_corner)))
  plane = Mirror { axis: :z, at: (31_999.0 - 4.0 / 7.0) * 1.025 }
  model = read_ply(encode(surface, 1.025, plane))
  expect model.triangles.any(triangle => model.normal(triangle).length() == 0.0)
  expect not can_hold_image(surface, 1.025, plane)
}

test "a floor that would be moved as a whole isn't held, though nothing in it would merge" {
  surface = mesh.extract(field_of(point(0, 0, 0), point(3, 3, 1), at => i16(50 - 100 * at.z)))
  expect can_hold_image(surface, 1.0, Mirror { axis: :z, at: 1e6 })

  // The second is 2 to the 70th, which both kinds of float have exactly.
  at = each(1e9, 1180591620717411303424.0, 1e39, F64.max_value(), -F64.max_value())
  expect not can_hold_image(surface, 1.0, Mirror { axis: :z, at })
}
