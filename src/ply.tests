import ./grid { block_side, point }
import ./mirror { Axis }
import ./plain
import ./shapes { field_from, field_of, read_ply, tangle }

fn encode(mesh: Mesh, voxel: Voxel, plane: Mirror? = none) -> List<u8> {
  var file = List<u8>()
  write(mesh, voxel, plane, bytes => file.extend(bytes))
  file
}

test "the file has the mesh's vertices in millimeters, and its triangles" (seed: u64) {
  surface = mesh.extract(field_from(tangle(seed, 2)))
  flat = plain.flatten(surface)
  model = read_ply(encode(surface, 0.5))
  expect model.vertices == flat.vertices.map(position => position.to_vector() / 512.0)
  expect model.triangles == flat.triangles
}

test "so does one of several parts" {
  surface =
    mesh.extract(field_of(point(0, 0, 0), point(80, 80, 1), at => i16(at.x % 9 + 50 - 99 * at.z)))
  flat = plain.flatten(surface)
  model = read_ply(encode(surface, 1.0))
  expect surface.piece_count() > part_size
  expect model.vertices == flat.vertices.map(position => position.to_vector() / 256.0)
  expect model.triangles == flat.triangles
}

test "a mirrored file has the image of each vertex, and of each triangle's outward side" (
  seed: u64,
  axis: Axis,
  quarters: i16,
) {
  surface = mesh.extract(field_from(tangle(seed, 2)))
  plane = Mirror { axis, at: F64(quarters) / 4.0 }
  (usual, image) = (read_ply(encode(surface, 1.0)), read_ply(encode(surface, 1.0, plane)))
  expect image.vertices == usual.vertices.map(at => plane.image(at))
  expect image.triangles == usual.triangles.map(([a, b, c]) => [a, c, b])
  expect image.triangles.map(triangle => image.normal(triangle))
    == usual.triangles.map(triangle => plane.turn(usual.normal(triangle)))
}

test "batches leave out no part, and keep their order" {
  count = each(0, batch_size, 2 * batch_size + 1)
  var numbers = List<Int>()
  write_parts(
    count,
    (index, edit bytes) => { bytes = copy "{index}".bytes },
    bytes => if not bytes.is_empty() { numbers.push(bytes.to_int() else -1) },
  )

  expect numbers == List.filled_by(count, index => index)
}

test "rounding merges no vertices and flattens no triangle at the grid's far corner" (seed: u64) {
  center = point(1, -1, 1).times(grid.reach / block_side)
  surface = mesh.extract(field_from(tangle(seed, 2, center)))
  model = read_ply(encode(surface, each(0.001, 0.13, 1.0, 1000.0)))
  expect Set.of(model.vertices.map(it => (it.x.bits(), it.y.bits(), it.z.bits()))).size
    == surface.vertex_count
  expect model.triangles.all(triangle => model.normal(triangle).length() > 0.0)
}
