import vectors { vec3 }
import ./grid { block_side, point }
import ./shapes { field_from, read_ply, tangle }

fn encode(mesh: Mesh, voxel: Voxel) -> List<u8> {
  var file = List<u8>()
  write(mesh, voxel, bytes => file.extend(bytes))
  file
}

test "the file has the mesh's vertices in millimeters, and its triangles" (seed: u64) {
  surface = mesh.extract(field_from(tangle(seed, 2)))
  var vertices = List<Vec3<F64>>(), triangles = List<[Size; 3]>()
  for index in 0..surface.piece_count() {
    surface.each_vertex(index, position => vertices.push(position.to_vector() / 512.0))
    surface.each_triangle(index, triangle => triangles.push(triangle))
  }

  model = read_ply(encode(surface, 0.5))
  expect model.vertices == vertices and model.triangles == triangles
}

test "batches leave out no piece, and keep their order" {
  count = each(0, batch_size, 2 * batch_size + 1)
  var numbers = List<Int>()
  write_pieces(count, index => copy "{index}".bytes, bytes => numbers.push(bytes.to_int() else -1))
  expect numbers == List.filled_by(count, index => index)
}

test "rounding merges no vertices and flattens no triangle at the grid's far corner" (seed: u64) {
  center = point(1, -1, 1).times(grid.reach / block_side)
  surface = mesh.extract(field_from(tangle(seed, 2, center)))
  model = read_ply(encode(surface, each(0.001, 0.13, 1.0, 1000.0)))
  expect Set.of(model.vertices.map(it => (it.x.bits(), it.y.bits(), it.z.bits()))).size
    == surface.vertex_count
  expect model.triangles.all(triangle => model.normal(triangle).length() > 0.0)
}
