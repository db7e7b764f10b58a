// Meshes as plain lists, which a test can compare and measure.
import vectors { Vec3, vec3 }
import ../grid { Point }
import ../mesh { Mesh, RimEdge }

// A mesh with no pieces. Its positions are in 256ths of a voxel.
pub data Flat {
  vertices: List<Point> = [],
  triangles: List<[Size; 3]> = [],
  rim: List<RimEdge> = [],
}

pub fn flatten(surface: Mesh) -> Flat {
  var flat = Flat { rim: surface.rim() }
  for index in 0..surface.piece_count() {
    surface.each_vertex_group(index, (group, count) => {
      for k in 0..count { flat.vertices.push(group.position(k)) }
    })

    surface.each_triangle(index, triangle => flat.triangles.push(triangle))
  }

  expect flat.vertices.size == surface.vertex_count
  expect flat.triangles.size == surface.triangle_count
  flat
}

// A mesh as it's read back from a PLY file.
pub data Model { vertices: List<Vec3<F64>>, triangles: List<[Size; 3]> }

// The normal's length is twice the triangle's area.
pub fn Model.normal(self, triangle: [Size; 3]) -> Vec3<F64> {
  [a, b, c] = map_three(triangle, number => @vertices[number])
  (b - a).cross(c - a)
}

pub fn read_ply(file: [u8]) -> Model {
  (header, some(body)) = file.cut_bytes("end_header\n") else panic("the header has no end")
  counts = header.lines()
    .filter_map(line => line.strip_prefix("element "))
    .filter_map(element => element.words().last()?.to_int())
  [vertex_count, triangle_count] = counts else panic("there aren't two elements")
  (vertices, faces) = (body[..12 * vertex_count], body[12 * vertex_count..])
  if faces.size != 13 * triangle_count { panic("the file has the wrong size") }
  Model {
    vertices: vertices.chunks(12).map(record => {
      [x, y, z] = map_three([0, 4, 8], at => F64(F32.from_bits(record.load_le32(at))))
      vec3(x, y, z)
    }),
    triangles: faces.chunks(13).map(record => {
      if record[0] != 3 { panic("a face isn't a triangle") }
      map_three([1, 5, 9], at => Size(record.load_le32(at)))
    }),
  }
}

pub fn map_three<T, U>(items: [T; 3], f: fn(T) -> U) -> [U; 3] {
  [f(items[0]), f(items[1]), f(items[2])]
}
