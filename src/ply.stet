// Writes a mesh as a binary PLY file, with positions in millimeters.
import parallel
import vectors { Vec3 }
import ./grid { Point, Voxel }
import ./mesh { Mesh }
import ./tally { steps_per_voxel }

// The file numbers its vertices with 32 bits.
pub const max_vertices = 1 << 32

const vertex_bytes = 12
const triangle_bytes = 13

// How many pieces are encoded at a time. That comes to a few megabytes.
const batch_size = 1024

// Passes the file to `add`, a part at a time.
pub fn write<E>(mesh: Mesh, voxel: Voxel, add: fn([u8]) fails E) {
  require mesh.vertex_count <= max_vertices

  add(header(mesh))
  write_pieces(mesh.piece_count(), index => encode_vertices(mesh, index, voxel), add)
  write_pieces(mesh.piece_count(), index => encode_triangles(mesh, index), add)
}

pub inline fn to_millimeters(position: Point, voxel: Voxel) -> Vec3<F64> {
  position.to_vector() * (voxel / steps_per_voxel)
}

fn header(mesh: Mesh) -> Text {
  """
    ply
    format binary_little_endian 1.0
    comment lengths are in millimeters
    element vertex {mesh.vertex_count}
    property float x
    property float y
    property float z
    element face {mesh.triangle_count}
    property list uchar uint vertex_indices
    end_header

    """
}

fn write_pieces<E>(count: Size, encode: pure fn(Size) -> List<u8>, add: fn([u8]) fails E) {
  for first in 0..count by batch_size {
    for bytes in parallel.filled_by(min(batch_size, count - first), k => encode(first + k)) {
      add(bytes)
    }
  }
}

fn encode_vertices(mesh: Mesh, index: Size, voxel: Voxel) -> List<u8> {
  var bytes = List.filled(vertex_bytes * mesh.vertices_in(index), u8(0)), at = 0
  mesh.each_vertex(index, position => {
    Vec3 { x, y, z } = to_millimeters(position, voxel).to_f32()
    edit record = bytes[at..at + vertex_bytes]
    record.store_le32(0, x.bits())
    record.store_le32(4, y.bits())
    record.store_le32(8, z.bits())
    at += vertex_bytes
  })

  bytes
}

fn encode_triangles(mesh: Mesh, index: Size) -> List<u8> {
  var bytes = List.filled(triangle_bytes * mesh.triangles_in(index), u8(0)), at = 0
  mesh.each_triangle(index, ([a, b, c]) => {
    edit record = bytes[at..at + triangle_bytes]
    record[0] = 3
    record.store_le32(1, u32(a))
    record.store_le32(5, u32(b))
    record.store_le32(9, u32(c))
    at += triangle_bytes
  })

  bytes
}
