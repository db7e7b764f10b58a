// Writes a mesh as a binary PLY file, with positions in millimeters.
import parallel
import vectors { Vec3 }
import cpu/simd
import cpu/simd512
import ./grid { Point, Voxel }
import ./mesh { Mesh }
import ./mirror { Mirror }
import ./simd_width { lanes }
import ./tally { steps_per_voxel }
import ./tetrahedra { map_corners }

// The file numbers its vertices with 32 bits.
pub const max_vertices = 1 << 32

// Within this many voxels of the origin, rounding moves a coordinate by about an eighth of a step
// at most. It takes a sixth to line up vertices that are on three edges of a tetrahedron.
const safe_reach = 8000.0

const vertex_bytes = 12
const triangle_bytes = 13

// How many pieces go in a part of the file, and how many parts are encoded at a time. A part comes
// to a few hundred kilobytes.
const part_size = 64
const batch_size = 18

// Passes the file to `add`, a part at a time. With a plane, it has the mesh's mirror image, so ask
// `can_hold_image` first.
pub fn write<E>(mesh: Mesh, voxel: Voxel, plane: Mirror?, add: nonblocking fn([u8]) fails E) {
  require mesh.vertex_count <= max_vertices

  add(header(mesh))
  parts = mesh.piece_count().ceil_div(part_size)
  write_parts(2 * parts, (part, edit bytes) => {
    start = part % parts * part_size
    end = min(start + part_size, mesh.piece_count())
    if part < parts {
      encode_vertices(mesh, start, end, voxel, plane, edit bytes)
    } else {
      encode_triangles(mesh, start, end, plane is not none, edit bytes)
    }
  }, add)
}

pub inline fn to_millimeters(position: Point, voxel: Voxel) -> Vec3<F64> {
  position.to_vector() * (voxel / steps_per_voxel)
}

// Rounding comes last, since doing it twice could merge two vertices.
inline fn as_saved(position: Point, voxel: Voxel, plane: Mirror?) -> Vec3<F32> {
  scanned = to_millimeters(position, voxel)
  (plane?.image(scanned) else scanned).to_f32()
}

// An image can be so far out that the file's floats are too coarse for it. This is true if rounding
// moves no vertex by over half a step, and leaves no triangle flat or turned over.
pub fn can_hold_image(mesh: Mesh, voxel: Voxel, plane: Mirror) -> Bool {
  by_piece = parallel.filled_by(mesh.piece_count(), index => {
    corner = plane.image(mesh.first_point(index).to_vector() * voxel)
    if corner.max_abs_component() < safe_reach * voxel { return true }

    var are_held = true
    mesh.each_placed_triangle(index, corners => {
      if not can_hold_triangle(corners, voxel, plane) { are_held = false }
    })

    are_held
  })

  not by_piece.has(false)
}

inline fn can_hold_triangle(corners: [Point; 3], voxel: Voxel, plane: Mirror) -> Bool {
  exact = map_corners(corners, at => plane.image(to_millimeters(at, voxel)))
  saved = map_corners(corners, at => as_saved(at, voxel, plane).to_f64())

  // Each corner is mirrored back, since a plane can be too distant even for the floats of `exact`.
  [0, 1, 2].all(k => nearest_steps(plane.image(saved[k]), voxel) == corners[k].to_vector())
    and normal(saved).dot(normal(exact)) > 0.0
}

inline fn nearest_steps(position: Vec3<F64>, voxel: Voxel) -> Vec3<F64> {
  (position * (steps_per_voxel / voxel)).map(steps => steps.round())
}

inline fn normal(corners: [Vec3<F64>; 3]) -> Vec3<F64> {
  (corners[1] - corners[0]).cross(corners[2] - corners[0])
}

fn header(mesh: Mesh) -> Text {
  """
    ply
    format binary_little_endian 1.0
    comment lengths are in millimeters
    element vertex {mesh.vertex_count}
    property float x
    property float y
    property float z
    element face {mesh.triangle_count}
    property list uchar uint vertex_indices
    end_header

    """
}

// This thread writes a batch of parts while the others encode the next. `encode` replaces what an
// earlier part left in its list.
fn write_parts<E>(
  count: Size,
  encode: pure fn(Size, edit List<u8>),
  add: nonblocking fn([u8]) fails E,
) {
  var ready = List.filled(batch_size, List<u8>()), next = List.filled(batch_size, List<u8>())
  for first in 0..count + batch_size by batch_size {
    _ = parallel.both_complete(
      () => for bytes in ready { add(bytes) },
      () => next.parallel_each((k, edit bytes) => {
        if first + k < count { encode(first + k, edit bytes) } else { bytes.clear() }
      }),
    )

    swap(edit ready, edit next)
  }
}

fn resize(edit bytes: List<u8>, size: Size) {
  bytes.truncate(size)
  bytes.grow_to(size, 0)
}

simd fn encode_vertices(
  mesh: Mesh,
  start: Size,
  end: Size,
  voxel: Voxel,
  plane: Mirror?,
  edit bytes: List<u8>,
) {
  simd.enable_gathers()
  simd512.enable()
  resize(edit bytes, vertex_bytes * mesh.vertices_in(start, end))
  var at = 0
  for index in start..end {
    mesh.each_vertex_group(index, (group, count) => {
      var records = [u32(0); 3 * lanes]
      for k in 0..lanes {
        Vec3 { x, y, z } = as_saved(group.position(k), voxel, plane)
        (records[3 * k], records[3 * k + 1], records[3 * k + 2]) = (x.bits(), y.bits(), z.bits())
      }

      edit out = bytes[at..at + vertex_bytes * count]
      for word in 0..3 * count { out.store_le32(4 * word, records[word]) }
      at += out.size
    })
  }
}

fn encode_triangles(mesh: Mesh, start: Size, end: Size, is_mirrored: Bool, edit bytes: List<u8>) {
  resize(edit bytes, triangle_bytes * mesh.triangles_in(start, end))
  var at = 0
  for index in start..end {
    mesh.each_triangle(index, ([a, b, c]) => {
      // A mirror image would be inside out if its corners ran the same way around.
      (second, third) = if is_mirrored { (c, b) } else { (b, c) }
      edit record = bytes[at..at + triangle_bytes]
      record[0] = 3
      record.store_le32(1, u32(a))
      record.store_le32(5, u32(second))
      record.store_le32(9, u32(third))
      at += triangle_bytes
    })
  }
}
