// Marching tetrahedra: the triangles that part a cube's inside corners from its outside ones.
//
// Every cube is cut into the same six tetrahedra, around its diagonal from the lowest corner to the
// highest. So two cubes cut the face between them the same way, and their triangles meet exactly.
part proofs/tetrahedra

import ./grid { Point, point }
import ./tally { Sample, steps_per_voxel, unknown }

// Bits 0, 1 and 2 are the corner's x, y and z.
pub type Corner = u8 where it < 8

// Every edge of these tetrahedra rises from its start along one, two or three axes, which are the
// bits of its direction. So each edge in the grid has just one name, whichever cube asks.
pub type Direction = Corner where it > 0
pub data Edge { start: Corner, direction: Direction }

// A triangle's vertices are on three edges, and run counterclockwise as seen from outside the part.
pub type Triangle = [Edge; 3]

// A triangle whose first two vertices are on a face of the cube. `toward` is the step to the cube
// beyond that face, which has the triangle that continues the surface.
pub data Seam { toward: Point, triangle: Triangle }

pub data Cut { triangles: List<Triangle>, seams: List<Seam> }

// The cut for each set of inside corners. The build tests this rule on the table below.
pub type Cuts = List<Cut>
  where it.size == 256,
    every inside in 0..256 {
      (every triangle in it[inside].triangles {
        it[inside].is_sound_triangle(u8(inside), triangle)
      })
        and every seam in it[inside].seams {
          seam.is_sound(u8(inside)) and every other in 0..256 {
            not seam.fits(u8(inside), u8(other)) or it[other].continues(seam)
          }
        }
    }

pub const cuts: Cuts = List.filled_by(256, inside => cut_cube(u8(inside)))

const tetrahedra: [[Corner; 4]; 6] = [
  [0, 1, 3, 7],
  [0, 1, 5, 7],
  [0, 2, 3, 7],
  [0, 2, 6, 7],
  [0, 4, 5, 7],
  [0, 4, 6, 7],
]

pub inline fn map_corners<T, U>(triangle: [T; 3], f: fn(T) -> U) -> [U; 3] {
  [f(triangle[0]), f(triangle[1]), f(triangle[2])]
}

pub inline fn offset(corner: Corner) -> Point {
  point(Int(corner) % 2, Int(corner) / 2 % 2, Int(corner) / 4)
}

// A point that's exactly on the surface counts as outside.
pub inline fn is_inside(sample: Sample) -> Bool { sample < 0 }

// How many steps along its edge a vertex is. It's never at either end, where the vertices of other
// edges could land on it.
pub type Fraction = u8 where it > 0

// An edge has a vertex only if both of its ends are known, and they're on opposite sides.
pub inline fn is_crossed(start: Sample, end: Sample) -> Bool {
  claim result == (min(start, end) < 0 <= max(start, end) < unknown)

  (start != unknown) & (end != unknown) & (is_inside(start) != is_inside(end))
}

// Returns where the field passes through 0 on an edge, to within a step.
pub inline fn crossing(start: Sample, end: Sample) -> Fraction {
  proved require is_crossed(start, end)
  claim (Int(start) * (steps_per_voxel - result) + Int(end) * result).abs()
    <= (Int(start) - Int(end)).abs()

  // Vectors can only divide floats. These are small enough that the quotient's whole part is exact.
  (near, far) = (i32(start).abs(), i32(end).abs())
  (top, span) = (near * steps_per_voxel + (near + far) / 2, near + far)
  nearest = F32(top) / F32(span)
  steps = nearest.to_int_clamped(1, steps_per_voxel - 1)

  // The division's error is tiny, so the step is near the true quotient, in floats and in integers.
  prove if span > 0 {
    (F64(nearest) * F64(span) - F64(top)).abs() <= 0.001 * F64(span)
  }

  prove if span > 0 and steps > 1 { F64(steps) <= F64(nearest) }
  prove if span > 0 and steps < 255 { F64(steps) + 1.0 > F64(nearest) }
  prove if span > 0 and steps > 1 { F64(steps) * F64(span) - F64(top) <= 0.01 * F64(span) }
  prove if span > 0 and steps < 255 { F64(top) - F64(steps) * F64(span) <= 1.01 * F64(span) }
  prove if span > 0 and steps > 1 { 100 * (Int(steps) * Int(span) - Int(top)) <= 2 * Int(span) }
  prove if span > 0 and steps < 255 { 100 * (Int(top) - Int(steps) * Int(span)) <= 102 * Int(span) }
  u8(steps)
}

// Returns a vertex's position in steps. `start` is the grid point that its edge starts at.
pub inline fn vertex(start: Point, direction: Direction, fraction: Fraction) -> Point {
  step = offset(direction)
  point(
    coordinate(start.x, step.x, fraction),
    coordinate(start.y, step.y, fraction),
    coordinate(start.z, step.z, fraction),
  )
}

// The same along one axis, where the edge's `step` is 0 or 1.
pub inline fn coordinate(start: Int, step: Int, fraction: Fraction) -> Int {
  start * steps_per_voxel + step * fraction
}

pub proof fn edges_never_share_a_vertex(
  first: (Point, Direction, Fraction),
  second: (Point, Direction, Fraction),
) {
  require first.0 != second.0 or first.1 != second.1
  claim vertex(first.0, first.1, first.2) != vertex(second.0, second.1, second.2)
}

fn cut_cube(inside: u8) -> Cut {
  triangles = tetrahedra.flat_map(corners => cut_tetrahedron(corners, inside))
  Cut { triangles, seams: triangles.flat_map(seams_of) }
}

fn cut_tetrahedron(corners: [Corner; 4], inside: u8) -> List<Triangle> {
  inner = corners.filter(corner => (inside >> corner) & 1 == 1)
  outer = corners.filter(corner => not inner.has(corner))
  [a, b, c, d] = (inner + outer) else panic("each corner is inside or outside")

  triangles: List<Triangle> = match inner.size {
    1 => [[edge(a, b), edge(a, c), edge(a, d)]]
    2 => [[edge(a, c), edge(a, d), edge(b, d)], [edge(a, c), edge(b, d), edge(b, c)]]
    3 => [[edge(a, d), edge(b, d), edge(c, d)]]
    else => []
  }

  if is_right_handed(a, b, c, d) { triangles } else { triangles.map(t => [t[0], t[2], t[1]]) }
}

fn edge(one: Corner, other: Corner) -> Edge { Edge { start: one & other, direction: one ^ other } }

fn is_right_handed(a: Corner, b: Corner, c: Corner, d: Corner) -> Bool {
  sides = [b, c, d].map(corner => offset(corner).to_vector() - offset(a).to_vector())
  sides[0].cross(sides[1]).dot(sides[2]) > 0.0
}

fn seams_of(triangle: Triangle) -> List<Seam> {
  var seams = List<Seam>()
  for turn in 0..3 {
    (first, second) = (triangle[turn], triangle[(turn + 1) % 3])
    high_faces = first.start & second.start
    low_faces = 7 ^ (first.start | first.direction | second.start | second.direction)
    if high_faces == 0 and low_faces == 0 { continue }
    toward = offset(high_faces).plus(offset(low_faces).times(-1))
    seams.push(Seam { toward, triangle: [first, second, triangle[(turn + 2) % 3]] })
  }

  seams
}
