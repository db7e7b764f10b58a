// Groups the mesh's open edges into openings, and says where to point the scanner for each.
import graph { UnionFind }
import vectors { Vec3 }
import ./bounds { Bounds, everywhere }
import ./grid { Voxel }
import ./mesh { RimEdge }
import ./mirror { Mirror }
import ./ply { to_millimeters }

// A hole has surface around its rim. An edge has the surface inside it: it's the outline of the
// whole part, or of an island. A cut is either, if its whole rim is in the faces of the box, where
// rescanning won't close it.
pub type Kind = hole | edge | cut

// Lengths are in millimeters. `facing` points from the center to where the scanner should stand.
pub data Opening { kind: Kind, center: Vec3<F64>, width: F64, rim_length: F64, facing: Vec3<F64> }

// At the end of a tube, the surface is neither around the rim nor inside it. That's a hole, to be
// scanned from beyond the end. So an edge's surface has to lean inward by at least this sine.
const min_lean = 0.1

// Returns the openings, widest first. Rims that touch at a vertex count as one.
pub fn find(rim: [RimEdge], voxel: Voxel, bounds: Bounds = everywhere) -> List<Opening> {
  openings = connected_rims(rim).map(edges => {
    opening = describe(edges, voxel)
    is_cut = edges.all(edge => bounds.has_in_face(edge.from.position, edge.to.position))
    if is_cut { Opening { ..opening, kind: :cut } } else { opening }
  })

  openings.sorted_by(opening => -opening.width)
}

// Returns the same opening in the mesh's mirror image. Measuring that again could round
// differently, and so reorder openings of one width.
pub fn Opening.mirrored(self, plane: Mirror) -> Opening {
  claim identical((result.kind, result.width, result.rim_length), (@kind, @width, @rim_length))

  Opening {
    ..self,
    center: plane.axis.change(plane.image(@center), without_minus_zero),
    facing: plane.axis.change(plane.turn(@facing), without_minus_zero),
  }
}

// Rounding can leave a zero slightly negative, which would print as -0.000.
fn without_minus_zero(number: F64) -> F64 {
  if number.abs() < 0.0005 { 0.0 } else { number }
}

pub fn to_csv(openings: [Opening]) -> Text {
  var csv = "kind,x,y,z,width,rim_length,facing_x,facing_y,facing_z\n"
  for Opening { kind, center, width, rim_length, facing } in openings {
    numbers = [center.x, center.y, center.z, width, rim_length, facing.x, facing.y, facing.z]
    csv.add("{kind.name},{numbers.map(number => number.to_fixed(3)).join(",")}\n")
  }

  csv
}

fn connected_rims(rim: [RimEdge]) -> List<List<RimEdge>> {
  // The rim has few of the mesh's vertices, so they get small numbers of their own.
  var numbers = Map<Size, Size>(), sets = UnionFind.new()
  for edge in rim {
    from = numbers.get_or_insert(edge.from.number, numbers.size)
    to = numbers.get_or_insert(edge.to.number, numbers.size)
    _ = sets.union(from, to)
  }

  var rims = Map<Size, List<RimEdge>>()
  for edge in rim {
    number = numbers.get(edge.from.number) else panic("every vertex was given a number")
    rims.get_or_insert(sets.find(number), []).push(edge)
  }

  rims.values()
}

fn describe(edges: [RimEdge], voxel: Voxel) -> Opening {
  require edges.size > 0

  // These are sums along the rim. `lid` is the normal of a patch that would close it, and `around`
  // is that of the surface beside it.
  origin = to_millimeters(edges[0].from.position, voxel)
  var rim_length = 0.0, moment = Vec3<F64>.zero(), lid = Vec3<F64>.zero(), around = Vec3<F64>.zero()
  for edge in edges {
    from = to_millimeters(edge.from.position, voxel) - origin
    to = to_millimeters(edge.to.position, voxel) - origin
    opposite = to_millimeters(edge.opposite.position, voxel) - origin
    length = (to - from).length()
    rim_length += length
    moment += from.mix(to, 0.5) * length
    lid += to.cross(from)
    around += (to - from).cross(opposite - from).normalize_or_zero() * length
  }

  center = origin + moment / rim_length
  var radius = 0.0
  for edge in edges {
    radius = max(radius, (to_millimeters(edge.from.position, voxel) - center).length())
  }

  // A rim that encloses no area has no lid.
  facing = lid.normalize() else around.normalize_or_zero()
  is_edge = facing.dot(around) < -min_lean * rim_length
  Opening {
    kind: if is_edge { :edge } else { :hole },
    center,
    width: 2.0 * radius,
    rim_length,
    facing: if is_edge { -facing } else { facing },
  }
}
