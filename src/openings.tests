import vectors { vec3 }
import ./grid { Point, point }
import ./tally { Sample, unknown }
import ./testing/fields { field_from, field_of, tangle }

// The openings in a field that goes from -8 to 7 on each axis, with 2 mm voxels.
fn openings_in(sample_at: fn(Point) -> Sample) -> List<Opening> {
  find(mesh.extract(field_of(point(-8, -8, -8), point(7, 7, 7), sample_at)).rim(), 2.0)
}

fn to_sample(distance: F64) -> Sample { i16((distance * 256.0).to_int_clamped(-768, 768)) }

fn floor_sample(at: Point) -> Sample { to_sample(F64(at.z) - 0.5) }

test "a closed surface has no openings" {
  expect openings_in(at => to_sample(at.to_vector().length() - 5.0)).is_empty()
}

test "a floor has an edge and its holes, widest first" {
  gaps = [point(-4, -4, 0), point(0, 3, 1), point(1, 3, 1)]
  expect to_csv(openings_in(at => if gaps.has(at) { unknown } else { floor_sample(at) })) == """
    kind,x,y,z,width,rim_length,facing_x,facing_y,facing_z
    edge,-1.000,-1.000,1.000,42.426,120.000,0.000,0.000,1.000
    hole,1.000,6.000,1.000,7.211,20.000,0.000,0.000,1.000
    hole,-8.000,-8.000,1.000,5.657,16.000,0.000,0.000,1.000

    """
}

test "a mirrored zero prints without a sign, and the other axes print as they did" {
  (number, mirrored) =
    each((0.0, "0.000"), (-0.0, "0.000"), (1e-15, "0.000"), (0.00049, "0.000"), (0.0005, "-0.001"))
  vector = vec3(number, -1e-15, 1.0)
  opening = Opening { kind: :hole, center: vector, width: 2.0, rim_length: 7.0, facing: vector }
  expect to_csv([opening.mirrored(Mirror { axis: :x, at: 0.0 })]).lines()[1]
    == "hole,{mirrored},-0.000,1.000,2.000,7.000,{mirrored},-0.000,1.000"
}

test "holes that touch at a corner are listed as one" {
  gaps = [point(-1, -1, 0), point(1, 1, 0)]
  openings = openings_in(at => if gaps.has(at) { unknown } else { floor_sample(at) })
  expect openings.map(opening => (opening.kind.name, opening.rim_length))
    == [("edge", 120.0), ("hole", 32.0)]
}

test "a ball that wasn't scanned from one side is to be scanned from there" {
  [opening] = openings_in(at => if at.x < -3 {
    unknown
  } else {
    to_sample(at.to_vector().length() - 5.0)
  }) else panic("there isn't exactly one hole")

  expect opening.kind == :hole and opening.facing.x.is_near(-1.0, 1e-12)
  expect (opening.center - vec3(-6.0, 0.0, 0.0)).length() < 0.1 and opening.width.is_near(16.0, 0.1)
}

test "each end of a tube is to be scanned from beyond it" {
  openings = openings_in(at => to_sample(at.to_vector().xy().length() - 5.0))
  expect openings.size == 2
  for opening in openings {
    expect opening.kind == :hole and opening.facing.z == opening.center.z.sign()
  }
}

test "each open edge is in one closed rim, inside the opening that's listed for it" (seed: u64) {
  rim = mesh.extract(field_from(tangle(seed, 2))).rim()
  rims = connected_rims(rim)
  expect rims.sum(edges => edges.size) == rim.size and Set.of(rims.flatten()) == Set.of(rim)
  openings = find(rim, 1.0)
  expect openings.size == rims.size
  for edges in rims {
    expect edges.map(edge => edge.from.number).sorted()
      == edges.map(edge => edge.to.number).sorted()
    opening = describe(edges, 1.0)
    expect openings.has(opening) and opening.facing.length().is_near(1.0, 1e-9)
    for edge in edges {
      expect (to_millimeters(edge.to.position, 1.0) - opening.center).length()
        <= opening.width / 2.0
    }
  }
}

// The kinds of the openings in what a box leaves of a field. Their other columns are as usual.
fn kinds_within(low: Point, high: Point, sample_at: fn(Point) -> Sample) -> List<Kind> {
  rim = mesh.extract(field_of(low, high, sample_at)).rim()
  (found, usual) = (find(rim, 2.0, Bounds { low, high }), find(rim, 2.0))
  expect found.size == usual.size
  for k, opening in found {
    expect opening == usual[k] or opening == Opening { ..usual[k], kind: :cut }
  }

  found.map(opening => opening.kind)
}

test "a ball that reaches through each face of a box has six cuts" {
  expect kinds_within(
    point(-4, -4, -4),
    point(4, 4, 4),
    at => to_sample(at.to_vector().length() - 4.8),
  ) == List.filled(6, Kind.cut)
}

test "a gap in a floor that a box cuts out is a hole, and one at a face keeps the rim an edge" {
  (low, high) = (point(-4, -5, -2), point(6, 3, 2))
  expect kinds_within(low, high, at => if at == point(0, 0, 0) {
    unknown
  } else {
    floor_sample(at)
  }) == [:cut, :hole]

  expect kinds_within(low, high, at => if at == point(6, 0, 0) {
    unknown
  } else {
    floor_sample(at)
  }) == [:edge]
}

test "a rim's side that runs from one face of a box to another isn't in either" {
  // The floor is one cube wide, so each of its vertices is in a face.
  expect kinds_within(point(0, -5, -2), point(1, 5, 2), at => if at.y > 2 {
    unknown
  } else {
    floor_sample(at)
  }) == [:edge]
}
