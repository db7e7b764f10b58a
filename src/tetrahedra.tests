import ./plain
import ./testing/meshes { map_three }

fn has_corner(set: Int, corner: Corner) -> Bool { (set >> corner) & 1 == 1 }

fn midpoint(edge: Edge) -> Point { vertex(offset(edge.start), edge.direction, 128) }

fn sides_of(cut: Cut) -> List<(Edge, Edge)> {
  cut.triangles.flat_map(t => [(t[0], t[1]), (t[1], t[2]), (t[2], t[0])])
}

test "an edge has a vertex exactly if one end is inside" {
  for inside, cut in cuts {
    with_vertex = cut.triangles.flat_map(triangle => triangle)
    for start in u8(0)..8 {
      for direction in u8(1)..8 {
        is_crossed = (start & direction) == 0
          and has_corner(inside, start) != has_corner(inside, start | direction)
        expect with_vertex.has(Edge { start, direction }) == is_crossed
      }
    }
  }
}

test "every triangle faces away from the inside" {
  for inside, cut in cuts {
    for triangle in cut.triangles {
      [a, b, c] = map_three(triangle, edge => midpoint(edge).to_vector())
      for edge in triangle {
        rise = (b - a).cross(c - a).dot(offset(edge.direction).to_vector())
        expect if has_corner(inside, edge.start) { rise > 0.0 } else { rise < 0.0 }
      }
    }
  }
}

test "a cube's surface is open only at its seams, which lie on the faces that they name" {
  for cut in cuts {
    sides = sides_of(cut)
    open = sides.filter(((from, to)) => not sides.has((to, from)))
    expect open == cut.seams.map(seam => (seam.triangle[0], seam.triangle[1]))
    for seam in cut.seams {
      toward = seam.toward.to_vector()
      expect toward.length() == 1.0
      for edge in seam.triangle[..2] {
        expect (midpoint(edge).plus(point(-128, -128, -128))).to_vector().dot(toward) == 128.0
      }
    }
  }
}

test "a vertex is where the field passes through 0, but never on a grid point" {
  expect crossing(-100, 300) == 64
  expect crossing(300, -100) == 192
  expect crossing(0, -5) == 1
  expect crossing(-5, 0) == 255
}

test "dividing floats gives the same fraction as dividing integers, for every pair of samples" {
  for inside in i16(-tally.max_distance)..0 {
    for outside in i16(0)..=tally.max_distance {
      expect crossing(inside, outside) == plain.crossing(inside, outside)
      expect crossing(outside, inside) == plain.crossing(outside, inside)
    }
  }
}
