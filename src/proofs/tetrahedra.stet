// What's true of every entry in `cuts`. The build tries all 256, and the lemmas pass that on.
part of tetrahedra

// True if this is an edge of the cube, and just one of its ends is inside.
pub fn Edge.is_crossed(self, inside: u8) -> Bool {
  @start & @direction == 0 and (inside >> @start) & 1 != (inside >> (@start | @direction)) & 1
}

// Returns how many of the triangles have a side that runs from one edge's vertex to another's.
pub fn Cut.count_side(self, from: Edge, to: Edge) -> Size {
  @triangles.count(
    t => t[0] == from and t[1] == to or t[1] == from and t[2] == to or t[2] == from and t[0] == to
  )
}

// True if `other` is a set of inside corners for the cube beyond the seam, which agrees with
// `inside` on their common face.
pub fn Seam.fits(self, inside: u8, other: u8) -> Bool {
  (low, high) = if @toward.x + @toward.y + @toward.z > 0 {
    (inside, other)
  } else {
    (other, inside)
  }

  if @toward.x != 0 {
    (low >> 1) & 0x55 == high & 0x55
  } else if @toward.y != 0 {
    (low >> 2) & 0x33 == high & 0x33
  } else {
    low >> 4 == high & 0x0f
  }
}

pub fn Seam.axis(self) -> Direction {
  if @toward.x != 0 { 1 } else if @toward.y != 0 { 2 } else { 4 }
}

// Returns the name that the cube beyond the seam has for an edge of their common face.
pub fn Seam.across(self, edge: Edge) -> Edge { Edge { ..edge, start: edge.start ^ @axis() } }

// A seam leads to one of the cube's six neighbors, and its side is on the face between them.
pub fn Seam.is_sound(self, inside: u8) -> Bool {
  step = offset(@axis())
  (@toward == step or @toward == step.times(-1))
    and @has_on_face(@triangle[0])
    and @has_on_face(@triangle[1])
    and @triangle[0].is_crossed(inside)
}

pub fn Seam.has_on_face(self, edge: Edge) -> Bool {
  edge.direction & @axis() == 0 and (edge.start & @axis() != 0) == (@toward == offset(@axis()))
}

// A side joins two different vertices. No other triangle has it, and either just one has it the
// other way around, or it's a seam.
pub fn Cut.is_sound_side(self, inside: u8, from: Edge, to: Edge) -> Bool {
  from.is_crossed(inside)
    and from != to
    and @count_side(from, to) == 1
    and @count_side(to, from)
        + @seams.count(seam => seam.triangle[0] == from and seam.triangle[1] == to)
      == 1
}

pub fn Cut.is_sound_triangle(self, inside: u8, triangle: Triangle) -> Bool {
  [a, b, c] = triangle
  @is_sound_side(inside, a, b) and @is_sound_side(inside, b, c) and @is_sound_side(inside, c, a)
}

// True if this is the cut beyond the seam, and just one of its triangles has the seam's side the
// other way around.
pub fn Cut.continues(self, seam: Seam) -> Bool {
  @count_side(seam.across(seam.triangle[1]), seam.across(seam.triangle[0])) == 1
}

pub proof fn seams_are_sound(inside: u8, seam: Seam, other: u8) {
  require cuts[inside].seams.has(seam)
  claim seam.is_sound(inside)
  claim if seam.fits(inside, other) { cuts[other].continues(seam) }
}

// Two cubes fit if they agree about each corner of their common face.
pub proof fn fits_by_corners(inside: u8, seam: Seam, other: u8) {
  require seam.is_sound(inside)
  require every corner in 0..8 {
    (x, y, z) =
      (corner % 2 - seam.toward.x, corner / 2 % 2 - seam.toward.y, corner / 4 - seam.toward.z)
    if 0 <= x <= 1 and 0 <= y <= 1 and 0 <= z <= 1 {
      has_bit(inside, corner) == has_bit(other, x + 2 * y + 4 * z)
    }
  }

  claim seam.fits(inside, other)
  claim other != 0 and other != 255
}

pub spec fn Seam.leads_to_a_neighbor(self) -> Bool {
  @toward.x.abs() + @toward.y.abs() + @toward.z.abs() == 1
}

pub proof fn seams_lead_to_neighbors(inside: u8, seam: Seam) {
  require cuts[inside].seams.has(seam)
  claim seam.leads_to_a_neighbor()
}
