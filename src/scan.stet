// A depth scan, and the file that holds one.
//
// The file is a binary 16-bit PGM picture. Three comments in its header say where the scanner stood
// and what the numbers mean, so one file is all that a scan needs. README.md has the format.
must not panic

import vectors { Vec3, vec3 }
import extra/space { Affine, Mat3 }

// With sides this short, a pixel's index fits in the i32 lanes of a vector.
pub const max_side = 32_768
pub type Side = Int where 1 <= it <= max_side

// How far the pose's axes may be from unit length and from right angles. Four decimal places pass.
const rotation_tolerance = 0.001

// A pinhole lens. All four numbers are in pixels, and the first pixel's center is at (0, 0).
pub data Lens { focal_x: F64, focal_y: F64, center_x: F64, center_y: F64 }

// The pose takes the scanner's own space, where x points right, y down and z ahead, to the part's.
pub data Camera { lens: Lens, pose: Affine<F64>, width: Side, height: Side }

// A depth is a distance along the scanner's z, in steps of `unit` millimeters, or 0 for no reading.
pub data Scan { camera: Camera, unit: F64, depths: List<u16> }
  where depths.size == camera.width * camera.height

// What a file says before its pixels. Those start at `size`, as two bytes each with the high one
// first. `to_scanner` undoes the pose's rotation.
pub data Preface { camera: Camera, to_scanner: Mat3<F64>, unit: F64, size: Size }

pub table Problem | message: LogLine {
  not_pgm         | "it isn't a binary PGM picture"
  bad_size        | "its width and height have to be from 1 to 32768"
  not_16_bit      | "its largest value has to be 65535"
  bad_length      | "it doesn't have exactly two bytes for each pixel"
  bad_lens        | "it needs one line '# lens FX FY CX CY', with FX and FY at least 1"
  bad_pose        | "it needs one line '# pose' with 12 numbers"
  not_rigid       | "its pose stretches or mirrors the scan"
  bad_unit        | "it needs one line '# unit MM', with MM above 0"
}

// Returns the point that a pixel sees at a depth of 1, in the scanner's own space.
pub inline fn Lens.ray(self, column: F64, row: F64) -> Vec3<F64> {
  vec3((column - @center_x) / @focal_x, (row - @center_y) / @focal_y, 1.0)
}

// Below 1, a single pixel would take in over 50 degrees, so the numbers can't be in pixels.
pub fn Lens.is_too_short(self) -> Bool { @focal_x < 1.0 or @focal_y < 1.0 }

// `start` is the first bytes of a file, or all of them. If it ends inside the header, this fails.
pub fn parse(start: [u8], file_size: Size) -> Preface {
  claim if succeeds {
    result.size + 2 * result.camera.width * result.camera.height == file_size
  }

  var header = Header { rest: start }
  if header.next_word() != "P5".bytes { fail Problem.not_pgm }
  width = Side.of(header.next_number()) else fail Problem.bad_size
  height = Side.of(header.next_number()) else fail Problem.bad_size
  if header.next_number() != 65_535 { fail Problem.not_16_bit }

  // One blank ends the header. A second would be the first half of a pixel.
  size = file_size - 2 * width * height
  if size < 0 or size != start.size - header.rest.size + 1 { fail Problem.bad_length }
  if not (header.rest.first() is some(byte) and byte.is_space()) { fail Problem.not_pgm }

  camera = Camera { lens: header.lens(), pose: header.pose(), width, height }
  to_scanner = camera.pose.linear.inverse() else fail Problem.not_rigid
  Preface { camera, to_scanner, unit: header.unit(), size }
}

pub fn Scan.encode(self) -> List<u8> {
  Camera { lens, pose, width, height } = @camera
  Mat3 { x, y, z } = pose.linear
  var file = concat([
    "P5\n",
    "# lens {lens.focal_x} {lens.focal_y} {lens.center_x} {lens.center_y}\n",
    "# pose {x.x} {y.x} {z.x} {pose.at.x} {x.y} {y.y} {z.y} {pose.at.y}",
    " {x.z} {y.z} {z.z} {pose.at.z}\n",
    "# unit {@unit}\n",
    "{width} {height}\n65535\n",
  ])

  for depth in @depths { file.put_be16(depth) }
  file
}

type Header { rest: [u8], comments: List<[u8]> = [] }

// Returns the next word, which is empty at the end of the file, and keeps the comments before it.
fn Header.next_word(edit self) -> [u8] {
  @rest = @rest.trim_start()
  while @rest.strip_prefix("#") is some(comment) {
    end = comment.find_or_end('\n')
    @comments.push(comment[..end])
    @rest = comment[end..].trim_start()
  }

  end = @rest.find_where(byte => byte.is_space() or byte == '#') else @rest.size
  word = @rest[..end]
  @rest = @rest[end..]
  word
}

fn Header.next_number(edit self) -> Int { @next_word().parse_digits(10) else fail Problem.not_pgm }

// Returns the numbers of the comment that starts with this name. Returns none unless there's
// exactly one such comment, and it has nothing else but finite numbers.
fn Header.numbers(self, name: Str) -> List<F64>? {
  lines = @comments.map(comment => comment.words().list())
  [line] = lines.filter(words => words.first() == name.bytes) else return none
  var numbers = List<F64>()
  for at in 1..line.size {
    number = try line[at].to_float()
    if not number.is_finite() { return none }
    numbers.push(number)
  }

  numbers
}

fn Header.lens(self) -> Lens {
  some([focal_x, focal_y, center_x, center_y]) = @numbers("lens") else fail Problem.bad_lens
  lens = Lens { focal_x, focal_y, center_x, center_y }
  if lens.is_too_short() { fail Problem.bad_lens }
  lens
}

fn Header.pose(self) -> Affine<F64> {
  some([xx, yx, zx, at_x, xy, yy, zy, at_y, xz, yz, zz, at_z]) =
    @numbers("pose") else fail Problem.bad_pose

  linear = Mat3 { x: vec3(xx, xy, xz), y: vec3(yx, yy, yz), z: vec3(zx, zy, zz) }
  if not is_rotation(linear) { fail Problem.not_rigid }
  Affine { linear, at: vec3(at_x, at_y, at_z) }
}

fn Header.unit(self) -> F64 {
  some([unit]) = @numbers("unit") else fail Problem.bad_unit
  if unit <= 0.0 { fail Problem.bad_unit }
  unit
}

fn is_rotation(matrix: Mat3<F64>) -> Bool {
  Mat3 { x, y, z } = matrix
  errors = [x.length() - 1.0, y.length() - 1.0, x.dot(y), (x.cross(y) - z).length()]
  errors.all(error => error.abs() <= rotation_tolerance)
}
