// The scanner is at (1, 2, 3), and is rolled a quarter turn.
const header = """
  P5
  # made by hand
  # lens 500 400 0.5 0
  # pose 0 -1 0 1  1 0 0 2  0 0 1 3
  # unit 0.1
  2 1
  65535

  """

// The first pixel's bytes are two blanks.
const pixels: [u8; 4] = [10, 32, 1, 2]

fn file_with(part: Str, replacement: Str) -> List<u8> {
  concat([header.replace(part, replacement), pixels])
}

fn decode(file: [u8]) -> Scan {
  Preface { camera, unit, size, .. } = parse(file, file.size)
  Scan { camera, unit, depths: file[size..].chunks(2).map(pixel => pixel.load_be16(0)) }
}

test "a scan has its lens, its pose and its depths" {
  scan = decode(concat([header, pixels]))
  expect scan.camera.lens == Lens { focal_x: 500.0, focal_y: 400.0, center_x: 0.5, center_y: 0.0 }
  expect scan.camera.pose.transform_point(vec3(10.0, 0.0, 0.0)) == vec3(1.0, 12.0, 3.0)
  expect scan.unit == 0.1
  expect scan.depths == [0x0a20, 0x0102]
}

test "comments may come anywhere among the header's numbers" {
  expect decode(file_with("# unit 0.1\n2 1", "2#unit 0.25\r\n1")).unit == 0.25
}

test "a scan that's written reads back the same" (first: u16, second: u16) {
  scan = Scan { ..decode(concat([header, pixels])), depths: [first, second] }
  expect decode(scan.encode()) == scan
}

test "each mistake in the picture is named" {
  expect decode("") fails :not_pgm
  expect decode(file_with("P5", "P2")) fails :not_pgm
  expect decode(file_with("2 1\n", "0 1\n")) fails :bad_size
  expect decode(file_with("2 1\n", "2 32769\n")) fails :bad_size
  expect decode(file_with("65535", "255")) fails :not_16_bit
  expect decode(file_with("2 1\n", each("1 1\n", "32768 32768\n"))) fails :bad_length
}

test "a lens has to be given once, in full" {
  wrong = each("", "lens 0 400 0.5 0", "lens 500 400 0.5", "lens 500 400 1e999 0", "lens a b c d")
  expect decode(file_with("lens 500 400 0.5 0", wrong)) fails :bad_lens
  expect decode(file_with("500 400", "500 0.9")) fails :bad_lens
  expect decode(file_with("made by hand", "lens 1 1 0 0")) fails :bad_lens
}

test "a pose has to be a rotation and a move" {
  expect decode(file_with("0 0 1 3", "0 0 1")) fails :bad_pose
  expect decode(file_with("0 0 1 3", each("0 0 -1 3", "0 0 1.01 3", "0.1 0 1 3"))) fails :not_rigid
}

test "a unit has to be above 0" {
  expect decode(file_with("unit 0.1", each("", "unit 0", "unit -1", "unit nan"))) fails :bad_unit
}

test "a file that's cut short is refused" {
  file = concat([header, pixels])
  expect decode(file[..each(0..file.size)]) fails _
}

test "the start of a file is enough, once it has the whole header" {
  file = concat([header, pixels])
  size = each(0..file.size)
  if size < header.size {
    expect parse(file[..size], file.size) fails _
  } else {
    expect parse(file[..size], file.size) == parse(file, file.size)
  }
}
