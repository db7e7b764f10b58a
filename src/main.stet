// The scanfuse command. This is the only module that uses files.
import cli
import cores
import file_changes
import io
import system
import ./bounds { Bounds, Corners, everywhere }
import ./carve { carve }
import ./census { Census }
import ./coverage
import ./depth_map { DepthMap }
import ./field
import ./grid { Voxel }
import ./mesh { Mesh }
import ./mirror { Mirror }
import ./openings
import ./ply
import ./sample
import ./scan { Camera, Preface, Side }
import ./score { Score, Voter }
import ./shrink { Factor }
import ./tally { MinScans }
import ./view { View }

// A run changes files in only two ways. The mesh is saved whole, under a name that's been checked
// against the scans, and a sample is saved only under a name that's free.
claim before file_changes.save_by_writer(path, _, _) {
  any check_output(out, scans) returned _ {
    identical(path, out.path())
      and load_scans(files: scans) returned _
      and refuse_copies(files: scans) returned _
  }
}

claim never uses files except [
  files.read,
  file_changes.save_by_writer,
  file_changes.Writer.add,
  io.make_folders,
  io.save_new,
]

const usual_header_bytes = 4096
const piece_bytes = 128 * 1024

// Fuses depth scans into one mesh.
type Command =
  | fuse(scans: Files, FuseOptions)  // fuse scans into a mesh, and print its holes
  | sample(SampleOptions)            // write scans of a made-up engine cover, to try it on

type Count = Int where it >= 1
type SampleCount = Int where 1 <= it <= 1000  // The samples' names have three digits.
type Files = List<cli.File> where it.size > 0

data FuseOptions {
  out: cli.File,            // the .ply file to save the mesh in
  voxel: Voxel = 1.0,       // the grid's spacing, in millimeters
  min_scans: MinScans = 2,  // how many scans have to measure a place for it to get a surface
  shrink: Factor = 1,       // make one pixel of each N by N, for fine, noisy scans; N is odd
  box: Corners?,            // keep only what's within X0,Y0,Z0,X1,Y1,Z1, in millimeters
  carve: Bool,              // take away what more scans saw through than saw
  mirror: Mirror?,          // save the mirror image about a plane, such as y=250, in millimeters
  threads: Count?,          // the most threads to use, in place of one for each core
}

data SampleOptions {
  out: cli.File,            // the folder to write them in
  scans: SampleCount = 24,  // how many to write
  pixels: Side = 512,       // the width and height of each
}

Command is cli.Cli

FuseOptions is cli.Cli {
  out as "-o --out FILE",
  voxel as "--voxel MM",
  box as "--box CORNERS",
  mirror as "--mirror AXIS=MM"
}

SampleOptions is cli.Cli { out as "-o --out FOLDER" }

fn FuseOptions.bounds(self) -> Bounds { @box?.on_grid(@voxel) else everywhere }

table Trouble | exit_code: u8 {
  no_mesh     | 1
  bad_input   | 2
  lost_output | 3
}

type Failure { trouble: Trouble, message: Text }

fn bad_input(message: Str) -> Failure { Failure { trouble: :bad_input, message } }

fn no_surface(options: FuseOptions) -> Failure {
  var message = "the scans give too little evidence for any surface; check --voxel and --min-scans"
  if options.box is not none { message.add(", and --box") }
  if options.carve { message.add(", and --carve") }
  Failure { trouble: :no_mesh, message }
}

fn fuse(files: [cli.File], options: FuseOptions) {
  // An image is saved only once it's known to survive rounding.
  claim before file_changes.save_by_writer(_, _, _) {
    options.mirror is none or ply.can_hold_image returned true
  }

  if options.threads is some(count) { cores.at_most(count) }
  check_output(options.out, files)

  views = load_scans(files, options)
  refuse_copies(files, views)
  warn_about(views.map(each => each.census))

  var fused = field.fuse(views, options.min_scans, options.bounds())
  if options.carve { name_dissenters(files, carve(edit fused, views)) }
  drop(views)  // This makes room for the mesh.

  surface = mesh.extract(fused)
  if surface.triangle_count == 0 { fail no_surface(options) }

  save_mesh(surface, options)
  print_results(surface, options)
}

fn save_mesh(surface: Mesh, options: FuseOptions) {
  if surface.vertex_count > ply.max_vertices {
    fail Failure { trouble: :no_mesh, message: "the mesh is too large for PLY; raise --voxel" }
  }

  if options.mirror is some(plane) and not ply.can_hold_image(surface, options.voxel, plane) {
    fail bad_input(
      "--mirror puts the mesh too far from the origin for the file to keep its shape; "
        + "use a nearer plane, or raise --voxel"
    )
  }

  file_changes.save_by_writer(options.out.path(), (edit writer) => {
    ply.write(surface, options.voxel, options.mirror, bytes => writer.add(bytes))
  })
}

// The list of openings goes to standard output, and the summary to standard error.
fn print_results(surface: Mesh, options: FuseOptions) {
  listed = openings.find(surface.rim(), options.voxel, options.bounds())
    .map(each => if options.mirror is some(plane) { each.mirrored(plane) } else { each })
  io.write_stdout(openings.to_csv(listed))
  var counts: List<Text> = [
    surface.vertex_count.with_noun("vertex", "vertices"),
    surface.triangle_count.with_noun("triangle", "triangles"),
    listed.count(each => each.kind == :hole).with_noun("hole", "holes"),
    listed.count(each => each.kind == :edge).with_noun("edge", "edges"),
  ]

  if options.box is not none {
    counts.push(listed.count(each => each.kind == :cut).with_noun("cut", "cuts"))
  }

  io.print_error(counts.join(", "))
}

// `--out scans/*.pgm` would otherwise replace the first scan with a mesh of the others.
fn check_output(out: cli.File, files: [cli.File]) {
  claim if succeeds {
    every file in files { io.is_same_file(out.path(), file.path()) returned false }
  }

  if not out.text().bytes.ends_with_no_case_ascii(".ply") {
    fail bad_input("--out has to name a .ply file")
  }

  for file in files {
    is_scan = io.is_same_file(out.path(), file.path()) catch e { fail bad_input("{e}") }
    if is_scan { fail bad_input("--out is the scan {file.text()}") }
  }

  is_other_scan = holds_a_scan(out.path()) catch e { fail bad_input("{e}") }
  if is_other_scan { fail bad_input("--out {out.text()} holds a scan") }
}

fn holds_a_scan(path: Path) -> Bool {
  // An earlier mesh can be gigabytes, so it's known by its first bytes.
  if io.stat(path)?.kind != :file or io.open(path).read_exact(0, 3) == "ply".bytes { return false }

  file = io.read(path)
  _ = scan.parse(file, file.size) catch _ { return false }
  true
}

fn load_scans(files: [cli.File], options: FuseOptions) -> List<View> {
  // The scans are many lists of a megabyte or two, which are read all over.
  cores.use_huge_pages()
  cores.map(files, file => load(file, options.voxel, options.shrink))
}

// A copy of a scan isn't a second opinion.
fn refuse_copies(files: [cli.File], views: [View]) {
  for index, each in views {
    if views[..index].find_where(other => other.is_same_scan(each)) is some(earlier) {
      fail bad_input("{files[earlier].text()} and {files[index].text()} are the same scan")
    }
  }
}

fn warn_about(scans: [Census]) {
  if census.steep_percent(scans) is some(percent) {
    io.print_error(
      "scanfuse: warning: about {percent}% of the scans' patches were dropped as too steep; "
        + "if they're noisy, try a larger --shrink"
    )
  } else if census.noise_percent(scans) is some(percent) {
    io.print_error(
      "scanfuse: warning: the scans' noise is about {percent}% of the gap between pixels, "
        + "which can thicken a wall; try a larger --shrink"
    )
  }

  if census.coarse_percent(scans) is some(percent) {
    io.print_error(
      "scanfuse: warning: about {percent}% of the scans' patches are coarse, with pixels over "
        + "{census.max_fine_gap} voxels apart, so detail can be lost unlisted; "
        + "try finer scans or a smaller --shrink"
    )
  }
}

fn name_dissenters(files: [cli.File], scores: [Score]) {
  voters = List.filled_by(files.size, k => Voter { name: files[k].text(), score: scores[k] })
  for line in score.report(voters) { io.print_error("scanfuse: {system.unquoted_line(line)}") }
}

fn load(file: cli.File, voxel: Voxel, factor: Factor) -> View {
  read_view(file.path(), voxel, factor) catch e {
    fail bad_input(match e {
      io.Error(error) => error.unquoted()
      scan.Problem(problem) => "{file.text()}: {problem.message}"
      shrink.Problem(problem) => "{file.text()}: {problem.message}"
      coverage.OutOfReach(_) =>
        "{file.text()}: it's over {grid.reach} voxels from the origin; raise --voxel"
    })
  }
}

// Anything unusual is left to a plain read of the whole file, which handles a pipe, a very long
// header or a file that's being rewritten, and finds the right error.
fn read_view(path: Path, voxel: Voxel, factor: Factor) -> View {
  claim never panics except ["deep recursion"]

  if (read_in_pieces(path) catch _ { none }) is some((preface, found)) {
    if found.is_all_of(preface.camera) { return view.shrunk(preface, found, voxel, factor) }
  }

  view.parse(io.read(path), voxel, factor)
}

// A piece is small enough to still be in the cache when its rows are trimmed. The readings stop
// early if the file does.
fn read_in_pieces(path: Path) -> (Preface, DepthMap)? {
  if io.stat(path)?.kind != :file { return none }

  file = io.open(path)
  file.fail_if_changed(() => {
    size = file.size()
    start = file.read_exact(0, min(size, usual_header_bytes)) else return none
    preface = scan.parse(start, size)
    Camera { width, height, .. } = preface.camera
    var found = DepthMap.new(width, height)
    piece_rows = min(piece_bytes.ceil_div(2 * width), height)
    var piece = List.filled(2 * width * piece_rows, u8(0))
    while found.row_count() < height {
      done = found.row_count()
      edit rows = piece[..2 * width * min(piece_rows, height - done)]
      if file.read_at(preface.size + 2 * width * done, edit rows) != rows.size { break }
      found.add_rows(rows)
    }

    (preface, found)
  })
}

fn write_samples(options: SampleOptions) {
  folder = options.out.path()
  io.make_folders(folder)
  _ = cores.map(List.filled_by(options.scans, index => index), index => {
    file = sample.cover_scan(index, options.scans, options.pixels).encode()
    io.save_new("{folder}/cover-{index.zero_pad(3)}.pgm", file)
  })
}

fn run(command: Command) {
  match command {
    :fuse(files, options) => fuse(files, options)
    :sample(options) => write_samples(options)
  }
}

fn main() -> u8 {
  command = cli.read<Command>("scanfuse") catch e { return cli.report(e) }
  run(command) catch e {
    failure = match e {
      Failure(known) => known
      io.Error(error) => Failure { trouble: :lost_output, message: error.unquoted() }
    }

    return io.report(failure.trouble.exit_code, "scanfuse: {system.unquoted_line(failure.message)}")
  }

  0
}
