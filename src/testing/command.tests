// Runs `fuse` inside `with_tool`, and reads what it gives.
import server/scenarios { CommandResult, read_file_bytes, run_command, write_file }
import ../scan { Scan }
import ./meshes { Model, read_ply }

// Saves the scans as 0.pgm, 1.pgm and so on, and returns those names.
pub fn save_scans(scans: [Scan]) -> List<Text> {
  for index, each in scans { write_file("{index}.pgm", each.encode()) }
  List.filled_by(scans.size, index => "{index}.pgm")
}

// Saves the scans, and fuses them into out.ply.
pub fn run_fuse(scans: [Scan], options: Str = "") -> CommandResult {
  run_command("fuse {save_scans(scans).join(" ")} --out out.ply {options}")
}

pub fn saved_file() -> List<u8> { read_file_bytes("out.ply") else panic("no mesh was saved") }

// The mesh that a run has just saved.
pub fn mesh_of(ran: CommandResult) -> Model {
  expect ran.exit_code == 0
  read_ply(saved_file())
}

// The lines of a run's list, without its heading.
pub fn openings_of(ran: CommandResult) -> List<Text> {
  expect ran.exit_code == 0
  ran.stdout.lines()[1..].map(line => "{line}")
}

// The warnings that a run gave, each by its own word.
pub fn warnings_of(ran: CommandResult) -> List<Text> {
  ran.stderr.lines().filter(line => line.starts_with("scanfuse: warning: ")).map(line => {
    expect line.contains("--shrink")
    [word] = ["too steep", "noise", "coarse"].filter(word => line.contains(word))
      else panic("a warning has one of these words")
    "{word}"
  })
}

// The name and the share from each line that names a scan.
pub fn named_in(ran: CommandResult) -> List<Text> {
  ran.stderr.lines().filter(line => line.contains("disagrees")).map(line => {
    line.words().filter(word => word.ends_with(".pgm") or word.ends_with("%")).join(" ")
  })
}

pub fn refusal(exit_code: u8, message: Str) -> CommandResult {
  CommandResult { exit_code, stderr: "scanfuse: {message}\n" }
}
