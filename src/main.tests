// These tests run the real main on a simulated machine.
import server/scenarios { CommandResult, read_file, read_file_bytes, run_command, write_file }

fn with_tool(scene: fn()) { scenarios.run(main, autostart: false, scene) }

test "sample writes scans that can be read" with scenarios {
  with_tool(() => {
    expect run_command("sample --out scans --scans 2 --pixels 8") == CommandResult {}
    for name in ["cover-000.pgm", "cover-001.pgm"] {
      file = read_file_bytes("scans/{name}") else panic("{name} is missing")
      expect scan.parse(file).depths.any(depth => depth != 0)
    }
  })
}

test "sample never replaces a scan" with scenarios {
  with_tool(() => {
    write_file("cover-000.pgm", "a real scan")
    expect run_command("sample --out . --scans 1 --pixels 8").exit_code == 3
    expect read_file("cover-000.pgm") == "a real scan"
  })
}
