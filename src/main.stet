// The scanfuse command. This is the only module that uses files.
import cli
import cores
import io
import ./sample
import ./scan { Side }

// Fuses depth scans into one mesh.
type Command =
  | sample(SampleOptions)  // write scans of a made-up engine cover, to try it on

type Count = Int where it >= 1

data SampleOptions {
  out: cli.File,       // the folder to write them in
  scans: Count = 24,   // how many to write
  pixels: Side = 512,  // the width and height of each
}

Command is cli.Cli
SampleOptions is cli.Cli { out as "-o --out FOLDER" }

fn write_samples(options: SampleOptions) {
  folder = options.out.path()
  io.make_folders(folder)
  _ = cores.map(List.filled_by(options.scans, index => index), index => {
    file = sample.cover_scan(index, options.scans, options.pixels).encode()
    io.save_new("{folder}/cover-{index.zero_pad(3)}.pgm", file)
  })
}

fn main() -> u8 {
  command = cli.read<Command>("scanfuse") catch e { return cli.report(e) }
  match command {
    :sample(options) => write_samples(options) catch e { return io.report(3, "scanfuse: {e}") }
  }

  0
}
