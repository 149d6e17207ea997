// Writes one page or reads it back, so that the process's peak memory can be measured:
//
//     /usr/bin/time -f %M tmp/memory --level 7 --window-bits 12 < page > stored
//     /usr/bin/time -f %M tmp/memory -d < stored > page

import cli
import io
import rolz

// Compresses standard input in one call.
data Command {
  decompress: Bool,                   // decompress instead
  level: rolz.Level = 4,              // the effort, from 1 to 7
  window_bits: rolz.WindowBits = 22,  // the window, from 10 to 22
  sample: cli.File?,                  // a sample to start from
}

Command is cli.Cli {
  decompress as "-d --decompress",
  level as "--level",
  window_bits as "--window-bits",
  sample as "--sample"
}

fn main() -> u8 {
  command = cli.read<Command>("memory") catch e { return cli.report(e) }
  sample = command.sample.map(file => rolz.Sample.new(io.read(file.path())))
  input = io.read_stdin()
  if command.decompress {
    io.write_stdout(rolz.decompress(input, sample: sample))
  } else {
    options = rolz.Options { level: command.level, window_bits: command.window_bits }
    io.write_stdout(rolz.compress(input, options, sample))
  }

  0
}
