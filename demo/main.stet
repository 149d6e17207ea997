// Compresses standard input to standard output, or with -d decompresses it. It holds only a piece
// at a time, so the input can be of any size.
//
//     stet build demo/main.stet -o tmp/rolz
//     tmp/rolz --level 5 < README.md > tmp/readme.rlz
//     tmp/rolz -d < tmp/readme.rlz | cmp - README.md

import cli
import io
import rolz

// Compresses standard input to standard output.
data Command {
  decompress: Bool,       // decompress instead
  level: rolz.Level = 4,  // the effort, from 1 to 7
  sample: cli.File?,      // a sample to start from, which decompressing then needs too
}

Command is cli.Cli {
  decompress as "-d --decompress", level as "-l --level", sample as "--sample"
}

fn read_sample(file: cli.File?) -> rolz.Sample? {
  rolz.Sample.new(io.read((try file).path(), max_bytes: rolz.max_sample_size))
}

fn compress(level: rolz.Level, sample: rolz.Sample?) {
  var encoder = rolz.Encoder.new(rolz.Options { level }, sample), out = List<u8>()
  while io.read_stdin_chunk() is some(piece) {
    encoder.write(piece, edit out)
    io.write_stdout(out)
    out.clear()
  }

  encoder.finish(edit out)
  io.write_stdout(out)
}

fn decompress(sample: rolz.Sample?) {
  var decoder = rolz.Decoder.new(sample: sample)
  while io.read_stdin_chunk() is some(piece) {
    decoder.push(piece)
    while decoder.next() is some(text) { io.write_stdout(text) }
  }

  decoder.finish()
}

fn main() -> u8 {
  command = cli.read<Command>("rolz") catch e { return cli.report(e) }
  sample = read_sample(command.sample)
  if command.decompress { decompress(sample) } else { compress(command.level, sample) }
  0
}
