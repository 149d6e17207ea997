// Prints each level's size and speed on the files that are named, compressing each by itself.

import io
import rolz

const rounds = 5

fn megabytes_per_second(size: Size, time: Duration) -> Text {
  (F64(size) / time.float_seconds() / 1e6).to_fixed(0).pad_start(4)
}

fn measure(files: [List<u8>], level: rolz.Level) {
  var packed = List<List<u8>>(), write_time = 24h, read_time = 24h
  for _ in 0..rounds {
    start = Clock.monotonic()
    packed = files.map(file => rolz.compress(file, rolz.Options { level }))
    middle = Clock.monotonic()
    for i, stream in packed {
      if rolz.decompress(stream) != files[i] { panic("file {i + 1} didn't come back") }
    }

    write_time = min(write_time, middle - start)
    read_time = min(read_time, Clock.monotonic() - middle)
  }

  size = files.sum(file => file.size)
  (write, read) = (megabytes_per_second(size, write_time), megabytes_per_second(size, read_time))
  packed_size = packed.sum(stream => stream.size)
  Console.print(
    "level {level}: {size} to {packed_size} bytes, writes {write} MB/s, reads {read} MB/s"
  )
}

fn main() {
  files = Env.args().map(name => io.read("{name}"))
  for level in 1..=7 { measure(files, level) }
}
