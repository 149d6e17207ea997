// Measures what a sample saves and costs, on a folder of one site's pages. Of those under 32 KB,
// the first and every third after it make the sample, and the others are each stored alone.

import io
import rolz { Options, Sample }

const rounds = 30

// The pages' total size, and a page's average times in the fastest round.
type Cost { size: Size = 0, write: Duration = 24h, read: Duration = 24h }

fn Cost.measure(edit self, pages: [List<u8>], options: Options, sample: Sample?) {
  start = Clock.monotonic()
  stored = pages.map(page => rolz.compress(page, options, sample))
  middle = Clock.monotonic()
  for i, stream in stored {
    if rolz.decompress(stream, sample: sample) != pages[i] { panic("a page didn't come back") }
  }

  @read = min(@read, (Clock.monotonic() - middle) / pages.size)
  @write = min(@write, (middle - start) / pages.size)
  @size = stored.sum(stream => stream.size)
}

fn compare(pages: [List<u8>], options: Options, sample: Sample) {
  var alone = Cost {}, after = Cost {}
  for _ in 0..rounds {
    alone.measure(pages, options, none)
    after.measure(pages, options, sample)
  }

  sizes = "{alone.size} to {after.size} bytes"
  write = "writes {alone.write.micros()} to {after.write.micros()} us"
  read = "reads {alone.read.micros()} to {after.read.micros()} us"
  Console.print("level {options.level}, window {options.window_bits}: {sizes}, {write}, {read}")
}

fn main() {
  [folder] = Env.args() else panic("name a folder of pages")
  all = io.list_names("{folder}").sorted().map(name => io.read("{folder}/{name}"))
  var joined = List<u8>(), pages = List<List<u8>>()
  for i, page in all.filter(page => page.size < 32 * 1024) {
    if i % 3 == 0 { joined.extend(page) } else { pages.push(page) }
  }

  start = Clock.monotonic()
  sample = Sample.new(joined.first_items(64 * 1024))
  Console.print("prepared in {(Clock.monotonic() - start).micros()} us")
  Console.print("{pages.size} pages, {pages.sum(page => page.size)} bytes")
  for level in 1..=7 { compare(pages, Options { level }, sample) }
  for window_bits in [10, 13, 14, 15, 16] {
    for level in [1, 4, 7] { compare(pages, Options { level, window_bits }, sample) }
  }
}
