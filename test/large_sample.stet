// Streams 10 MB of pages after the largest sample, through the smallest and largest windows, at the
// lowest, default and highest levels. It also moves them to another sample of that size.

import random
import rolz { Decoder, Encoder, Options, Sample }

const piece_size = 100_000

// Each paragraph has an id of its own, and is otherwise one of a few. It repeats a line of noise,
// so that the smallest window has something to copy too.
fn site(size: Size) -> List<u8> {
  var rng = random.new(1), text = List<u8>()
  paragraphs = List.filled_by(40, _ => List.filled_by(100, _ => u8(rng.below(256))).repeat(8))
  while text.size < size {
    text.extend("<p id={rng.below(1_000_000)}>")
    text.extend(paragraphs[rng.below(paragraphs.size)])
  }

  text[..size]
}

// Returns the stream.
fn round_trip(text: [u8], options: Options, sample: Sample) -> List<u8> {
  var encoder = Encoder.new(options, sample), stream = List<u8>()
  for piece in text.chunks(piece_size) { encoder.write(piece, edit stream) }
  encoder.finish(edit stream)

  var decoder = Decoder.new(text.size, sample), read_back = List<u8>()
  for piece in stream.chunks(piece_size) {
    decoder.push(piece)
    while decoder.next() is some(block) { read_back.append(block) }
  }

  decoder.finish()
  if read_back != text { panic("the text didn't come back") }
  stream
}

fn move_twice(stored: [u8], text: [u8], options: Options, from: Sample, to: Sample) {
  moved = rolz.move_page(stored, from, to)
  if moved != rolz.compress(text, options, to) { panic("it isn't as if stored afresh") }
  if rolz.move_page(moved, from, to) != moved { panic("moving it again changed it") }
}

fn main() {
  all = site(1_048_576 + 10 * 1024 * 1024)
  (sample, pages) = (Sample.new(all[..1_048_576]), all[1_048_576..])
  other = Sample.new(all.last_items(1_048_576))
  for level in [1, 4, 7] {
    for window_bits in [10, 22] {
      options = Options { level, window_bits }
      stored = round_trip(pages, options, sample)
      Console.print("level {level}, window {window_bits}: {pages.size} bytes to {stored.size}")
      move_twice(stored, pages, options, sample, other)

      // These are the longest pages that each end takes as short, and one between them.
      for page_size in [65_532, 65_533, 131_071] {
        page = pages[..page_size]
        stream = round_trip(page, options, sample)
        is_smaller = stream.size < rolz.compress(page, options).size
        if window_bits == 22 and not is_smaller { panic("the sample wasn't used") }
        move_twice(stream, page, options, sample, other)
      }
    }
  }
}
