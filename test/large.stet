// Streams enough through the largest window to slide it, at the lowest, default and highest
// levels. The noise fills every table to its depth. Then it does so after the largest sample.

import crc
import random
import rolz

const piece_size = 100_000

const words: [Str] = ["<li>", "</li>\n", "lecture ", "seminar ", "room ", "the ", "Faculty of "]

fn piece(index: Int) -> List<u8> {
  var rng = random.new(index), bytes = List<u8>()
  while bytes.size < piece_size {
    match index % 10 {
      0 | 1 | 2 => bytes.push(u8(rng.below(256)))
      3 => bytes.push(0)
      else => bytes.extend("{words[rng.below(words.size)]}{rng.below(100)}")
    }
  }

  bytes.truncate(piece_size)
  bytes
}

// Moves what the decoder has ready off the front of what it still owes.
fn check_output(edit decoder: rolz.Decoder, edit owed: List<u8>) {
  while decoder.next() is some(text) {
    if not owed.starts_with(text) { panic("the text didn't come back") }
    owed.remove_range(0, text.size)
  }
}

// Returns the stream's CRC-32.
fn round_trip(options: rolz.Options, piece_count: Int, sample: rolz.Sample? = none) -> u32 {
  var encoder = rolz.Encoder.new(options, sample), decoder = rolz.Decoder.new(sample: sample)
  var owed = List<u8>(), out = List<u8>(), packed_size = 0, checksum = u32(0)
  for index in 0..piece_count {
    bytes = piece(index)
    owed.extend(bytes)
    encoder.write(bytes, edit out)
    decoder.push(out)
    packed_size += out.size
    checksum = crc.crc32(checksum, out)
    out.clear()
    check_output(edit decoder, edit owed)
  }

  encoder.finish(edit out)
  decoder.push(out)
  check_output(edit decoder, edit owed)
  decoder.finish()
  if not owed.is_empty() { panic("the last {owed.size} bytes didn't come back") }

  packed_size += out.size
  checksum = crc.crc32(checksum, out)
  Console.print(
    "level {options.level}, window {options.window_bits}: {piece_count * piece_size} bytes to {packed_size}"
  )
  if options.window_bits == 22 and packed_size > piece_count * piece_size / 2 {
    panic("the text wasn't halved")
  }

  checksum
}

// `expected` is the CRC-32 of the stream that the first release wrote.
fn check_unchanged(level: rolz.Level, piece_count: Int, expected: u32) {
  checksum = round_trip(rolz.Options { level }, piece_count)
  if checksum != expected {
    panic("the stream has changed: its CRC is {checksum.hex(8)}")
  }
}

fn main() {
  check_unchanged(1, 200, 0x2a3b_53a1)
  check_unchanged(4, 110, 0x1dff_b72b)
  check_unchanged(7, 110, 0x17a1_c19c)

  joined = List.filled_by(11, index => piece(1000 + index)).flatten()
  sample = rolz.Sample.new(joined[..1_048_576])
  for level in [1, 4, 7] {
    for window_bits in [10, 22] {
      options = rolz.Options { level, window_bits }
      _ = round_trip(options, 105, sample)

      page = joined[1_040_000..1_050_000]
      if rolz.decompress(rolz.compress(page, options, sample), sample: sample) != page {
        panic("a short page didn't come back")
      }
    }
  }
}
