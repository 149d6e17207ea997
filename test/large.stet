// Streams enough through the largest window to slide it, at the lowest, default and highest
// levels. The noise fills every table to its depth.

import crc
import random
import rolz

const piece_size = 100_000

const words: [Str] = ["<li>", "</li>\n", "lecture ", "seminar ", "room ", "the ", "Faculty of "]

fn piece(index: Int) -> List<u8> {
  var rng = random.new(index), bytes = List<u8>()
  while bytes.size < piece_size {
    match index % 10 {
      0 | 1 | 2 => bytes.push(u8(rng.below(256)))
      3 => bytes.push(0)
      else => bytes.extend("{words[rng.below(words.size)]}{rng.below(100)}")
    }
  }

  bytes.truncate(piece_size)
  bytes
}

// Moves what the decoder has ready off the front of what it still owes.
fn check_output(edit decoder: rolz.Decoder, edit owed: List<u8>) {
  while decoder.next() is some(text) {
    if not owed.starts_with(text) { panic("the text didn't come back") }
    owed.remove_range(0, text.size)
  }
}

// `expected` is the CRC-32 of the stream that the first release wrote.
fn round_trip(level: rolz.Level, piece_count: Int, expected: u32) {
  var encoder = rolz.Encoder.new(rolz.Options { level }), decoder = rolz.Decoder.new()
  var owed = List<u8>(), out = List<u8>(), packed_size = 0, checksum = u32(0)
  for index in 0..piece_count {
    bytes = piece(index)
    owed.extend(bytes)
    encoder.write(bytes, edit out)
    decoder.push(out)
    packed_size += out.size
    checksum = crc.crc32(checksum, out)
    out.clear()
    check_output(edit decoder, edit owed)
  }

  encoder.finish(edit out)
  decoder.push(out)
  check_output(edit decoder, edit owed)
  decoder.finish()
  if not owed.is_empty() { panic("the last {owed.size} bytes didn't come back") }

  packed_size += out.size
  checksum = crc.crc32(checksum, out)
  Console.print("level {level}: {piece_count * piece_size} bytes to {packed_size}")
  if packed_size > piece_count * piece_size / 2 { panic("the text wasn't halved") }
  if checksum != expected {
    panic("the stream has changed: its CRC is {checksum.hex(8)}")
  }
}

fn main() {
  round_trip(1, 200, 0x2a3b_53a1)
  round_trip(4, 110, 0x1dff_b72b)
  round_trip(7, 110, 0x17a1_c19c)
}
