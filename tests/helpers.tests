// Ways to pass a stream in pieces and to damage it, for the tests with a sample and without.

import rolz { Decoder, Encoder, Options, Sample }

// With the smallest window, a few thousand bytes make several blocks.
pub const small = Options { level: 2, window_bits: 10 }

// Divides the bytes into pieces of the given sizes, and then the rest.
pub fn divided(bytes: [u8], sizes: [u16]) -> List<List<u8>> {
  var pieces = List<List<u8>>(), at = 0
  for size in sizes {
    piece = bytes[at..].first_items(size % 1100)
    pieces.push(piece)
    at += piece.size
  }

  pieces.push(bytes[at..])
  pieces
}

pub fn compress_pieces(pieces: [List<u8>], options: Options, sample: Sample? = none) -> List<u8> {
  var encoder = Encoder.new(options, sample), out = List<u8>()
  for piece in pieces { encoder.write(piece, edit out) }
  encoder.finish(edit out)
  out
}

pub fn decompress_pieces(pieces: [List<u8>], sample: Sample? = none) -> List<u8> {
  var decoder = Decoder.new(sample: sample), out = List<u8>()
  for piece in pieces {
    decoder.push(piece)
    while decoder.next() is some(text) { out.append(text) }
  }

  decoder.finish()
  out
}

pub type Damage = overwrite(u16, u8) | insert(u16, u8) | remove(u16)
pub type Damages = List<Damage> where 1 <= it.size <= 4

pub fn damaged(take stream: List<u8>, damages: Damages) -> List<u8> {
  for damage in damages {
    match damage {
      :overwrite(place, byte) => stream[place % stream.size] = byte
      :insert(place, byte) => stream.insert(place % (stream.size + 1), byte)
      :remove(place) => { stream.remove(place % stream.size) }
    }
  }

  stream
}

// Expects the stream to give all of the text, or else only the start of it and then a failure.
pub fn expect_no_wrong_byte(text: [u8], stream: [u8], sample: Sample? = none) {
  var decoder = Decoder.new(sample: sample), out = List<u8>()
  decoder.push(stream)
  while (decoder.next() catch _ { none }) is some(block) { out.append(block) }
  expect text.starts_with(out)
  if out != text { expect decoder.finish() fails _ }
}
