import ./codec/samples { Piece, noise, page, text_of }

// With the smallest window, a few thousand bytes make several blocks.
const small = Options { level: 2, window_bits: 10 }

type Pieces = List<Piece> where it.size <= 12

// Divides the bytes into pieces of the given sizes, and then the rest.
fn divided(bytes: [u8], sizes: [u16]) -> List<List<u8>> {
  var pieces = List<List<u8>>(), at = 0
  for size in sizes {
    piece = bytes[at..].first_items(size % 1100)
    pieces.push(piece)
    at += piece.size
  }

  pieces.push(bytes[at..])
  pieces
}

fn compress_pieces(pieces: [List<u8>], options: Options) -> List<u8> {
  var encoder = Encoder.new(options), out = List<u8>()
  for piece in pieces { encoder.write(piece, edit out) }
  encoder.finish(edit out)
  out
}

test "the output doesn't depend on how the input is divided" (pieces: Pieces, sizes: List<u16>) {
  text = concat([page(1000), text_of(pieces)])
  expect compress_pieces(divided(text, sizes), small) == compress(text, small)
}

test "an encoder that's given nothing writes the empty stream" {
  expect compress_pieces([], Options {}) == compress([])
  expect compress([]).size == 19
}

test "noise grows only by the headers" {
  expect compress(noise(2500), small).size == 2500 + 6 + 3 * 13
}

test "a deeper table finds more" {
  text = page(20_000)
  expect compress(text, Options { level: 5 }).size < compress(text, Options { level: 1 }).size
}
