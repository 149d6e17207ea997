// Checks that the package writes exactly what the plain writer does, and reads that back.

import rolz { Level, Options, compress, decompress }
import ../codec/samples { Piece, noise, page, text_of }
import ./plain_writer { write_stream }

type Pieces = List<Piece> where it.size <= 8

const real_text: [u8] = embed "../FORMAT.md"

fn expect_same(text: [u8], options: Options) {
  stream = write_stream(text, options.level, options.window_bits)
  expect compress(text, options) == stream
  expect decompress(stream) == text
}

test "generated text is written as the plain writer does" (pieces: Pieces, level: Level, seed: u8) {
  text = concat([text_of(pieces, seed), page(300, seed), text_of(pieces, seed)])
  expect_same(text, Options { level, window_bits: if seed % 2 == 0 { 10 } else { 22 } })
}

test "so is real text" {
  expect_same(real_text, Options { level: each(4, 7), window_bits: each(10, 22) })
}

test "so is text that fills its tables, at each level" {
  expect_same(noise(5000).map(byte => byte % 2), Options { level: each(1..=7) })
}

test "so is text that slides through the window, with a stored block in it" {
  text = concat([page(16_000), noise(2100), page(3000, seed: 2)])
  expect_same(text, Options { level: each(1, 4), window_bits: 10 })
}

test "so is a run that's longer than any copy" {
  expect_same(concat(["<p>", List.filled(9000, u8(each(0, 32))), "</p>"]), Options { level: 1 })
}
