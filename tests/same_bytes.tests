// Checks that the package writes exactly what the plain writer does, and reads that back.

import codec
import rolz { Level, Options, Sample, compress, decompress }
import ../codec/texts { Pieces, letters, noise, page, text_of }
import ./plain_writer { write_stream }

const real_text: [u8] = embed "../FORMAT.md"

fn expect_same(text: [u8], options: Options, sample_text: [u8] = []) {
  sample: Sample? = if sample_text.is_empty() { none } else { Sample.new(sample_text) }
  stream = write_stream(text, options.level, options.window_bits, sample_text)
  expect compress(text, options, sample) == stream
  expect decompress(stream, sample: sample) == text
}

test "the plain writer agrees on generated text" (pieces: Pieces<8>, level: Level, seed: u8) {
  text = concat([text_of(pieces, seed), page(300, seed), text_of(pieces, seed)])
  expect_same(text, Options { level, window_bits: if seed % 2 == 0 { 10 } else { 22 } })
}

test "the plain writer agrees on real text" {
  expect_same(real_text, Options { level: each(4, 7), window_bits: each(10, 22) })
}

test "the plain writer agrees on text that fills its tables, at each level" {
  expect_same(letters(5000, 2), Options { level: each(1..=7) })
}

test "the plain writer agrees on text that slides through the window, and has a stored block" {
  text = concat([page(16_000), noise(2100), page(3000, seed: 2)])
  expect_same(text, Options { level: each(1, 4), window_bits: 10 })
}

test "the plain writer agrees on a run that's longer than any copy" {
  expect_same(concat(["<p>", List.filled(9000, u8(each(0, 32))), "</p>"]), Options { level: 1 })
}

test "the plain writer agrees on generated text after a sample" (
  sample: Pieces<8>,
  pieces: Pieces<8>,
  level: Level,
  seed: u8,
) {
  text = concat([text_of(pieces, seed), page(200, seed), text_of(sample, seed)])
  window_bits = if seed % 2 == 0 { 10 } else { 22 }
  expect_same(text, Options { level, window_bits }, text_of(sample, seed))
}

test "the plain writer agrees after a sample of each size around a context or the window" {
  split = each(1, 2, 3, 4, 5, 1023, 1024, 1025, 1026, 1027, 2500)
  text = real_text[split..][..each(1000, 1100)]
  expect_same(text, Options { level: 5, window_bits: 10 }, real_text[..split])
}

test "the plain writer agrees on text after a sample that fills its tables, at each level" {
  (text, sample) = (letters(600, 2, seed: 2), letters(4500, 2))
  expect_same(text, Options { level: each(1..=7), window_bits: each(11, 22) }, sample)
}

test "the plain writer agrees on a copy that runs from the sample's last bytes into the page" {
  expect_same("abcdefg".repeat(9), Options {}, "<p>fgabcdefg".first_bytes(each(3..=12)))
  expect_same("a".repeat(50), Options {}, "a".repeat(each(1..=5)))
}

// This was put together from FORMAT.md, with Python's zlib and hashlib.
test "a stream with a sample has the id and the digest that other tools give" {
  expect codec.hex(compress("hello", sample: Sample.new("123456789")))
    == "524c5a5304162639f4cb0500000000000500003f3630ca68656c6c6f"
}
