// Checks the package's streams with the plain reader, which fails if a copy breaks a rule.

import rolz { Level, Options, Sample, compress }
import ../codec/texts { Pieces, letters, noise, page, text_of }
import ./plain { read_stream }

test "the plain reader gets the text back, and finds no fault" (
  pieces: Pieces<8>,
  level: Level,
  seed: u8,
) {
  text = concat([text_of(pieces, seed), page(500, seed), text_of(pieces, seed)])
  expect read_stream(compress(text, Options { level, window_bits: 10 })).text == text
}

test "the plain reader finds no fault after a sample" (pieces: Pieces<8>, level: Level, seed: u8) {
  sample = concat([page(700, seed), text_of(pieces, seed)])
  text = concat([text_of(pieces, seed), page(500, seed)])
  stream = compress(text, Options { level, window_bits: 10 + seed % 3 }, Sample.new(sample))
  expect read_stream(stream, sample).text == text
}

test "the plain reader finds no fault in a text that slides through the window many times" {
  text = concat([page(16_000), noise(2100), page(3000, seed: 2)])
  reader = read_stream(compress(text, Options { level: each(1, 4), window_bits: 10 }))
  expect reader.text == text and reader.distances.size > 1000
}

test "the plain reader finds no fault where deep tables are full of equal matches" {
  text = letters(6000, 2)
  reader = read_stream(compress(text, Options { level: 7 }))
  expect reader.text == text and reader.distances.size > 300
}

test "text is copied from the window's edge, and not from one byte further" {
  gap = each(1024, 1025)
  phrase = noise(100)
  text = concat([phrase, List.filled(gap - phrase.size, u8('.')), phrase])
  reader = read_stream(compress(text, Options { window_bits: 10 }))
  expect reader.text == text
  expect reader.distances.has(gap) == (gap == 1024)
}
