// Moves stored pages from one sample to another, as a caller does.

import codec
import rolz { Level, Options, Sample, WindowBits, compress, decompress, move_page, needed_sample }
import ../codec/samples { Piece, noise, page, text_of }

type Pieces = List<Piece> where it.size <= 8

fn sample_a() -> Sample { Sample.new("123456789") }

fn sample_b() -> Sample { Sample.new("abcdefghi") }

const hello_with_b = "524c5a530416af88a98d050000000000050000a1ce5aa068656c6c6f"

test "a moved page reads with the new sample, and no longer with the old" {
  (a, b) = (sample_a(), sample_b())
  moved = move_page(compress("hello", sample: a), a, b)
  expect codec.hex(moved) == hello_with_b
  expect decompress(moved, sample: b) == "hello".bytes
  expect decompress(moved, sample: a) fails :needs_sample(2_376_698_031)
}

test "a page with no sample is moved, whatever old sample is given" {
  from: Sample? = each(none, Sample.new(""), sample_a(), sample_b())
  expect codec.hex(move_page(compress("hello"), from, sample_b())) == hello_with_b
}

test "a page keeps its level and window, and can be moved back" {
  (a, b) = (sample_a(), sample_b())
  stored = compress("<li>lecture</li>\n".repeat(600), Options { level: 7, window_bits: 12 }, a)
  moved = move_page(stored, a, b)
  expect moved.size == 77 and codec.hex(moved[..10]) == "524c5a53070caf88a98d"
  expect move_page(moved, b, a) == stored
}

test "a page that needs a third sample fails with its id" {
  stored = compress("hello", sample: Sample.new("12345678"))
  from: Sample? = each(sample_a(), none)
  to: Sample? = each(sample_b(), none)
  expect move_page(stored, from, to) fails :needs_sample(2_598_427_311)
}

test "foreign bytes fail as they do when read" {
  expect move_page(each("<!DOCTYPE html><", "<"), sample_a(), sample_b()) fails :not_rolz
  expect move_page(each("", "RL", "RLZS\u{4}\u{16}abc"), sample_a(), none) fails :truncated
}

test "an empty page is moved too" {
  (stored, b) = (compress(""), sample_b())
  moved = move_page(stored, none, b)
  expect stored.size == 19 and moved.size == 23
  expect needed_sample(moved) == b.id and decompress(moved, sample: b) == []
}

test "a page is moved even if that makes it larger" {
  (text, sample) = (noise(8000), Sample.new(noise(8000)))
  stored = compress(text, sample: sample)
  to: Sample? = each(none, Sample.new(""))
  moved = move_page(stored, sample, to)
  expect stored.size < 100 and moved.size == 8019 and decompress(moved) == text
}

test "a moved page has the bytes that storing it afresh gives" (
  old_pieces: Pieces,
  new_pieces: Pieces,
  level: Level,
  window_bits: WindowBits,
) {
  (from, to) = (Sample.new(text_of(old_pieces)), Sample.new(text_of(new_pieces)))
  text = concat([text_of(new_pieces), page(1000), text_of(old_pieces)])
  options = Options { level, window_bits }
  expect move_page(compress(text, options, from), from, to) == compress(text, options, to)
}

test "so does a page of each size around a block's end" {
  (from, to) = (Sample.new(page(700, seed: 2)), Sample.new(page(3000, seed: 3)))
  text = page(each(1, 1015, 1016, 1023, 1024, 1025, 1031, 1032, 1033, 2048))
  options = Options { window_bits: each(10, 11) }
  expect move_page(compress(text, options, from), from, to) == compress(text, options, to)
}

// The reader is given 131,072 bytes at a time, and noise grows by 23.
test "and one whose stored bytes end around the end of a piece" {
  (a, b, options) = (sample_a(), sample_b(), Options { level: 1 })
  text = noise(131_072 - 23 + each(-1, 0, 1))
  stored = compress(text, options, a)
  expect stored.size == text.size + 23
  expect move_page(stored, a, b) == compress(text, options, b)
  expect move_page(concat([stored, "!"]), a, b) fails :trailing_bytes(stored.size)
}
