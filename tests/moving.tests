// Moves stored pages from one sample to another, as a caller does.

import codec
import rolz { Level, Options, Sample, WindowBits, compress, decompress, move_page, needed_sample }
import ../codec/texts { Pieces, noise, page, text_of }

fn sample_a() -> Sample { Sample.new("123456789") }

fn sample_b() -> Sample { Sample.new("abcdefghi") }

const hello_with_b = "524c5a530416af88a98d050000000000050000a1ce5aa068656c6c6f"

test "a moved page reads with the new sample, and no longer with the old" {
  (a, b) = (sample_a(), sample_b())
  moved = move_page(compress("hello", sample: a), a, b)
  expect codec.hex(moved) == hello_with_b
  expect decompress(moved, sample: b) == "hello".bytes
  expect decompress(moved, sample: a) fails :needs_sample(2_376_698_031)
}

test "a page with no sample is moved, whatever old sample is given" {
  from: Sample? = each(none, Sample.new(""), sample_a(), sample_b())
  expect codec.hex(move_page(compress("hello"), from, sample_b())) == hello_with_b
}

test "a page keeps its level and window, and can be moved back" {
  (a, b) = (sample_a(), sample_b())
  stored = compress("<li>lecture</li>\n".repeat(600), Options { level: 7, window_bits: 12 }, a)
  moved = move_page(stored, a, b)
  expect moved.size == 77 and codec.hex(moved[..10]) == "524c5a53070caf88a98d"
  expect move_page(moved, b, a) == stored
}

test "a page that needs a third sample fails with its id" {
  stored = compress("hello", sample: Sample.new("12345678"))
  from: Sample? = each(sample_a(), none)
  to: Sample? = each(sample_b(), none)
  expect move_page(stored, from, to) fails :needs_sample(2_598_427_311)
}

test "foreign bytes fail as they do when read" {
  expect move_page(each("<!DOCTYPE html><", "<"), sample_a(), sample_b()) fails :not_rolz
  expect move_page(each("", "RL", "RLZS\u{4}\u{16}abc"), sample_a(), none) fails :truncated
}

test "an empty page is moved too" {
  (stored, b) = (compress(""), sample_b())
  moved = move_page(stored, none, b)
  expect stored.size == 19 and moved.size == 23
  expect needed_sample(moved) == b.id and decompress(moved, sample: b) == []
}

test "a page is moved even if that makes it larger" {
  (text, sample) = (noise(8000), Sample.new(noise(8000)))
  stored = compress(text, sample: sample)
  to: Sample? = each(none, Sample.new(""))
  moved = move_page(stored, sample, to)
  expect stored.size < 100 and moved.size == 8019 and decompress(moved) == text
}

test "a moved page has the bytes that storing it afresh gives, and keeps them" (
  old_pieces: Pieces<8>,
  new_pieces: Pieces<8>,
  level: Level,
  window_bits: WindowBits,
) {
  (from, to) = (Sample.new(text_of(old_pieces)), Sample.new(text_of(new_pieces)))
  text = concat([text_of(new_pieces), page(1000), text_of(old_pieces)])
  options = Options { level, window_bits }
  moved = move_page(compress(text, options, from), from, to)
  expect moved == compress(text, options, to)
  expect move_page(moved, from, to) == moved
}

test "a moved page of each size around a block's end is as if stored afresh" {
  (from, to) = (Sample.new(page(700, seed: 2)), Sample.new(page(3000, seed: 3)))
  text = page(each(1, 1015, 1016, 1023, 1024, 1025, 1031, 1032, 1033, 2048))
  options = Options { window_bits: each(10, 11) }
  expect move_page(compress(text, options, from), from, to) == compress(text, options, to)
}

// The reader is given 131,072 bytes at a time, and noise grows by 23.
test "a moved page whose stored bytes end around the end of a piece is as if stored afresh" {
  (a, b, options) = (sample_a(), sample_b(), Options { level: 1 })
  text = noise(131_072 - 23 + each(-1, 0, 1))
  stored = compress(text, options, a)
  expect stored.size == text.size + 23
  expect move_page(stored, a, b) == compress(text, options, b)
  expect move_page(concat([stored, "!"]), a, b) fails :trailing_bytes(stored.size)
}

test "a page that has the new sample comes back as it is, whatever old sample is given" {
  (a, b) = (sample_a(), sample_b())
  moved = move_page(compress("hello", sample: a), a, b)
  from: Sample? = each(a, none, b, Sample.new("12345678"))
  expect move_page(moved, from, b) == moved
}

test "a page with no sample comes back as it is, when the new one is none or empty" {
  stored = compress("hello")
  to: Sample? = each(none, Sample.new(""))
  expect stored.size == 24 and move_page(stored, sample_a(), to) == stored
}

// The writer would code this text, but a stored block is valid too.
test "a page that has the new sample isn't written again" {
  (text, sample) = ("a".repeat(100), Sample.new(each("", "abcdefghi")))
  fresh = compress(text, sample: sample)
  start = if needed_sample(fresh) is none { 6 } else { 10 }
  sizes: [u8; 9] = [100, 0, 0, 0, 0, 0, 100, 0, 0]
  stored = concat([fresh[..start], sizes, fresh[start + 9..start + 13], text])
  expect stored != fresh and decompress(stored, sample: sample) == text.bytes
  expect move_page(stored, sample_a(), sample) == stored
}

// These have the same id.
fn twins() -> (Sample, Sample) {
  (Sample.new("plumless".repeat(100)), Sample.new("buckeroo".repeat(100)))
}

test "a page is moved between two samples that have the same id, just once" {
  (from, to) = twins()
  text = each("", "hello", "plumless".repeat(100), "plumless buckeroo ".repeat(200))
  options = Options { window_bits: each(10, 22) }
  moved = move_page(compress(text, options, from), from, to)
  expect from.id == to.id and moved == compress(text, options, to)
  expect move_page(moved, from, to) == moved
}

test "a third sample that has the id of the old or new one shows as damage" {
  (third, twin) = twins()
  stored = compress("plumless".repeat(100), sample: third)
  other: Sample? = each(none, sample_a(), twin)
  expect move_page(stored, other, twin) fails :damaged(10)
  expect move_page(stored, twin, other) fails :damaged(10)
}

test "a sample whose id is 0 isn't taken for none, in either direction" {
  (zero, empty) = (Sample.new([u8(0x9d), 0x0a, 0xd9, 0x6d]), Sample.new(""))
  (with_zero, with_none) = (compress("hello", sample: zero), compress("hello"))
  expect move_page(with_zero, zero, empty) == with_none
  expect move_page(with_none, empty, zero) == with_zero
  expect move_page(with_zero, empty, empty) fails :needs_sample(0)
}

// A page of three blocks, and the samples that it's moved between. It has one of them, or none.
type Job { stored: List<u8>, own: Sample?, from: Sample?, to: Sample? }

fn each_job() -> Job {
  (from, to): (Sample?, Sample?) = each((sample_a(), sample_b()), (sample_a(), none), twins())
  own: Sample? = each(from, to, none)
  Job { stored: compress(page(2100), Options { level: 1, window_bits: 10 }, own), own, from, to }
}

test "a page that's cut anywhere, or has more after it, is refused even if it has the new sample" {
  Job { stored, from, to, .. } = each_job()
  for size in 0..stored.size { expect move_page(stored[..size], from, to) fails :truncated }
  expect move_page(concat([stored, "!"]), from, to) fails :trailing_bytes(stored.size)
}

test "a damaged page fails just as it does when read with its own sample" {
  Job { stored, own, from, to } = each_job()
  for place in 10..stored.size by 7 {
    var damaged = copy stored
    damaged[place] ^= 0x80
    error = failure_of_reading(damaged, own) else panic("the damage wasn't noticed")
    expect move_page(damaged, from, to) fails error
  }
}

fn failure_of_reading(stored: [u8], sample: Sample?) -> rolz.DecodeError? {
  _ = decompress(stored, sample: sample) catch error { return error }
  none
}
