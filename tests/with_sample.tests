// Writes and reads pages that start from a sample, as a caller does.

import rolz {
  Decoder, Encoder, Level, Options, Sample, SampleTooLarge, compress, decompress, needed_sample,
}
import tasks
import ../codec/texts { Pieces, letters, noise, page, text_of }
import ./helpers {
  Damages, compress_pieces, damaged, decompress_pieces, divided, expect_no_wrong_byte, small,
}

test "a page that repeats its sample takes a few bytes, at each level" {
  text = noise(8000)
  sample = Sample.new(text)
  expect compress(text).size == 8019
  for level in 1..=7 {
    stream = compress(text, Options { level }, sample)
    expect stream.size < 100
    expect decompress(stream, max_bytes: 8000, sample: sample) == text
    expect decompress(stream, max_bytes: 7999, sample: sample) fails :too_large(7999)
  }
}

test "a stream names its sample, and reads with that one" {
  sample = Sample.new("123456789")
  stream = compress("hello", sample: sample)
  expect sample.id == 3_421_780_262 and needed_sample(stream[..16]) == sample.id
  expect decompress(stream, sample: sample) == "hello".bytes
  for size in 0..stream.size {
    expect decompress(stream[..size], sample: sample) fails :truncated
  }
}

test "a reader that has no sample, or another, keeps failing with the id that's needed" {
  stream = compress("hello", sample: Sample.new("123456789"))
  other: Sample? = each(none, Sample.new(""), Sample.new("12345678"))
  expect decompress(stream, sample: other) fails :needs_sample(0xcbf4_3926)

  var decoder = Decoder.new(sample: other)
  decoder.push(stream[..9])
  expect decoder.next() is none
  for byte in stream[9..] {
    decoder.push([byte])
    expect decoder.next() fails :needs_sample(0xcbf4_3926)
  }

  expect decoder.finish() fails :needs_sample(0xcbf4_3926)
}

test "a wrong sample that has the right id gives no text" {
  (text, twin) = ("plumless".repeat(100), "buckeroo".repeat(100))
  (right, wrong) = (Sample.new(text), Sample.new(twin))
  expect right.id == 0x5e9d_353b and wrong.id == 0x5e9d_353b

  stream = compress(text, Options { level: each(1..=7), window_bits: each(10, 22) }, right)
  expect decompress(stream, sample: right) == text.bytes
  var decoder = Decoder.new(sample: wrong)
  decoder.push(stream)
  expect decoder.next() fails :damaged(10)
}

test "a wrong sample that has the right id fails as damage, even if nothing is copied from it" {
  stream = compress("hello", sample: Sample.new("plumless"))
  expect decompress(stream, sample: Sample.new("buckeroo")) fails :damaged(10)
}

// These two show the limit that NOTES.md and README.md give, which comes with the format.
test "samples that were crafted as a pair aren't told apart" {
  p = concat(["<p>Fee: 108701</p>", [u8(0xa2), 0x17, 0x6d, 0x5b]])
  q = concat(["<p>Fee: 147944</p>", [u8(0x39), 0xe2, 0xef, 0xdc]])
  expect decompress(compress(p, sample: Sample.new(p)), sample: Sample.new(q)) == q
}

test "a forged page isn't noticed" {
  expect decompress(compress("plumless").replace("plumless", "buckeroo")) == "buckeroo".bytes
}

test "a sample whose id is 0 isn't taken for none" {
  (zero, empty) = (Sample.new([u8(0x9d), 0x0a, 0xd9, 0x6d]), Sample.new(""))
  expect zero.id == 0 and empty.id == 0

  stream = compress("hello", sample: zero)
  expect needed_sample(stream) == 0 and decompress(stream, sample: zero) == "hello".bytes
  expect decompress(stream) fails :needs_sample(0)
  expect decompress(stream, sample: empty) fails :needs_sample(0)
}

test "a sample leaves the window as other text does" {
  extra = each(0, 1)
  (text, sample) = (noise(1024)[..1000], Sample.new(concat([noise(1024), "!".repeat(extra)])))
  stream = compress(text, Options { window_bits: 10 }, sample)
  expect if extra == 0 { stream.size < 100 } else { stream.size > 1000 }
  expect decompress(stream, sample: sample) == text
}

test "an empty sample is none, and a stream that needs none ignores the reader's" {
  stream = compress(page(3000))
  expect compress(page(3000), sample: Sample.new("")) == stream and needed_sample(stream) is none
  expect decompress(stream, sample: Sample.new(each("", "123456789", "<li>lecture"))) == page(3000)
}

test "an empty page needs its sample too" {
  sample = Sample.new("123456789")
  stream = compress("", sample: sample)
  expect stream.size == 23 and needed_sample(stream) == sample.id
  expect decompress(stream, sample: sample) == []
}

test "a sample can have a mebibyte, and no more" {
  expect Sample.new(List.filled(1_048_576, u8(0))).id == 0xa738_ea1c
  expect Sample.new(List.filled(1_048_577, u8(0))) fails SampleTooLarge { size: 1_048_577 }
  expect "{SampleTooLarge { size: 1_048_577 }}"
    == "a sample can have 1048576 bytes, and this one has 1048577"
}

test "with a sample, neither the stream nor the text depends on how either input is divided" (
  pieces: Pieces<12>,
  level: Level,
  has_small_window: Bool,
  text_sizes: List<u16>,
  stream_sizes: List<u16>,
) {
  options = Options { level, window_bits: if has_small_window { 10 } else { 22 } }
  (sample, text) = (Sample.new(text_of(pieces)), concat([page(700), text_of(pieces)]))
  stream = compress_pieces(divided(text, text_sizes), options, sample)
  expect stream == compress(text, options, sample)
  expect decompress_pieces(divided(stream, stream_sizes), sample) == text
}

test "after a sample, text comes back a byte at a time, at each size around a block's end" {
  sample = Sample.new(page(each(1, 2, 1024, 3000), seed: 2))
  text = page(each(0, 1, 2, 1015, 1016, 1023, 1024, 1025, 1032))
  stream = compress_pieces(text.map(byte => [byte]), small, sample)
  expect stream == compress(text, small, sample)
  expect decompress_pieces(stream.map(byte => [byte]), sample) == text
}

// That's two bytes less than with no sample.
test "after a sample, text comes back at each size around the longest that's read as short" {
  (text, sample) = (page(each(65_532, 65_533)), Sample.new(page(3000, seed: 2)))
  expect decompress(compress(text, Options { level: 1 }, sample), sample: sample) == text
}

test "no wrong byte comes out with a sample, when bytes are changed, added or lost" (
  damages: Damages,
  level: Level,
  has_small_window: Bool,
  seed: u8,
) {
  text = concat([page(1200, seed), noise(1100, seed), page(500, seed: 256)])
  options = Options { level, window_bits: if has_small_window { 10 } else { 22 } }
  sample = Sample.new(page(900, seed))
  expect_no_wrong_byte(text, damaged(compress(text, options, sample), damages), sample)
}

test "with a sample, offsets still count from the stream's start" {
  sample = Sample.new("123456789")
  var stream = compress(noise(2000), small, sample)
  expect decompress(concat([stream, "!"]), sample: sample) fails :trailing_bytes(2036)
  stream[1500] ^= 1
  expect decompress(stream, sample: sample) fails :damaged(1047)
}

test "a stream can't be made to need another sample, or none" {
  (sample, other) = (Sample.new("123456789"), Sample.new("12345678"))
  stream = compress("hello", sample: sample)
  renamed = concat([stream[..6], other.id.le_bytes(), stream[10..]])
  expect decompress(renamed, sample: other) fails :damaged(10)
  expect decompress(concat(["RLZ1", stream[4..6], stream[10..]]), sample: sample) fails :damaged(6)
}

test needed_sample {
  compress("hello")             => none
  "RLZ1\u{4}\u{16}"             => none
  "RLZS\u{4}\u{16}abcd, and so" => 0x6463_6261
  "RLZS\u{4}\u{16}abc"          => fails :truncated
  "RL"                          => fails :truncated
  ""                            => fails :truncated
  "<!DOCTYPE html><"            => fails :not_rolz
  "<"                           => fails :not_rolz
}

expect decompress("RLZS\u{4}\u{16}abcd") fails :needs_sample(0x6463_6261)

test "nothing that's done with a sample changes what it writes" {
  options = Options { level: each(4, 7), window_bits: each(10, 22) }
  (a, b, sample) = (page(2500, seed: 2), page(2500, seed: 3), Sample.new(page(3000)))
  (first_a, first_b) = (compress(a, options, sample), compress(b, options, sample))

  var flipped = copy first_b
  flipped[30] ^= 1
  expect decompress(flipped, sample: sample) fails :damaged(10)
  var dropped = Decoder.new(sample: sample)
  dropped.push(first_b[..first_b.size / 2])
  _ = dropped.next()

  var a_encoder = Encoder.new(options, sample), a_out = List<u8>()
  var b_encoder = Encoder.new(options, sample), b_out = List<u8>()
  for i in 0..a.size {
    a_encoder.write([a[i]], edit a_out)
    b_encoder.write([b[i]], edit b_out)
  }

  a_encoder.finish(edit a_out)
  b_encoder.finish(edit b_out)
  expect a_out == first_a and b_out == first_b
  expect compress(a, options, Sample.new(page(3000))) == first_a
  expect decompress(first_a, sample: sample) == a and decompress(first_b, sample: sample) == b
}

// Gives the other tasks a turn after each piece.
fn round_trip_slowly(text: [u8], options: Options, sample: Sample) -> List<u8> {
  var encoder = Encoder.new(options, sample), stream = List<u8>()
  for piece in text.chunks(500) {
    encoder.write(piece, edit stream)
    _ = tasks.sleep(1ms)
  }

  encoder.finish(edit stream)
  var decoder = Decoder.new(sample: sample), read_back = List<u8>()
  for piece in stream.chunks(100) {
    decoder.push(piece)
    while decoder.next() is some(block) { read_back.append(block) }
    _ = tasks.sleep(1ms)
  }

  decoder.finish()
  expect read_back == text
  stream
}

test "tasks share one sample, each at its own level and window" {
  sample = Sample.new(page(2000))
  jobs = List.filled_by(7, i => (page(3000, i), Options { level: i + 1, window_bits: 10 + i % 3 }))
  expect tasks.map(jobs, ((text, options)) => round_trip_slowly(text, options, sample))
    == jobs.map(((text, options)) => compress(text, options, Sample.new(page(2000))))
}

// bench/sample.stet measures this on a real site.
test "a site's pages take under half as much after a sample of the others" {
  (head, foot) = (letters(2500, 26, first: 'a'), page(1000, seed: 100))
  pages = List.filled_by(30, seed => concat([head, page(4000, seed), foot]))
  sample = Sample.new(pages[..10].flatten().first_items(65_536))
  with_sample = pages[10..].sum(text => compress(text, sample: sample).size)
  expect 2 * with_sample < pages[10..].sum(text => compress(text).size)
}
