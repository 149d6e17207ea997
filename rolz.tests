import codec
import ./codec/texts { Pieces, letters, noise, page, text_of }

// With the smallest window, a few thousand bytes make several blocks.
const small = Options { level: 2, window_bits: 10 }

// Divides the bytes into pieces of the given sizes, and then the rest.
fn divided(bytes: [u8], sizes: [u16]) -> List<List<u8>> {
  var pieces = List<List<u8>>(), at = 0
  for size in sizes {
    piece = bytes[at..].first_items(size % 1100)
    pieces.push(piece)
    at += piece.size
  }

  pieces.push(bytes[at..])
  pieces
}

fn compress_pieces(pieces: [List<u8>], options: Options, sample: Sample? = none) -> List<u8> {
  var encoder = Encoder.new(options, sample), out = List<u8>()
  for piece in pieces { encoder.write(piece, edit out) }
  encoder.finish(edit out)
  out
}

test "the output doesn't depend on how the input is divided" (
  pieces: Pieces<12>,
  sizes: List<u16>,
) {
  text = concat([page(1000), text_of(pieces)])
  expect compress_pieces(divided(text, sizes), small) == compress(text, small)
}

test "an encoder that's given nothing writes the empty stream" {
  expect compress_pieces([], Options {}) == compress([])
  expect compress([]).size == 19
}

test "noise grows only by the headers" {
  expect compress(noise(2500), small).size == 2500 + 6 + 3 * 13
}

test "a deeper table finds more" {
  text = page(20_000)
  expect compress(text, Options { level: 5 }).size < compress(text, Options { level: 1 }).size
}

fn decompress_pieces(pieces: [List<u8>], sample: Sample? = none) -> List<u8> {
  var decoder = Decoder.new(sample: sample), out = List<u8>()
  for piece in pieces {
    decoder.push(piece)
    while decoder.next() is some(text) { out.append(text) }
  }

  decoder.finish()
  out
}

test "any bytes come back" (bytes: List<u8>, options: Options) {
  expect decompress(compress(bytes, options)) == bytes
}

test "text comes back, however either input is divided" (
  pieces: Pieces<12>,
  level: Level,
  text_sizes: List<u16>,
  stream_sizes: List<u16>,
) {
  text = concat([text_of(pieces), page(700), text_of(pieces)])
  stream = compress_pieces(divided(text, text_sizes), Options { level, window_bits: 10 })
  expect decompress_pieces(divided(stream, stream_sizes)) == text
}

test "and with a sample, whose stream doesn't depend on that either" (
  pieces: Pieces<12>,
  level: Level,
  has_small_window: Bool,
  text_sizes: List<u16>,
  stream_sizes: List<u16>,
) {
  options = Options { level, window_bits: if has_small_window { 10 } else { 22 } }
  (sample, text) = (Sample.new(text_of(pieces)), concat([page(700), text_of(pieces)]))
  stream = compress_pieces(divided(text, text_sizes), options, sample)
  expect stream == compress(text, options, sample)
  expect decompress_pieces(divided(stream, stream_sizes), sample) == text
}

test "text comes back a byte at a time, at each size around a block's end" {
  text = page(each(0, 1, 2, 3, 1016, 1023, 1024, 1025, 1031, 1032, 1033, 2048))
  stream = compress_pieces(text.map(byte => [byte]), small)
  expect stream == compress(text, small)
  expect decompress_pieces(stream.map(byte => [byte])) == text
}

test "text comes back at each size around the longest that's read as short" {
  text = page(each(65_533, 65_534, 65_535))
  expect decompress(compress(text, Options { level: 1 })) == text
}

test "and around both of those, after a sample" {
  sample = Sample.new(page(each(1, 2, 1024, 3000), seed: 2))
  text = page(each(0, 1, 2, 1015, 1016, 1023, 1024, 1025, 1032))
  stream = compress_pieces(text.map(byte => [byte]), small, sample)
  expect stream == compress(text, small, sample)
  expect decompress_pieces(stream.map(byte => [byte]), sample) == text
}

test "the longest that's read as short is two bytes less after a sample" {
  (text, sample) = (page(each(65_532, 65_533)), Sample.new(page(3000, seed: 2)))
  expect decompress(compress(text, Options { level: 1 }, sample), sample: sample) == text
}

test "a copy that overlaps itself comes back, whatever its period" {
  text = noise(each(1, 2, 3, 63, 64, 65, 200)).repeat(7).first_items(1000)
  expect decompress(compress(concat([text, "!", text]))) == concat([text, "!", text])
}

// A coded block, a stored one and a short coded one.
fn mixed_text() -> List<u8> { concat([page(1024), noise(1024), page(200, seed: 2)]) }

test "a stream that's cut anywhere is refused" {
  stream = compress(page(1024 + each(0, 60)), small)
  for size in 0..stream.size {
    expect decompress(stream[..size]) fails :truncated
    expect decompress_pieces([stream[..size]]) fails :truncated
  }
}

test "a flipped bit is refused or harmless, and no wrong byte comes out first" (
  place: u16,
  bit: u8,
) {
  text = mixed_text()
  var stream = compress(text, small)
  stream[place % stream.size] ^= 1 << (bit % 8)
  expect_no_wrong_byte(text, stream)
}

type Damage = overwrite(u16, u8) | insert(u16, u8) | remove(u16)
type Damages = List<Damage> where 1 <= it.size <= 4

// With the smallest window this is several blocks, which slide. With a larger one it's a short
// text.
test "no wrong byte comes out at any level, when bytes are changed, added or lost" (
  damages: Damages,
  level: Level,
  has_small_window: Bool,
  seed: u8,
) {
  text = concat([letters(3000, 4, seed), noise(1100, seed), page(1500, seed)])
  window_bits = if has_small_window { 10 } else { 22 }
  stream = compress(text, Options { level, window_bits })
  expect_no_wrong_byte(text, damaged(stream, damages))
}

test "nor with a sample" (damages: Damages, level: Level, has_small_window: Bool, seed: u8) {
  text = concat([page(1200, seed), noise(1100, seed), page(500, seed: 256)])
  options = Options { level, window_bits: if has_small_window { 10 } else { 22 } }
  sample = Sample.new(page(900, seed))
  expect_no_wrong_byte(text, damaged(compress(text, options, sample), damages), sample)
}

fn damaged(take stream: List<u8>, damages: Damages) -> List<u8> {
  for damage in damages {
    match damage {
      :overwrite(place, byte) => stream[place % stream.size] = byte
      :insert(place, byte) => stream.insert(place % (stream.size + 1), byte)
      :remove(place) => { stream.remove(place % stream.size) }
    }
  }

  stream
}

// Expects the stream to give all of the text, or else only the start of it and then a failure.
fn expect_no_wrong_byte(text: [u8], stream: [u8], sample: Sample? = none) {
  var decoder = Decoder.new(sample: sample), out = List<u8>()
  decoder.push(stream)
  while (decoder.next() catch _ { none }) is some(block) { out.append(block) }
  expect text.starts_with(out)
  if out != text { expect decoder.finish() fails _ }
}

test "a block that's left out or repeated is noticed" {
  stream = compress(noise(3000), small)
  (second, third) = (6 + 13 + 1024, 6 + 2 * (13 + 1024))
  expect decompress(concat([stream[..second], stream[third..]])) fails :damaged(1043)
  expect decompress(concat([stream[..third], stream[second..]])) fails :damaged(2080)
}

test "with a sample, offsets still count from the stream's start" {
  sample = Sample.new("123456789")
  var stream = compress(noise(2000), small, sample)
  expect decompress(concat([stream, "!"]), sample: sample) fails :trailing_bytes(2036)
  stream[1500] ^= 1
  expect decompress(stream, sample: sample) fails :damaged(1047)
}

test "a stream can't be made to need another sample, or none" {
  (sample, other) = (Sample.new("123456789"), Sample.new("12345678"))
  stream = compress("hello", sample: sample)
  renamed = concat([stream[..6], other.id.le_bytes(), stream[10..]])
  expect decompress(renamed, sample: other) fails :damaged(10)
  expect decompress(concat(["RLZ1", stream[4..6], stream[10..]]), sample: sample) fails :damaged(6)
}

test "a changed setting in the header is noticed" {
  var stream = compress("hello")
  stream[each(4, 5)] -= 1
  expect decompress(stream) fails :damaged(6)
}

expect decompress("<html>") fails :not_rolz
expect decompress("<") fails :not_rolz
expect decompress("RLZ1\u{9}\u{16}") fails :not_rolz
expect decompress(concat([compress("hello"), "!"])) fails :trailing_bytes(24)
expect decompress_pieces([compress(""), ['!']]) fails :trailing_bytes(19)

test needed_sample {
  compress("hello")             => none
  "RLZ1\u{4}\u{16}"             => none
  "RLZS\u{4}\u{16}abcd, and so" => 0x6463_6261
  "RLZS\u{4}\u{16}abc"          => fails :truncated
  "RL"                          => fails :truncated
  ""                            => fails :truncated
  "<!DOCTYPE html><"            => fails :not_rolz
  "<"                           => fails :not_rolz
}

expect decompress("RLZS\u{4}\u{16}abcd") fails :needs_sample(0x6463_6261)

test "max_bytes allows exactly that many" {
  text = mixed_text()
  stream = compress(text, small)
  expect decompress(stream, max_bytes: 2248) == text
  expect decompress(stream, max_bytes: 2247) fails :too_large(2247)
}

test "a decoder returns the blocks before the damage, and then keeps failing" {
  var stream = compress(noise(2000), small)
  stream[1500] ^= 1
  var decoder = Decoder.new()
  decoder.push(stream)
  expect decoder.next() == noise(1024)
  expect decoder.next() fails :damaged(1043)
  decoder.push(stream)
  expect decoder.next() fails :damaged(1043)
  expect decoder.finish() fails :damaged(1043)
}

test "each kind of failure is repeated by every later call" {
  stream = compress(noise(2000), small)
  (input, max_bytes, error): (List<u8>, Size, DecodeError) = each(
    (stream[1..], 2000, :not_rolz),
    (concat([stream[..1500], stream[1499..]]), 2000, :damaged(1043)),
    (concat([stream, "!"]), 2000, :trailing_bytes(2032)),
    (stream, 1999, :too_large(1999)),
  )

  var decoder = Decoder.new(max_bytes)
  decoder.push(input)
  while (decoder.next() catch _ { none }) is not none {}
  decoder.push(stream)
  expect (failure_of_next(edit decoder), failure_of_finish(decoder)) == (error, error)
}

fn failure_of_next(edit decoder: Decoder) -> DecodeError? {
  _ = decoder.next() catch error { return error }
  none
}

fn failure_of_finish(take decoder: Decoder) -> DecodeError? {
  decoder.finish() catch error { return error }
  none
}

test "finish refuses trailing bytes that next hasn't seen" {
  var decoder = Decoder.new()
  decoder.push(concat([compress("hello"), "!"]))
  expect decoder.next() == "hello".bytes
  expect decoder.finish() fails :trailing_bytes(24)
}

test "what each end holds has a ceiling that doesn't depend on the input's size" {
  sample = Sample.new(letters(each(0, 1024, 9000), 4, seed: 2))
  var encoder = Encoder.new(small, sample), decoder = Decoder.new(sample: sample)
  text = letters(1000, 4)

  // The text has 16 contexts. Each one's ring has 32 places, and so does the empty ring. Those take
  // 5 groups.
  most_entries = 5 * 128

  // That's the window, as much again before it slides, a block, a context and the lookahead.
  most_text = 3 * 1024 + 2 + 8
  for _ in 0..40 {
    var out = List<u8>()
    encoder.write(text, edit out)
    decoder.push(out)
    while decoder.next() is not none {}

    :reading(stream) = decoder.stage else panic("the header has been pushed")
    expect encoder.blocks.window.text.size <= most_text
      and encoder.blocks.tables.rings.size() <= most_entries
    blocks = stream.blocks else continue
    :long(rings) = blocks.tables else panic("the first block was full")
    expect blocks.window.text.size <= most_text and rings.size() <= most_entries
    expect decoder.input.stored_size() <= 2 * 1024
  }
}

// If this fails, the format has changed, and pages that are already stored can't be read.
test "a stream from the first release still reads" {
  stream = codec.from_hex(
    "524c5a3104164400000d00000e000034209a451b2fa31c07a34911f83746d5d7cc77468662be89335965ea7b68be"
  ) else panic("it's hex")
  expect decompress(stream)
    == "<li>lecture</li>\n<li>lecture</li>\n<li>seminar</li>\n<li>lecture</li>\n".bytes
}
