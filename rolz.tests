// Writes and reads pages that have no sample. tests/with_sample.tests has those that do. The one
// exception is the test of memory, since only this file can look inside an Encoder or a Decoder.

import codec
import runtime
import sim
import tasks
import ./codec/texts { Pieces, letters, noise, page, text_of }
import ./tests/helpers {
  Damages, compress_pieces, damaged, decompress_pieces, divided, expect_no_wrong_byte, small,
}

// This is "hello", stored with the default options.
fn hello() -> List<u8> {
  codec.from_hex("524c5a310416050000000000050000223e3ab068656c6c6f") else panic("it's hex")
}

expect compress("hello") == hello()

test "the output doesn't depend on how the input is divided" (
  pieces: Pieces<12>,
  sizes: List<u16>,
) {
  text = concat([page(1000), text_of(pieces)])
  expect compress_pieces(divided(text, sizes), small) == compress(text, small)
}

test "an encoder that's given nothing writes the empty stream" {
  expect compress_pieces([], Options {}) == compress([])
  expect compress([]).size == 19
}

test "an encoder writes its header at once, and a block when 8 more bytes have come" {
  var encoder = Encoder.new(Options { window_bits: 10 }), out = List<u8>()
  encoder.write("", edit out)
  expect out.size == 6
  encoder.write("a".repeat(1031), edit out)
  expect out.size == 6
  encoder.write("a", edit out)
  expect out.size == 24

  var decoder = Decoder.new()
  decoder.push(out)
  expect decoder.next() == "a".repeat(1024).bytes
  expect decoder.next() is none

  encoder.finish(edit out)
  expect codec.hex(out)
    == "524c5a31040a0004000200000300008457fb14328e10e966080000010000010000c704b264af00"
}

test "noise grows only by the headers" {
  expect compress(noise(2500), small).size == 2500 + 6 + 3 * 13
}

test "a deeper table finds more" {
  text = page(20_000)
  expect compress(text, Options { level: 5 }).size < compress(text, Options { level: 1 }).size
}

test "any bytes come back" (bytes: List<u8>, options: Options) {
  expect decompress(compress(bytes, options)) == bytes
}

test "text comes back, however either input is divided" (
  pieces: Pieces<12>,
  level: Level,
  text_sizes: List<u16>,
  stream_sizes: List<u16>,
) {
  text = concat([text_of(pieces), page(700), text_of(pieces)])
  stream = compress_pieces(divided(text, text_sizes), Options { level, window_bits: 10 })
  expect decompress_pieces(divided(stream, stream_sizes)) == text
}

test "text comes back a byte at a time, at each size around a block's end" {
  text = page(each(0, 1, 2, 3, 1016, 1023, 1024, 1025, 1031, 1032, 1033, 2048))
  stream = compress_pieces(text.map(byte => [byte]), small)
  expect stream == compress(text, small)
  expect decompress_pieces(stream.map(byte => [byte])) == text
}

test "text comes back at each size around the longest that's read as short" {
  text = page(each(65_533, 65_534, 65_535))
  expect decompress(compress(text, Options { level: 1 })) == text
}

test "a copy that overlaps itself comes back, whatever its period" {
  text = noise(each(1, 2, 3, 63, 64, 65, 200)).repeat(7).first_items(1000)
  expect decompress(compress(concat([text, "!", text]))) == concat([text, "!", text])
}

// A coded block, a stored one and a short coded one.
fn mixed_text() -> List<u8> { concat([page(1024), noise(1024), page(200, seed: 2)]) }

test "a stream that's cut anywhere is refused" {
  stream = compress(page(1024 + each(0, 60)), small)
  for size in 0..stream.size {
    expect decompress(stream[..size]) fails :truncated
    expect decompress_pieces([stream[..size]]) fails :truncated
  }
}

test "a flipped bit is refused or harmless, and no wrong byte comes out first" (
  place: u16,
  bit: u8,
) {
  text = mixed_text()
  var stream = compress(text, small)
  stream[place % stream.size] ^= 1 << (bit % 8)
  expect_no_wrong_byte(text, stream)
}

// With the smallest window this is several blocks, which slide. With a larger one it's a short
// text.
test "no wrong byte comes out at any level, when bytes are changed, added or lost" (
  damages: Damages,
  level: Level,
  has_small_window: Bool,
  seed: u8,
) {
  text = concat([letters(3000, 4, seed), noise(1100, seed), page(1500, seed)])
  window_bits = if has_small_window { 10 } else { 22 }
  stream = compress(text, Options { level, window_bits })
  expect_no_wrong_byte(text, damaged(stream, damages))
}

test "a block that's left out or repeated is noticed" {
  stream = compress(noise(3000), small)
  (second, third) = (6 + 13 + 1024, 6 + 2 * (13 + 1024))
  expect decompress(concat([stream[..second], stream[third..]])) fails :damaged(1043)
  expect decompress(concat([stream[..third], stream[second..]])) fails :damaged(2080)
}

test "a changed setting in the header is noticed" {
  var stream = compress("hello")
  stream[each(4, 5)] -= 1
  expect decompress(stream) fails :damaged(6)
}

expect decompress("<html>") fails :not_rolz
expect decompress("<") fails :not_rolz
expect decompress("RLZ1\u{9}\u{16}") fails :not_rolz
expect decompress(concat([compress("hello"), "!"])) fails :trailing_bytes(24)
expect decompress_pieces([compress(""), ['!']]) fails :trailing_bytes(19)

test "max_bytes allows exactly that many" {
  text = mixed_text()
  stream = compress(text, small)
  expect decompress(stream, max_bytes: 2248) == text
  expect decompress(stream, max_bytes: 2247) fails :too_large(2247)
}

test "a max_bytes of 0 allows only an empty page" {
  expect decompress(compress(""), max_bytes: 0) == []
  expect decompress(hello(), max_bytes: 0) fails :too_large(0)
}

test "a page is too large as soon as its block's header has come" {
  expect decompress(hello()[..19], max_bytes: 4) fails :too_large(4)
  expect decompress(hello()[..18], max_bytes: 4) fails :truncated
}

fn words_for_reading(stream: [u8], max_bytes: Size = 100) -> Text? {
  _ = decompress(stream, max_bytes) catch error { return "{error}" }
  none
}

test "each error says what's wrong" {
  expect words_for_reading("<html>") == "this doesn't start as a rolz stream does"
  expect words_for_reading(concat([hello()[..23], "p"])) == "the block at byte 6 is damaged"
  expect words_for_reading(hello(), max_bytes: 4)
    == "the data expands to more than max_bytes, which is 4"
}

test "a second stream is refused as trailing bytes, after the first one's text" {
  var decoder = Decoder.new()
  decoder.push(hello().repeat(2))
  expect decoder.next() == "hello".bytes
  error = try failure_of_next(edit decoder)
  expect "{error}" == "there's more data after the last block, at byte 24"
}

test "a decoder returns the blocks before the damage, and then keeps failing" {
  var stream = compress(noise(2000), small)
  stream[1500] ^= 1
  var decoder = Decoder.new()
  decoder.push(stream)
  expect decoder.next() == noise(1024)
  expect decoder.next() fails :damaged(1043)
  decoder.push(stream)
  expect decoder.next() fails :damaged(1043)
  expect decoder.finish() fails :damaged(1043)
}

test "each kind of failure is repeated by every later call" {
  stream = compress(noise(2000), small)
  (input, max_bytes, error): (List<u8>, Size, DecodeError) = each(
    (stream[1..], 2000, :not_rolz),
    (concat([stream[..1500], stream[1499..]]), 2000, :damaged(1043)),
    (concat([stream, "!"]), 2000, :trailing_bytes(2032)),
    (stream, 1999, :too_large(1999)),
  )

  var decoder = Decoder.new(max_bytes)
  decoder.push(input)
  while (decoder.next() catch _ { none }) is not none {}
  decoder.push(stream)
  expect (failure_of_next(edit decoder), failure_of_finish(decoder)) == (error, error)
}

fn failure_of_next(edit decoder: Decoder) -> DecodeError? {
  _ = decoder.next() catch error { return error }
  none
}

fn failure_of_finish(take decoder: Decoder) -> DecodeError? {
  decoder.finish() catch error { return error }
  none
}

test "finish refuses trailing bytes that next hasn't seen" {
  var decoder = Decoder.new()
  decoder.push(concat([compress("hello"), "!"]))
  expect decoder.next() == "hello".bytes
  expect decoder.finish() fails :trailing_bytes(24)
}

test "finish panics if next still has text to return" {
  sim.allow_panics(1)
  expect tasks.isolated(() => {
    var decoder = Decoder.new()
    decoder.push(hello())
    decoder.finish()
  }) fails tasks.StopReport { .. }

  expect (try runtime.last_stop()).message == "call `next` until it returns none, before `finish`"
}

test "what each end holds has a ceiling that doesn't depend on the input's size" {
  sample = Sample.new(letters(each(0, 1024, 9000), 4, seed: 2))
  var encoder = Encoder.new(small, sample), decoder = Decoder.new(sample: sample)
  text = letters(1000, 4)

  // The text has 16 contexts. Each one's ring has 32 places, and so does the empty ring. Those take
  // 5 groups.
  most_entries = 5 * 128

  // That's the window, as much again before it slides, a block, a context and the lookahead.
  most_text = 3 * 1024 + 2 + 8
  for _ in 0..40 {
    var out = List<u8>()
    encoder.write(text, edit out)
    decoder.push(out)
    while decoder.next() is not none {}

    :reading(stream) = decoder.stage else panic("the header has been pushed")
    expect encoder.blocks.window.text.size <= most_text
      and encoder.blocks.tables.rings.size() <= most_entries
    blocks = stream.blocks else continue
    :long(rings) = blocks.tables else panic("the first block was full")
    expect blocks.window.text.size <= most_text and rings.size() <= most_entries
    expect decoder.input.stored_size() <= 2 * 1024
  }
}

// If this fails, the format has changed, and pages that are already stored can't be read.
test "a stream from the first release still reads" {
  stream = codec.from_hex(
    "524c5a3104164400000d00000e000034209a451b2fa31c07a34911f83746d5d7cc77468662be89335965ea7b68be"
  ) else panic("it's hex")
  expect decompress(stream)
    == "<li>lecture</li>\n<li>lecture</li>\n<li>seminar</li>\n<li>lecture</li>\n".bytes
}
