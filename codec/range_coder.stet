// A range coder with 64 bits of state. The output is one long fraction, and each symbol narrows the
// range that it lies in. Whole bytes leave the top of the state, so the range is at least 2^56
// between symbols.

// A symbol's probability is its share of `total`.
pub const total_bits = 15
pub const total = 1 << total_bits

pub type Point = Int where 0 <= it < total
pub type BitCount = Int where 0 <= it <= 32

// The part of `0..total` that stands for one symbol.
pub data Span { start: Point, width: Point }

// The bytes aren't any that a writer makes.
pub data Invalid {}

const state_bytes = 8

// How many bits have to be shifted in, as whole bytes, to bring a range back to 2^56 or more.
inline fn missing_bits(range: u64) -> Int { range.leading_zeros() & 56 }

pub type Writer { bytes: List<u8> = [], low: u64 = 0, range: u64 = u64.max_value() }

pub fn Writer.new() -> Writer { Writer {} }

pub inline fn Writer.put(edit self, span: Span) {
  step = @range >> total_bits
  @narrow(step * u64(span.start), step * u64(span.width))
}

// Writes a number whose `count` bits are all as likely to be 0 as 1.
pub inline fn Writer.put_bits(edit self, value: Size, count: BitCount) {
  require value < 1 << count

  step = @range >> count
  @narrow(step * u64(value), step)
}

// The range always holds a number that has only one more byte before its zeros, and a reader
// supplies the zeros.
pub fn Writer.finish(take self) -> List<u8> {
  @add_to_low((1 << 56) - 1)
  @bytes.push(u8(@low >> 56))
  @bytes
}

inline fn Writer.narrow(edit self, offset: u64, range: u64) {
  @add_to_low(offset)

  // Writing all eight bytes and keeping some is faster than a loop.
  shift = missing_bits(range)
  size = @bytes.size + (shift >> 3)
  @bytes.put_be64(@low)
  @bytes.truncate(size)
  @low = @low <<% shift
  @range = range <<% shift
}

inline fn Writer.add_to_low(edit self, offset: u64) {
  @low = @low +% offset
  if @low < offset { carry_into(edit @bytes) }
}

// The fraction stays below 1, so some byte can take the carry.
inline fn carry_into(edit bytes: [u8]) {
  var at = bytes.size - 1
  while bytes[at] == 0xff {
    bytes[at] = 0
    at -= 1
  }

  bytes[at] += 1
}

// `code` is how far the fraction lies above the bottom of the range.
pub type Reader { bytes: [u8], at: Size, code: u64, range: u64 }

pub inline fn Reader.new(bytes: [u8]) -> Reader {
  Reader { bytes, at: state_bytes, code: word_at(bytes, 0), range: u64.max_value() }
}

// Returns a point in the next symbol's span. Find that span, and pass it to `skip`.
pub inline fn Reader.peek(self) -> Point fails Invalid {
  point = @code / (@range >> total_bits)
  if point >= total { fail Invalid {} }
  Int(point)
}

pub inline fn Reader.skip(edit self, span: Span) {
  step = @range >> total_bits
  @narrow(step * u64(span.start), step * u64(span.width))
}

pub inline fn Reader.get_bits(edit self, count: BitCount) -> Size fails Invalid {
  step = @range >> count
  value = @code / step
  if value >> count != 0 { fail Invalid {} }
  @narrow(step * value, step)
  Int(value)
}

// Whether a writer that finished here would have written just as many bytes.
pub inline fn Reader.is_at_end(self) -> Bool { @at - state_bytes + 1 == @bytes.size }

inline fn Reader.narrow(edit self, offset: u64, range: u64) {
  shift = missing_bits(range)
  incoming = (word_at(@bytes, @at) >> 8) >> (56 - shift)
  @code = ((@code - offset) <<% shift) | incoming
  @range = range <<% shift
  @at += shift >> 3
}

// The eight bytes from `at` on, with zeros for those past the end.
inline fn word_at(bytes: [u8], at: Size) -> u64 {
  if at + 8 <= bytes.size { return bytes.load_be64(at) }

  var word = u64(0)
  for i in at..bytes.size { word |= u64(bytes[i]) << (56 - 8 * (i - at)) }
  word
}
