// A range coder with 64 bits of state. The output is one long fraction, and each symbol narrows the
// range that it lies in. Whole bytes leave the top of the state, so the range is at least 2^56
// between symbols.

// A symbol's probability is its share of `total`.
pub const total_bits = 15
pub const total = 1 << total_bits

pub type Point = Int where 0 <= it < total
pub type Edge = u16 where it <= total
pub type BitCount = Int where 0 <= it <= 32

// The part of `0..total` that stands for one symbol.
pub data Span { start: Edge, end: Edge }

// The bytes aren't any that a writer makes.
pub data Invalid {}

const state_bytes = 8
const first_room = 4096
const least_range = 1 << 56

// How many bits have to be shifted in, as whole bytes, to bring a range back to 2^56 or more.
inline fn missing_bits(range: u64) -> Int { range.leading_zeros() & 56 }

// The output is `bytes[1..at]`. The byte before it is there so that a carry, even of 0, always has
// a byte to go to, and those after it are room.
pub type Writer { bytes: List<u8>, at: Size = 1, low: u64 = 0, range: u64 = u64.max_value() }

pub inline fn Writer.new() -> Writer { Writer { bytes: List.filled(first_room, u8(0)) } }

pub inline fn Writer.put(edit self, span: Span) {
  step = @range >> total_bits
  @narrow(step * u64(span.start), step * (u64(span.end) - u64(span.start)))
}

// Writes a number whose `count` bits are all as likely to be 0 as 1.
pub inline fn Writer.put_bits(edit self, value: Size, count: BitCount) {
  require value < 1 << count

  step = @range >> count
  @narrow(step * u64(value), step)
}

// The range always holds a number that has only one more byte before its zeros, and a reader
// supplies the zeros.
pub inline fn Writer.finish(take self) -> List<u8> {
  @narrow((1 << 56) - 1, u64.max_value())
  @bytes[1..@at + 1]
}

inline fn Writer.narrow(edit self, offset: u64, range: u64) {
  if @at > @bytes.size - state_bytes { @bytes.grow_by(@bytes.size, 0) }
  @add_to_low(offset)

  // Writing all eight bytes and keeping some is faster than a loop.
  shift = missing_bits(range)
  @bytes.store_be64(@at, @low)
  @at += shift >> 3
  @low = @low <<% shift
  @range = range <<% shift
}

// A carry is too common and too random to branch on, but one that goes past a byte is rare.
inline fn Writer.add_to_low(edit self, offset: u64) {
  @low = @low +% offset
  last = @at - 1
  sum = Int(@bytes[last]) + Int(@low < offset)
  @bytes[last] = u8.wrap(sum)
  if sum > 0xff { carry_into(edit @bytes[..last]) }
}

// The fraction stays below 1, so some byte can take the carry.
inline fn carry_into(edit bytes: [u8]) {
  var at = bytes.size - 1
  while bytes[at] == 0xff {
    bytes[at] = 0
    at -= 1
  }

  bytes[at] += 1
}

// A reader ends 7 bytes past its input, and loads a whole word from wherever it is. So it only runs
// out of these zeros if the input is damaged.
pub fn padded(bytes: [u8]) -> List<u8> {
  claim result == bytes + repeated_byte(0, 15)

  concat([bytes, [u8(0); 2 * state_bytes - 1]])
}

// `code` is how far the fraction lies above the bottom of the range.
pub type Reader { padded: [u8], at: Size, code: u64, range: u64 }
  claim @range >= least_range

// Where the fraction is, if the range is divided into `total` steps.
pub spec fn Reader.point(self) -> Int { @code / (@range >> total_bits) }

// Takes what `padded` returned.
pub inline fn Reader.new(input: [u8]) -> Reader {
  Reader { padded: input, at: state_bytes, code: input.load_be64(0), range: u64.max_value() }
}

// Returns a point in the next symbol's span. Find that span, and pass it to `skip`.
pub inline fn Reader.peek(self) -> Point fails Invalid {
  claim never panics
  claim if @point() < total { succeeds and result == @point() } else { fails }

  point = @code / (@range >> total_bits)
  if point >= total { fail Invalid {} }
  Int(point)
}

pub inline fn Reader.skip(edit self, span: Span) fails Invalid {
  proved require span.start <= @point() < span.end
  claim never panics

  step = @range >> total_bits
  @narrow(step * u64(span.start), step * (u64(span.end) - u64(span.start)))
}

pub inline fn Reader.get_bits(edit self, count: BitCount) -> Size fails Invalid {
  claim never panics
  claim if succeeds { result < 1 << count }

  step = @range >> count
  value = @code / step
  if value >> count != 0 { fail Invalid {} }
  @narrow(step * value, step)
  Int(value)
}

// Whether a writer that finished here would have written just as many bytes.
pub inline fn Reader.is_at_end(self) -> Bool { @at + state_bytes == @padded.size }

inline fn Reader.narrow(edit self, offset: u64, range: u64) fails Invalid {
  proved require offset <= @code and range >= 1 << 24
  claim never panics

  if @at > @padded.size - state_bytes { fail Invalid {} }

  // That's 56 - shift, in a form that doesn't wait for `shift`.
  shift = missing_bits(range)
  incoming = (@padded.load_be64(@at) >> 8) >> (~range.leading_zeros() & 56)
  @code = ((@code - offset) <<% shift) | incoming
  @range = range <<% shift
  @at += shift >> 3
}
