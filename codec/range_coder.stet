// A range coder with 64 bits of state. The output is one long fraction, and each symbol narrows the
// range that it lies in. Whole bytes leave the top of the state, so the range is at least 2^56
// between symbols.

part proofs/range_coder

// A symbol's probability is its share of `total`.
pub const total_bits = 15
pub const total = 1 << total_bits

pub type Point = Int where 0 <= it < total
pub type Edge = u16 where it <= total
pub type BitCount = Int where 0 <= it <= 32

// The part of `0..total` that stands for one symbol.
pub data Span { start: Edge, end: Edge }

// The bytes aren't any that a writer makes.
pub data Invalid {}

const state_bytes = 8
const first_room = 4096
const least_range = 1 << 56

// What the claims say each end's state stands for: the fraction's first `size` bytes, as one
// number, are at least `low` and less than `low + range`.
pub spec data Interval { low: Int, range: Int, size: Int }

// Whether this is true of what `padded` returned, with room for a reader to load a word after it.
pub spec fn Interval.holds(self, input: [u8]) -> Bool {
  opaque
  0 <= @size <= input.size - state_bytes and @low <= big_endian(input[..@size]) < @low + @range
}

// Divides the range into 2^bits steps, and keeps those in `start..end`. If that makes no sense, the
// result holds nothing.
pub spec fn Interval.portion(self, start: Int, end: Int, bits: BitCount) -> Interval {
  opaque
  if not (@size >= 0 and @range >= least_range and 0 <= start < end <= 1 << bits) {
    return Interval { low: 0, range: 0, size: 0 }
  }

  step = @range >> bits
  @narrowed(step * start, step * (end - start))
}

spec fn Interval.narrowed(self, offset: Int, range: Int) -> Interval {
  count = missing_bytes(range)
  Interval {
    low: (@low + offset) * pow256(count),
    range: range * pow256(count),
    size: @size + count,
  }
}

// How many bits have to be shifted in, as whole bytes, to bring a range back to 2^56 or more.
inline fn missing_bits(range: u64) -> Int { range.leading_zeros() & 56 }

// The output is `bytes[1..at]`. The byte before it is there so that a carry, even of 0, always has
// a byte to go to, and those after it are room.
pub type Writer { bytes: List<u8>, at: Size = 1, low: u64 = 0, range: u64 = u64.max_value() }
  claim 1 <= @at <= @bytes.size and @bytes.size >= state_bytes and @range >= least_range
  // The fraction stays below 1.
  claim low_end(@bytes, @at, @low) + @range <= pow256(@at + 7)

spec fn low_end(bytes: [u8], at: Int, low: Int) -> Int {
  require 0 <= at <= bytes.size

  big_endian(bytes[..at]) * (1 << 64) + low
}

pub spec fn Writer.interval(self) -> Interval {
  Interval { low: low_end(@bytes, @at, @low), range: @range, size: @at + 7 }
}

pub spec fn whole_interval() -> Interval { Interval { low: 0, range: (1 << 64) - 1, size: 8 } }

pub inline fn Writer.new() -> Writer {
  claim result.interval() == whole_interval()

  Writer { bytes: List.filled(first_room, u8(0)) }
}

pub inline fn Writer.put(edit self, span: Span) {
  proved require span.start < span.end
  claim @interval() == (old self).interval().portion(span.start, span.end, total_bits)

  step = @range >> total_bits
  @narrow(step * u64(span.start), step * (u64(span.end) - u64(span.start)))
}

// Writes a number whose `count` bits are all as likely to be 0 as 1.
pub inline fn Writer.put_bits(edit self, value: Size, count: BitCount) {
  require value < 1 << count
  claim @interval() == (old self).interval().portion(value, value + 1, count)

  step = @range >> count
  @narrow(step * u64(value), step)
}

// The range always holds a number that has only one more byte before its zeros, and a reader
// supplies the zeros.
pub inline fn Writer.finish(take self) -> List<u8> {
  claim @interval().holds(result + repeated_byte(0, 15))
  claim 1 <= result.size == @interval().size - 7

  spec interval = @interval()
  var Writer { bytes, at, low, .. } = take self
  _ = add(edit bytes, at, low, least_range - 1)
  proof last_byte_is_enough(interval, bytes, at, bytes.load_be64(at))
  bytes[1..at + 1]
}

inline fn Writer.narrow(edit self, offset: u64, range: u64) {
  proved require offset + range <= @range and range >= 1 << 24
  claim @interval() == (old self).interval().narrowed(offset, range)

  low = add(edit @bytes, @at, @low, offset)
  shift = missing_bits(range)
  proof shifts_out(@bytes, @at, low, range, shift)
  @at += shift >> 3
  @low = low <<% shift
  @range = range <<% shift
}

// Adds to the number that `bytes[..at]` and `low` make, and returns the new `low`. It stores that
// at `at` too, since writing all eight bytes and keeping some is faster than a loop.
inline fn add(edit bytes: List<u8>, at: Size, low: u64, offset: u64) -> u64 {
  proved require 1 <= at <= bytes.size and bytes.size >= state_bytes
  proved require low_end(bytes, at, low) + offset < pow256(at + 7)
  claim at + state_bytes <= bytes.size and bytes.load_be64(at) == result
  claim low_end(bytes, at, result) == low_end(old bytes, at, low) + offset

  if at > bytes.size - state_bytes { bytes.grow_by(bytes.size, 0) }

  // A carry is too common and too random to branch on, but one that goes past a byte is rare.
  new_low = low +% offset
  last = at - 1
  sum = Int(bytes[last]) + Int(new_low < offset)
  bytes[last] = u8.wrap(sum)
  if sum > 0xff { carry_into(edit bytes[..last]) }
  bytes.store_be64(at, new_low)
  new_low
}

// The fraction stays below 1, so some byte can take the carry.
inline fn carry_into(edit bytes: [u8]) {
  proved require big_endian(bytes) + 1 < pow256(bytes.size)
  claim big_endian(bytes) == big_endian(old bytes) + 1
  claim never panics

  var at = bytes.size - 1
  while bytes[at] == 0xff {
    invariant every i in at + 1..bytes.size { bytes[i] == 0 and (old bytes)[i] == 0xff }

    proof if at == 0 { all_full(old bytes) }
    bytes[at] = 0
    at -= 1
  }

  bytes[at] += 1
  proof carry_adds_one(old bytes, bytes, at)
}

// A reader ends 7 bytes past its input, and loads a whole word from wherever it is. So it only runs
// out of these zeros if the input is damaged.
pub fn padded(bytes: [u8]) -> List<u8> {
  claim result == bytes + repeated_byte(0, 15)

  concat([bytes, [u8(0); 2 * state_bytes - 1]])
}

// `code` is how far the fraction lies above the bottom of the range.
pub type Reader { pub readonly padded: [u8], at: Size, code: u64, range: u64 }
  claim @at <= @padded.size and @range >= least_range

pub spec fn Reader.interval(self) -> Interval {
  Interval { low: big_endian(@padded[..@at]) - @code, range: @range, size: @at }
}

// Where the fraction is, if the range is divided into `total` steps.
pub spec fn Reader.point(self) -> Int { @code / (@range >> total_bits) }

// Takes what `padded` returned.
pub inline fn Reader.new(input: [u8]) -> Reader {
  claim result.padded == input and result.interval() == whole_interval()

  proof if input.size >= state_bytes { loads_64(input, 0) }
  Reader { padded: input, at: state_bytes, code: input.load_be64(0), range: u64.max_value() }
}

// Returns a point in the next symbol's span. Find that span, and pass it to `skip`.
pub inline fn Reader.peek(self) -> Point fails Invalid {
  claim never panics
  claim if @point() < total { succeeds and result == @point() } else { fails }

  point = @code / (@range >> total_bits)
  if point >= total { fail Invalid {} }
  Int(point)
}

pub inline fn Reader.skip(edit self, span: Span) fails Invalid {
  proved require span.start <= @point() < span.end
  claim never panics
  claim @padded == old @padded
  claim if (old self).interval().holds(@padded) { succeeds }
  claim if succeeds {
    @interval() == (old self).interval().portion(span.start, span.end, total_bits)
  }

  step = @range >> total_bits
  @narrow(step * u64(span.start), step * (u64(span.end) - u64(span.start)))
}

pub inline fn Reader.get_bits(edit self, count: BitCount) -> Size fails Invalid {
  claim never panics
  claim if succeeds { result < 1 << count }
  claim @padded == old @padded
  claim if succeeds {
    @interval() == (old self).interval().portion(result, result + 1, count)
  }

  // If the input goes on as it would after a writer put some value here, that value is returned.
  claim every value in 0..1 << count {
    if (old self).interval().portion(value, value + 1, count).holds(@padded) {
      succeeds and result == value
    }
  }

  prove every value in 0..1 << count {
    if @interval().portion(value, value + 1, count).holds(@padded) {
      @interval().holds(@padded) and @code / (@range >> count) == value
    }
  } by {
    finds_portion(self, value, value + 1, count)
  }

  step = @range >> count
  value = @code / step
  if value >> count != 0 { fail Invalid {} }
  @narrow(step * value, step)
  Int(value)
}

// Whether a writer that finished here would have written just as many bytes.
pub inline fn Reader.is_at_end(self) -> Bool { @at + state_bytes == @padded.size }

inline fn Reader.narrow(edit self, offset: u64, range: u64) fails Invalid {
  proved require offset <= @code < offset + range and range >= 1 << 24
  claim never panics
  claim @padded == old @padded
  claim if (old self).interval().holds(@padded) { succeeds }
  claim if succeeds { @interval() == (old self).interval().narrowed(offset, range) }

  if @at > @padded.size - state_bytes { fail Invalid {} }

  // That's 56 - shift, in a form that doesn't wait for `shift`.
  shift = missing_bits(range)
  incoming = (@padded.load_be64(@at) >> 8) >> (~range.leading_zeros() & 56)
  proof shifts_in(@padded, @at, @code - offset, range, shift, incoming)
  @code = ((@code - offset) <<% shift) | incoming
  @range = range <<% shift
  @at += shift >> 3
}
