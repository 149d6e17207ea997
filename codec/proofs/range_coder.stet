part of range_coder

// A range is at least 2^24 after any symbol or number.
spec fn missing_bytes(range: Int) -> Int {
  opaque

  claim 0 <= result <= 4

  Int(range < 1 << 56) + Int(range < 1 << 48) + Int(range < 1 << 40) + Int(range < 1 << 32)
}

// Input that lies in a portion of an interval lies in the whole of it.
pub proof fn portion_is_inside(whole: Interval, start: Int, end: Int, bits: BitCount, input: [u8]) {
  require whole.portion(start, end, bits).holds(input)
  claim whole.holds(input) and 0 <= whole.size <= input.size
  claim (whole.range >> bits) * start
    <= big_endian(input[..whole.size]) - whole.low
    < (whole.range >> bits) * end

  step = whole.range >> bits
  narrowed_is_inside(whole, step * start, step * (end - start), input)
}

proof fn narrowed_is_inside(whole: Interval, offset: Int, range: Int, input: [u8]) {
  require whole.size >= 0, whole.narrowed(offset, range).holds(input)
  claim whole.size + state_bytes <= input.size
  claim offset <= big_endian(input[..whole.size]) - whole.low < offset + range

  count = missing_bytes(range)
  splits(input, whole.size, count)
}

// A reader of such input finds a step in that portion.
proof fn finds_portion(reader: Reader, start: Int, end: Int, bits: BitCount) {
  require 0 <= start < end <= 1 << bits
  require reader.interval().portion(start, end, bits).holds(reader.padded)
  claim reader.interval().holds(reader.padded)
  claim reader.range >> bits > 0 and start <= reader.code / (reader.range >> bits) < end

  portion_is_inside(reader.interval(), start, end, bits, reader.padded)
}

pub proof fn finds_span(reader: Reader, start: Int, end: Int) {
  require 0 <= start < end <= total
  require reader.interval().portion(start, end, total_bits).holds(reader.padded)
  claim reader.interval().holds(reader.padded) and start <= reader.point() < end

  finds_portion(reader, start, end, total_bits)
}

proof fn small_powers() {
  claim pow256(0) == 1 and pow256(1) == 1 << 8 and pow256(2) == 1 << 16 and pow256(3) == 1 << 24
  claim pow256(4) == 1 << 32 and pow256(5) == 1 << 40 and pow256(6) == 1 << 48
  claim pow256(7) == 1 << 56 and pow256(8) == 1 << 64
}

proof fn powers_join(a: Int, b: Int) {
  require a >= 0, b >= 0
  decreases b
  claim pow256(a + b) == pow256(a) * pow256(b)
  claim pow256(8) == 1 << 64

  if b > 0 { powers_join(a, b - 1) }
}

proof fn splits(bytes: [u8], at: Int, count: Int) {
  require at >= 0, count >= 0, at + count <= bytes.size
  claim big_endian(bytes[..at + count])
    == big_endian(bytes[..at]) * pow256(count) + big_endian(bytes[at..at + count])

  // The longer prefix is these two parts, joined.
  big_endian_join(bytes[..at], bytes[at..at + count])
}

proof fn last_digit(bytes: [u8], size: Int) {
  require 1 <= size <= bytes.size
  claim big_endian(bytes[..size]) == big_endian(bytes[..size - 1]) * 256 + bytes[size - 1]
}

proof fn all_full(bytes: [u8]) {
  require every i in 0..bytes.size { bytes[i] == 0xff }
  decreases bytes.size
  claim big_endian(bytes) + 1 == pow256(bytes.size)

  if bytes.size > 0 { all_full(bytes[..bytes.size - 1]) }
}

proof fn carry_adds_one(before: [u8], after: [u8], at: Int) {
  require before.size == after.size, 0 <= at < before.size, after[at] == before[at] + 1
  require every i in 0..at { after[i] == before[i] }
  require every i in at + 1..before.size { after[i] == 0 and before[i] == 0xff }
  decreases before.size
  claim big_endian(after) == big_endian(before) + 1

  last = before.size - 1
  if at < last { carry_adds_one(before[..last], after[..last], at) }
}

// The top bytes of the word at `at` are the next digits of the number before it.
proof fn next_digits(bytes: [u8], at: Int, count: Int) {
  require 0 <= at, at + 8 <= bytes.size, 0 <= count <= 4
  claim big_endian(bytes[..at + count])
    == big_endian(bytes[..at]) * pow256(count) + Int(bytes.load_be64(at)) / pow256(8 - count)

  last_digit(bytes, at + 3)
}

proof fn shift_is_whole_bytes(range: u64) {
  require range >= 1 << 24
  claim missing_bits(range) == 8 * missing_bytes(range)
  claim ~range.leading_zeros() & 56 == 56 - missing_bits(range) by bits
  claim least_range <= range * pow256(missing_bytes(range)) < 1 << 64
}

proof fn shifts_out(bytes: [u8], at: Int, low: u64, range: u64, shift: Int) {
  require 1 <= at, at + 8 <= bytes.size, bytes.load_be64(at) == low
  require range >= 1 << 24, shift == missing_bits(range)
  require low_end(bytes, at, low) + range <= pow256(at + 7)

  spec count = missing_bytes(range)
  claim shift == 8 * count and least_range <= range <<% shift == range * pow256(count)
  claim low_end(bytes, at + count, low <<% shift) == low_end(bytes, at, low) * pow256(count)
  claim low_end(bytes, at, low) * pow256(count) + range * pow256(count) <= pow256(at + count + 7)

  shift_is_whole_bytes(range)
  next_digits(bytes, at, count)
  powers_join(at + 7, count)
  small_powers()
  cases count
}

proof fn shifts_in(bytes: [u8], at: Int, code: u64, range: u64, shift: Int, incoming: u64) {
  require 0 <= at, at + 8 <= bytes.size, code < range
  require range >= 1 << 24, shift == missing_bits(range)
  require incoming == (bytes.load_be64(at) >> 8) >> (~range.leading_zeros() & 56)

  spec count = missing_bytes(range)
  claim shift == 8 * count and least_range <= range <<% shift == range * pow256(count)
  claim big_endian(bytes[..at + count]) - ((code <<% shift) | incoming)
    == (big_endian(bytes[..at]) - code) * pow256(count)

  shift_is_whole_bytes(range)
  next_digits(bytes, at, count)
  small_powers()
  prove incoming == Int(bytes.load_be64(at)) / pow256(8 - count)
  prove (code <<% shift) | incoming == code * pow256(count) + incoming
}

proof fn zeros(count: Int) {
  require count >= 0
  decreases count
  claim big_endian(repeated_byte(0, count)) == 0

  if count > 0 { zeros(count - 1) }
}

// `bytes[..at]` and `low` are the interval's low end, plus 2^56 - 1.
proof fn last_byte_is_enough(interval: Interval, bytes: [u8], at: Int, low: u64) {
  require 1 <= at, at + 8 <= bytes.size, bytes.load_be64(at) == low
  require low_end(bytes, at, low) == interval.low + least_range - 1
  require interval.range >= least_range, interval.size == at + 7
  require interval.low + interval.range <= pow256(at + 7)
  claim interval.holds(bytes[1..at + 1] + repeated_byte(0, 15))

  output = bytes[1..at + 1]

  // The byte before the output is still 0.
  powers_join(at, 7)
  splits(bytes, 1, at)

  big_endian_join(output, repeated_byte(0, 7))
  zeros(7)
}
