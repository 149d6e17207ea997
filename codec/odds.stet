// Adaptive probabilities for an alphabet of 16 or 32 symbols. Each step works on the whole alphabet
// at once, as one or two vectors, so a symbol costs about what one bit does in a binary coder.

import ./range_coder { Invalid, Point, Reader, Span, Writer, total }

// A rate is how far the odds move toward each symbol that's seen, out of 2^16.
const first_rate = 32767
const settled_rate = 512

// Lane k has the point at which symbol k's span starts. Symbol 0's always starts at 0, so lane 0
// holds the rate instead.
pub type Odds<n> { lanes: [i16; n] }

pub fn Odds.even() -> Odds<n> {
  var lanes = [i16(first_rate); n]
  for k in 1..n { lanes[k] = i16(k * total / n) }
  Odds { lanes }
}

// Moves each start toward where it would be if `symbol` had all but one point for each of the
// others. The rate moves toward `settled_rate` by the same rule, which makes it fall about as
// 1/count does, so new odds learn quickly.
pub inline fn Odds.learn(edit self, symbol: Size) {
  require symbol < n

  rate = @lanes[0]
  seen = i16(symbol)
  var lanes = @lanes
  for k in 0..n {
    lowest = if k == 0 { i16(settled_rate) } else { i16(k) }
    target = if i16(k) > seen { i16(total - n + k) } else { lowest }

    // Nothing here wraps, since a lane stays between its old value and its target. The wrapping
    // forms are the ones that become single vector instructions.
    lanes[k] = lanes[k] +% i16.wrap((i32(target -% lanes[k]) * i32(rate)) >> 16)
  }

  @lanes = lanes
}

// The spans that a symbol is coded with, as the point at which each starts.
pub type Spans<n> { starts: [u16; n] }

pub inline fn Odds.spans(self) -> Spans<n> { @average_with(self) }

pub inline fn Odds.average_with(self, other: Odds<n>) -> Spans<n> {
  var starts = [u16(0); n]
  for k in 0..n {
    mean = u16.wrap((u32(u16.wrap(@lanes[k])) + u32(u16.wrap(other.lanes[k])) + 1) >> 1)
    starts[k] = if k == 0 { 0 } else { mean }
  }

  Spans { starts }
}

pub inline fn Spans.of(self, symbol: Size) -> Span {
  require symbol < n

  // The last span ends at `total`, which is the first one's start, modulo `total`.
  start = Int(@starts[symbol])
  Span { start, width: (Int(@starts[(symbol + 1) % n]) - start) & (total - 1) }
}

pub inline fn Spans.symbol_at(self, point: Point) -> Size {
  claim result < n

  wanted = i16(point)
  var later = u32(0)
  for k in 0..n {
    later |= if i16.wrap(@starts[k]) > wanted { u32(1) << k } else { 0 }
  }

  ((later >> 1) | (u32(1) << (n - 1))).trailing_zeros()
}

pub inline fn Spans.write(self, symbol: Size, edit writer: Writer) { writer.put(@of(symbol)) }

pub inline fn Spans.read(self, edit reader: Reader) -> Size fails Invalid {
  claim if succeeds { result < n }

  symbol = @symbol_at(reader.peek())
  reader.skip(@of(symbol))
  symbol
}
