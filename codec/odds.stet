// Adaptive probabilities for an alphabet of 16 or 32 symbols. Each step works on the whole alphabet
// at once, as one or two vectors, so a symbol costs about what one bit does in a binary coder.

import ./range_coder { Invalid, Point, Reader, Span, Writer, total }

// A rate is how far the odds move toward each symbol that's seen, out of 2^16.
const first_rate = 32767
const settled_rate = 512

// Lane k has the point at which symbol k's span starts. Symbol 0's always starts at 0, so lane 0
// holds the rate instead.
pub type Odds<n> { lanes: [u16; n] }

pub fn Odds.even() -> Odds<n> {
  var lanes = [u16(first_rate); n]
  for k in 1..n { lanes[k] = u16(k * total / n) }
  Odds { lanes }
}

// Moves each start toward where it would be if `symbol` had all but one point for each of the
// others. The rate moves toward `settled_rate` by the same rule, which makes it fall about as
// 1/count does, so new odds learn quickly.
pub inline fn Odds.learn(edit self, symbol: Size) {
  require symbol < n

  rate = i16.wrap(@lanes[0])
  seen = i16(symbol)
  var lanes = @lanes
  for k in 0..n {
    lowest = if k == 0 { u16(settled_rate) } else { u16(k) }
    target = if i16(k) > seen { u16(total - n + k) } else { lowest }

    // The wrapping only carries the sign of the move. A lane stays between its value and its
    // target.
    lanes[k] = lanes[k] +% u16.wrap((i32(i16.wrap(target -% lanes[k])) * i32(rate)) >> 16)
  }

  @lanes = lanes
}

// The spans that a symbol is coded with, as the point at which each starts. Lane 0 isn't used.
pub type Spans<n> { starts: [u16; n] }

pub inline fn Odds.spans(self) -> Spans<n> { Spans { starts: @lanes } }

pub inline fn Odds.average_with(self, other: Odds<n>) -> Spans<n> {
  var starts = [u16(0); n]
  for k in 0..n {
    starts[k] = u16((u32(@lanes[k]) + u32(other.lanes[k]) + 1) >> 1)
  }

  Spans { starts }
}

pub inline fn Spans.of(self, symbol: Size) -> Span {
  require symbol < n

  start = Int(@starts[symbol]) * Int(symbol > 0)
  next = Int(@starts[(symbol + 1) % n]) * Int(symbol < n - 1)

  // The last span ends at `total`, which is 0 modulo `total`.
  Span { start, width: (next - start) & (total - 1) }
}

pub inline fn Spans.widths(self) -> [u16; n] {
  var widths = [u16(0); n]
  for k in 0..n {
    start = if k == 0 { 0 } else { @starts[k] }
    widths[k] = (if k == n - 1 { total } else { @starts[k + 1] }) - start
  }

  widths
}

pub inline fn Spans.symbol_at(self, point: Point) -> Size {
  claim result < n

  wanted = i16(point)
  var later = u32(0)
  for k in 0..n {
    later |= if i16.wrap(@starts[k]) > wanted { u32(1) << k } else { 0 }
  }

  ((later >> 1) | (u32(1) << (n - 1))).trailing_zeros()
}

pub inline fn Spans.write(self, symbol: Size, edit writer: Writer) { writer.put(@of(symbol)) }

pub inline fn Spans.read(self, edit reader: Reader) -> Size fails Invalid {
  claim if succeeds { result < n }

  symbol = @symbol_at(reader.peek())
  reader.skip(@of(symbol))
  symbol
}
