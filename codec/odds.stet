// Adaptive probabilities for an alphabet of 16 or 32 symbols. Each step works on the whole alphabet
// at once, as one or two vectors, so a symbol costs about what one bit does in a binary coder.

import ./range_coder { Edge, Invalid, Point, Reader, Span, Writer, total }

// A rate is how far the odds move toward each symbol that's seen, out of 2^16.
const first_rate = 32767
const settled_rate = 512

// Lane k has the point at which symbol k's span starts. Symbol 0's always starts at 0, so lane 0
// holds the rate instead, plus `rate_mark`. That makes it negative as an i16, even in an average,
// so it comes before every point just as 0 would.
pub type Odds<n> { lanes: [u16; n] }

const rate_mark = 1 << 15

pub fn Odds.even() -> Odds<n> {
  var lanes = [u16(rate_mark + first_rate); n]
  for k in 1..n { lanes[k] = u16(k * total / n) }
  Odds { lanes }
}

// Where each start would be if one symbol had all but one point for each of the others.
pub type Target<n> { lanes: [u16; n] }

// The rate moves toward `settled_rate` as the starts move toward theirs. That makes it fall about
// as 1/count does, so new odds learn quickly.
inline fn target_lane<n>(k: Size, is_after_symbol: Bool) -> u16 {
  require k < n

  lowest = if k == 0 { u16(rate_mark + settled_rate) } else { u16(k) }
  if is_after_symbol { u16(total - n + k) } else { lowest }
}

pub inline fn Odds.learn(edit self, target: Target<n>) {
  var rates = [@lanes[0]; n]
  for k in 0..n { rates[k] &= rate_mark - 1 }

  // The wrapping only carries the sign of the move. A lane stays between its value and its target.
  var lanes = @lanes
  for k in 0..n {
    gap = i16.wrap(target.lanes[k] -% lanes[k])
    lanes[k] = lanes[k] +% u16.wrap((i32(gap) * i32(i16.wrap(rates[k]))) >> 16)
  }

  @lanes = lanes
}

// The spans that a symbol is coded with, as the point at which each starts. Lane 0 is negative.
pub type Spans<n> { starts: [u16; n] }

pub inline fn Odds.spans(self) -> Spans<n> { Spans { starts: @lanes } }

pub inline fn Odds.average_with(self, other: Odds<n>) -> Spans<n> {
  var starts = [u16(0); n]
  for k in 0..n {
    starts[k] = u16((u32(@lanes[k]) + u32(other.lanes[k]) + 1) >> 1)
  }

  Spans { starts }
}

// Room to lay out the starts and then `total`, so that a span is two loads. It's kept from one
// symbol to the next, since only the starts have to be written again.
pub type Scratch<n> { edges: [Edge; 64] }

pub fn Scratch.new() -> Scratch<n> { Scratch { edges: [total; 64] } }

pub inline fn Spans.of(self, symbol: Size, edit scratch: Scratch<n>) -> Span {
  require symbol < n

  for k in 0..n {
    scratch.edges[k] = @starts[k] & (if k == 0 { 0 } else { total - 1 })
  }

  Span { start: scratch.edges[symbol], end: scratch.edges[symbol + 1] }
}

pub inline fn Spans.widths(self) -> [u16; n] {
  var widths = [u16(0); n]
  for k in 0..n {
    start = if k == 0 { 0 } else { @starts[k] }
    widths[k] = (if k == n - 1 { total } else { @starts[k + 1] }) - start
  }

  widths
}

pub inline fn Spans.symbol_at(self, point: Point) -> Size {
  claim result < n

  wanted = i16(point)
  var reached = u32(0)
  for k in 0..n {
    reached |= if i16.wrap(@starts[k]) <= wanted { u32(1) << k } else { 0 }
  }

  symbol = reached.count_ones() - 1
  if not (0 <= symbol < n) { panic("lane 0 comes before every point") }
  symbol
}

// Returns what the odds behind these spans should learn.
pub inline fn Spans.write(
  self,
  symbol: Size,
  edit writer: Writer,
  edit scratch: Scratch<n>,
) -> Target<n> {
  writer.put(@of(symbol, edit scratch))
  Target.of(symbol)
}

pub inline fn Target.of(symbol: Size) -> Target<n> {
  require symbol < n

  seen = i16(symbol)
  var lanes = [u16(0); n]
  for k in 0..n { lanes[k] = target_lane<n>(k, i16(k) > seen) }
  Target { lanes }
}

// Returns the symbol, and what the odds should learn. That's worked out from the point and not from
// the symbol, so that it doesn't have to leave the vectors and come back.
pub inline fn Spans.read(self, edit reader: Reader, edit scratch: Scratch<n>) -> (Size, Target<n>)
    fails Invalid {
  claim if succeeds { result.0 < n }

  point = reader.peek()
  symbol = @symbol_at(point)
  reader.skip(@of(symbol, edit scratch))

  wanted = i16(point)
  var lanes = [u16(0); n]
  for k in 0..n { lanes[k] = target_lane<n>(k, i16.wrap(@starts[k]) > wanted) }
  (symbol, Target { lanes })
}
