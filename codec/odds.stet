// Adaptive probabilities for an alphabet of 16 or 32 symbols. Each step works on the whole alphabet
// at once, as one or two vectors, so a symbol costs about what one bit does in a binary coder.

part proofs/odds

import ./range_coder { Edge, Interval, Invalid, Point, Reader, Span, Writer, total }

// A rate is how far the odds move toward each symbol that's seen, out of 2^16.
const first_rate = 32767
const settled_rate = 512

// Lane k has the point at which symbol k's span starts. Symbol 0's always starts at 0, so lane 0
// holds the rate instead, plus `rate_mark`. That makes it negative as an i16, even in an average,
// so it comes before every point just as 0 would.
pub type Odds<n> { lanes: [u16; n] }
  claim are_valid(@lanes)

const rate_mark = 1 << 15

// Every symbol has at least one point, and none has another's.
spec fn are_valid(lanes: [u16]) -> Bool {
  2 <= lanes.size <= 32
    and lanes[0] >= rate_mark + settled_rate
    and (every k in 1..lanes.size { k <= lanes[k] <= total - lanes.size + k })
    and every k in 2..lanes.size { lanes[k - 1] < lanes[k] }
}

pub fn Odds.even() -> Odds<n> {
  require n == 16 or n == 32

  var lanes = [u16(rate_mark + first_rate); n]
  for k in 1..n { lanes[k] = u16(k * total / n) }
  Odds { lanes }
}

// Where each start would be if one symbol had all but one point for each of the others.
pub type Target<n> { lanes: [u16; n] }
  claim are_valid(@lanes)

// The rate moves toward `settled_rate` as the starts move toward theirs. That makes it fall about
// as 1/count does, so new odds learn quickly.
inline fn target_lane<n>(k: Size, is_after_symbol: Bool) -> u16 {
  require k < n

  lowest = if k == 0 { u16(rate_mark + settled_rate) } else { u16(k) }
  if is_after_symbol { u16(total - n + k) } else { lowest }
}

pub inline fn Odds.learn(edit self, target: Target<n>) { self = @taught(target) }

pub inline fn Odds.taught(self, target: Target<n>) -> Odds<n> {
  claim never panics

  var rates = [@lanes[0]; n]
  for k in 0..n { rates[k] &= rate_mark - 1 }

  // The wrapping only carries the sign of the move. A lane stays between its value and its target.
  spec rate = @lanes[0] - rate_mark
  prove every k in 0..n { rates[k] == rate }
  var lanes = @lanes
  for k in 0..n {
    invariant every j in 0..k { lanes[j] == moved(@lanes[j], target.lanes[j], rate) }
    invariant every j in k..n { lanes[j] == @lanes[j] }

    proof lane_moves(lanes[k], target.lanes[k], rates[k])
    gap = i16.wrap(target.lanes[k] -% lanes[k])
    lanes[k] = lanes[k] +% u16.wrap((i32(gap) * i32(i16.wrap(rates[k]))) >> 16)
  }

  prove every k in 0..n {
    min(@lanes[k], target.lanes[k]) <= lanes[k] <= max(@lanes[k], target.lanes[k])
  } by {
    stays_between(@lanes[k], target.lanes[k], rate)
  }

  prove every k in 2..n { lanes[k - 1] < lanes[k] } by {
    keeps_order(@lanes[k - 1], @lanes[k], target.lanes[k - 1], target.lanes[k], rate)
  }

  Odds { lanes }
}

// The spans that a symbol is coded with, as the point at which each starts. Lane 0 is negative.
pub type Spans<n> { starts: [u16; n] }
  claim are_valid(@starts)

// Symbol k has the points from edge k up to edge k + 1.
pub spec fn Spans.edge(self, k: Int) -> Int {
  if k <= 0 { 0 } else if k < n { @starts[k] } else { total }
}

pub inline fn Odds.spans(self) -> Spans<n> { Spans { starts: @lanes } }

pub inline fn Odds.average_with(self, other: Odds<n>) -> Spans<n> {
  var starts = [u16(0); n]
  for k in 0..n {
    starts[k] = u16((u32(@lanes[k]) + u32(other.lanes[k]) + 1) >> 1)
  }

  Spans { starts }
}

// What's left of an interval after this symbol.
pub spec fn Spans.after(self, symbol: Int, interval: Interval) -> Interval {
  interval.portion(@edge(symbol), @edge(symbol + 1), range_coder.total_bits)
}

// Room to lay out the starts and then `total`, so that a span is two loads. It's kept from one
// symbol to the next, since only the starts have to be written again.
pub type Scratch<n> { edges: [Edge; 64] }
  claim every k in n..64 { @edges[k] == total }

pub fn Scratch.new() -> Scratch<n> { Scratch { edges: [total; 64] } }

pub inline fn Spans.of(self, symbol: Size, edit scratch: Scratch<n>) -> Span {
  require symbol < n
  claim result.start == @edge(symbol) and result.end == @edge(symbol + 1)
  claim result.start < result.end

  for k in 0..n {
    scratch.edges[k] = @starts[k] & (if k == 0 { 0 } else { total - 1 })
  }

  Span { start: scratch.edges[symbol], end: scratch.edges[symbol + 1] }
}

pub inline fn Spans.widths(self) -> [u16; n] {
  claim never panics
  claim every k in 0..n { 1 <= result[k] == @edge(k + 1) - @edge(k) }

  var widths = [u16(0); n]
  for k in 0..n {
    start = if k == 0 { 0 } else { @starts[k] }
    widths[k] = (if k == n - 1 { total } else { @starts[k + 1] }) - start
  }

  widths
}

pub inline fn Spans.symbol_at(self, point: Point) -> Size {
  claim result < n
  claim @edge(result) <= point < @edge(result + 1)
  claim never panics

  wanted = i16(point)
  var reached = u32(0)
  spec var count = 0
  for k in 0..n {
    invariant 0 <= count <= k and reached == (1 << count) - 1
    invariant k == 0 or (count > 0 and @edge(count - 1) <= point)
    invariant count == k or point < @edge(count) <= @edge(k - 1)

    prove (i16.wrap(@starts[k]) <= wanted) == (@edge(k) <= point)
    reached |= if i16.wrap(@starts[k]) <= wanted { u32(1) << k } else { 0 }
    spec count += Int(@edge(k) <= point)
  }

  proof low_bits(reached, count)
  reached.count_ones() - 1
}

// Returns what the odds behind these spans should learn.
pub inline fn Spans.write(
  self,
  symbol: Size,
  edit writer: Writer,
  edit scratch: Scratch<n>,
) -> Target<n> {
  claim writer.interval() == @after(symbol, (old writer).interval())
  claim symbol < n and result == Target<n>.of(symbol)

  writer.put(@of(symbol, edit scratch))
  Target.of(symbol)
}

pub inline fn Target.of(symbol: Size) -> Target<n> {
  require symbol < n, 2 <= n <= 32
  claim every k in 0..n { result.lanes[k] == target_lane<n>(k, k > symbol) }

  seen = i16(symbol)
  var lanes = [u16(0); n]
  for k in 0..n { lanes[k] = target_lane<n>(k, i16(k) > seen) }
  Target { lanes }
}

// Returns the symbol, and what the odds should learn. That's worked out from the point and not from
// the symbol, so that it doesn't have to leave the vectors and come back.
pub inline fn Spans.read(self, edit reader: Reader, edit scratch: Scratch<n>) -> (Size, Target<n>)
    fails Invalid {
  claim never panics
  claim reader.padded == old reader.padded
  claim if succeeds { result.0 < n and result.1 == Target<n>.of(result.0) }
  claim if succeeds {
    reader.interval() == @after(result.0, (old reader).interval())
  }

  // If the input goes on as it would after a writer put some symbol here, that symbol is returned.
  claim every written in 0..n {
    if @after(written, (old reader).interval()).holds(reader.padded) {
      succeeds and result.0 == written
    }
  }

  prove every written in 0..n {
    if @after(written, reader.interval()).holds(reader.padded) {
      reader.interval().holds(reader.padded)
        and @edge(written) <= reader.point() < @edge(written + 1)
    }
  } by {
    range_coder.finds_span(reader, @edge(written), @edge(written + 1))
  }

  point = reader.peek()
  symbol = @symbol_at(point)
  prove every k in 0..n + 1 { (@edge(k) > point) == (k > symbol) } by {
    edges_rise(self, k, symbol)
  }

  reader.skip(@of(symbol, edit scratch))

  wanted = i16(point)
  var lanes = [u16(0); n]
  for k in 0..n { lanes[k] = target_lane<n>(k, i16.wrap(@starts[k]) > wanted) }
  (symbol, Target { lanes })
}
