part of odds

// FORMAT.md's rule for learning.
spec fn moved(value: Int, target: Int, rate: Int) -> Int {
  opaque
  value + (((target - value) * rate) >> 16)
}

proof fn stays_between(value: Int, target: Int, rate: Int) {
  require 0 <= rate < rate_mark
  claim min(value, target) <= moved(value, target, rate) <= max(value, target)
}

proof fn keeps_order(a: Int, b: Int, a_target: Int, b_target: Int, rate: Int) {
  require a < b, a_target < b_target, 0 <= rate < rate_mark
  claim moved(a, a_target, rate) < moved(b, b_target, rate)
}

// The wrapping arithmetic in `taught` gives the exact answer.
proof fn lane_moves(value: u16, target: u16, rate: u16) {
  require rate < rate_mark, -32768 < target - value < 32768
  claim value +% u16.wrap((i32(i16.wrap(target -% value)) * i32(i16.wrap(rate))) >> 16)
    == moved(value, target, rate)
}

proof fn low_bits(mask: u32, count: Int) {
  require 0 <= count <= 32, mask == (1 << count) - 1
  claim mask.count_ones() == count
  claim if count < 32 { mask | (u32(1) << count) == (2 << count) - 1 }
}

proof fn edges_rise<n>(spans: Spans<n>, a: Int, b: Int) {
  decreases max(b - a, 0)
  claim if a <= b { spans.edge(a) <= spans.edge(b) }

  if a < b { edges_rise(spans, a, b - 1) }
}
