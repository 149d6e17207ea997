part of tokens

spec fn Coder.after_symbols(self, before: u8, kind: Int, detail: Int) -> Coder {
  require 0 <= kind < 32, 0 <= detail < 16

  next = @beliefs.after_kind(before, kind)
  Coder {
    beliefs: next.after_detail(before, kind, Target<16>.of(detail)),
    kinds: @beliefs.kind_spans(before).after(kind, @kinds),
    details: next.detail_spans(before, kind).after(detail, @details),
  }
}

spec fn Beliefs.kind_spans(self, before: u8) -> Spans<32> {
  @kinds_by_byte[before].average_with(@kinds_by_recent[@recent])
}

spec fn Beliefs.detail_spans(self, before: u8, kind: Size) -> Spans<16> {
  @details_by_byte[byte_and_kind(before, kind)].average_with(
    @details_by_kind[min(kind, first_copy_kind)]
  )
}

spec fn Beliefs.after_kind(self, before: u8, kind: Int) -> Beliefs {
  opaque

  require 0 <= kind < 32

  Beliefs {
    ..self,
    kinds_by_recent: taught_at(@kinds_by_recent, @recent, Target<32>.of(kind)),
    kinds_by_byte: taught_at(@kinds_by_byte, before, Target<32>.of(kind)),
    recent: @recent % 2 * 2 + kind / first_copy_kind,
  }
}

spec fn Beliefs.after_detail(self, before: u8, kind: Size, target: Target<16>) -> Beliefs {
  opaque
  Beliefs {
    ..self,
    details_by_byte: taught_at(@details_by_byte, byte_and_kind(before, kind), target),
    details_by_kind: taught_at(@details_by_kind, min(kind, first_copy_kind), target),
  }
}

spec fn taught_at<n>(odds: [Odds<n>], at: Int, target: Target<n>) -> List<Odds<n>> {
  require 0 <= at < odds.size

  odds.with_item_at(at, odds[at].taught(target))
}

spec fn kind_of(token: Token) -> Int {
  claim 0 <= result < 32

  match token {
    :literal(byte) => byte / 16
    :copy_of(found) => first_copy_kind + length_groups[found.length]
  }
}

spec fn detail_of(token: Token) -> Int {
  claim 0 <= result < 16

  match token {
    :literal(byte) => byte % 16
    :copy_of(found) => slot_groups[found.slot]
  }
}

spec fn plain_bits(found: Match) -> BitCount {
  slot_group_bits[slot_groups[found.slot]] + length_group_bits[length_groups[found.length]]
}

spec fn plain_number(found: Match) -> Int {
  (length_group, slot_group) = (length_groups[found.length], slot_groups[found.slot])
  ((found.length - length_starts[length_group]) << slot_group_bits[slot_group])
    + (found.slot - slot_starts[slot_group])
}

proof fn splits_into_groups(found: Match) {
  spec (length_group, slot_group) = (length_groups[found.length], slot_groups[found.slot])
  spec (length_rest, slot_rest) =
    (found.length - length_starts[length_group], found.slot - slot_starts[slot_group])
  spec bits = slot_group_bits[slot_group]
  claim length_rest >= 0 and slot_rest >= 0 and 0 <= plain_number(found) < 1 << plain_bits(found)
  claim plain_number(found) == (length_rest << bits) | slot_rest
  claim plain_number(found) >> bits == length_rest
    and plain_number(found) & ((1 << bits) - 1) == slot_rest

  joins_bits(length_rest, length_group_bits[length_group], slot_rest, bits)
}

proof fn joins_bits(high: Int, high_bits: Int, low: Int, low_bits: Int) {
  require 0 <= high_bits <= 12,
    0 <= low_bits <= 12,
    0 <= high < 1 << high_bits,
    0 <= low < 1 << low_bits

  spec joined = (high << low_bits) + low
  claim joined == (high << low_bits) | low and 0 <= joined < 1 << (high_bits + low_bits)
  claim joined >> low_bits == high and joined & ((1 << low_bits) - 1) == low

  cases low_bits
}

proof fn symbols_come_first(coder: Coder, token: Token, before: u8, kinds: [u8], details: [u8]) {
  require coder.after(token, before).leads_to(kinds, details)

  spec next = coder.after_symbols(before, kind_of(token), detail_of(token))
  claim next.leads_to(kinds, details)

  if token is :copy_of(found) {
    range_coder.portion_is_inside(
      next.details,
      plain_number(found),
      plain_number(found) + 1,
      plain_bits(found),
      details,
    )
  }
}

// A state that leads to some inputs came from one that did too.
pub proof fn looks_back(coder: Coder, token: Token, before: u8, kinds: [u8], details: [u8]) {
  require coder.after(token, before).leads_to(kinds, details)
  claim coder.leads_to(kinds, details)

  symbols_come_first(coder, token, before, kinds, details)
  (kind, detail) = (kind_of(token), detail_of(token))
  kind_spans = coder.beliefs.kind_spans(before)
  detail_spans = coder.beliefs.after_kind(before, kind).detail_spans(before, kind)
  range_coder.portion_is_inside(
    coder.kinds,
    kind_spans.edge(kind),
    kind_spans.edge(kind + 1),
    15,
    kinds,
  )
  range_coder.portion_is_inside(
    coder.details,
    detail_spans.edge(detail),
    detail_spans.edge(detail + 1),
    15,
    details,
  )
}

spec fn log_of(width: Int) -> Int {
  opaque
  if 1 <= width <= 1 << 15 { logarithm(u16(width)) } else { 0 }
}

spec fn keeps_log_laws(width: u16) -> Bool {
  width < 1 << 15
    and logarithm(width) >= 0
    and logarithm(width) < logarithm(width + 1)
    and (width > 1 << 14 or logarithm(2 * width) == logarithm(width) + bit_cost)
}

// The prover doesn't follow a float's bits, so it tries every width, a few thousand at a time.
proof fn log_laws(width: Int) {
  require 1 <= width < 1 << 15
  claim log_of(1) == 0 and log_of(1 << 14) == 14 * bit_cost and log_of(1 << 15) == 15 * bit_cost
  claim log_of(width) < log_of(width + 1)
  claim width > 1 << 14 or log_of(2 * width) == log_of(width) + bit_cost

  prove every tried in 1..4096 { keeps_log_laws(u16(tried)) }
  prove every tried in 4096..8192 { keeps_log_laws(u16(tried)) }
  prove every tried in 8192..12288 { keeps_log_laws(u16(tried)) }
  prove every tried in 12288..16384 { keeps_log_laws(u16(tried)) }
  prove every tried in 16384..20480 { keeps_log_laws(u16(tried)) }
  prove every tried in 20480..24576 { keeps_log_laws(u16(tried)) }

  // The last two ranges complete the widths.
  prove every tried in 24576..28672 { keeps_log_laws(u16(tried)) }
  prove every tried in 28672..32768 { keeps_log_laws(u16(tried)) }
}

proof fn log_rises(a: Int, b: Int) {
  require 1 <= a <= 1 << 15, 1 <= b <= 1 << 15
  decreases b
  claim if a < b { log_of(a) < log_of(b) }

  if a < b { log_laws(b - 1) }
  if a < b - 1 { log_rises(a, b - 1) }
}

proof fn log_scales(a: Int, b: Int, bits: Int) {
  require 1 <= a <= 1 << 15, 1 <= b <= 1 << 15, 0 <= bits <= 12
  decreases bits
  claim (log_of(a) < log_of(b) + bits * bit_cost) == (a < b << bits)
  claim (log_of(a) > log_of(b) + bits * bit_cost) == (a > b << bits)

  log_rises(a, b)
  log_rises(b, a)
  log_rises(a, 1 << 15)
  log_rises(1 << 14, b)
  log_laws(min(b, 1 << 14))
  if bits > 0 and b <= 1 << 14 { log_scales(a, 2 * b, bits - 1) }
}

spec fn cost_of(width: Int, bits: Int) -> Int { (15 + bits) * bit_cost - log_of(width) }

proof fn cost_is_exact(width: u16, group: Int) {
  require 1 <= width <= 1 << 15, 0 <= group < 16
  claim narrowest_slot_costs[group] - logarithm(width) == cost_of(width, slot_group_bits[group])
  claim 0 <= cost_of(width, slot_group_bits[group]) <= most_cost and logarithm(width) >= 0

  log_rises(1, width)
  log_rises(width, 1 << 15)
}

proof fn costs_keep_order(a: Int, a_bits: PlainBits, b: Int, b_bits: PlainBits) {
  require 1 <= a <= 1 << 15, 1 <= b <= 1 << 15
  claim (cost_of(a, a_bits) < cost_of(b, b_bits)) == (a << (12 - a_bits) > b << (12 - b_bits))

  if a_bits >= b_bits {
    log_scales(a, b, a_bits - b_bits)
  } else {
    log_scales(b, a, b_bits - a_bits)
  }
}
