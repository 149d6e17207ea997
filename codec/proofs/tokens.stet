part of tokens

spec fn Coder.after_symbols(self, before: u8, kind: Int, detail: Int) -> Coder {
  require 0 <= kind < 32, 0 <= detail < 16

  next = @beliefs.after_kind(before, kind)
  Coder {
    beliefs: next.after_detail(before, kind, Target<16>.of(detail)),
    kinds: @beliefs.kind_spans(before).after(kind, @kinds),
    details: next.detail_spans(before, kind).after(detail, @details),
  }
}

spec fn Beliefs.kind_spans(self, before: u8) -> Spans<32> {
  @kinds_by_byte[before].average_with(@kinds_by_recent[@recent])
}

spec fn Beliefs.detail_spans(self, before: u8, kind: Size) -> Spans<16> {
  @details_by_byte[byte_and_kind(before, kind)].average_with(
    @details_by_kind[min(kind, first_copy_kind)]
  )
}

spec fn Beliefs.after_kind(self, before: u8, kind: Int) -> Beliefs {
  opaque

  require 0 <= kind < 32

  Beliefs {
    ..self,
    kinds_by_recent: taught_at(@kinds_by_recent, @recent, Target<32>.of(kind)),
    kinds_by_byte: taught_at(@kinds_by_byte, before, Target<32>.of(kind)),
    recent: @recent % 2 * 2 + kind / first_copy_kind,
  }
}

spec fn Beliefs.after_detail(self, before: u8, kind: Size, target: Target<16>) -> Beliefs {
  opaque
  Beliefs {
    ..self,
    details_by_byte: taught_at(@details_by_byte, byte_and_kind(before, kind), target),
    details_by_kind: taught_at(@details_by_kind, min(kind, first_copy_kind), target),
  }
}

spec fn taught_at<n>(odds: [Odds<n>], at: Int, target: Target<n>) -> List<Odds<n>> {
  require 0 <= at < odds.size

  odds.with_item_at(at, odds[at].taught(target))
}

spec fn kind_of(token: Token) -> Int {
  claim 0 <= result < 32

  match token {
    :literal(byte) => byte / 16
    :copy_of(found) => first_copy_kind + length_groups[found.length]
  }
}

spec fn detail_of(token: Token) -> Int {
  claim 0 <= result < 16

  match token {
    :literal(byte) => byte % 16
    :copy_of(found) => slot_groups[found.slot]
  }
}

spec fn plain_bits(found: Match) -> BitCount {
  slot_group_bits[slot_groups[found.slot]] + length_group_bits[length_groups[found.length]]
}

spec fn plain_number(found: Match) -> Int {
  (length_group, slot_group) = (length_groups[found.length], slot_groups[found.slot])
  ((found.length - length_starts[length_group]) << slot_group_bits[slot_group])
    + (found.slot - slot_starts[slot_group])
}

// The build works these out, since the tables are too long for the prover to go through.
const are_lengths_in_groups = are_in_groups(length_groups, length_starts, length_group_bits)
const are_slots_in_groups = are_in_groups(slot_groups, slot_starts, slot_group_bits)

fn are_in_groups(groups: [Group], starts: [u16; 17], bits: [PlainBits; 16]) -> Bool {
  every number in Int(starts[0])..groups.size {
    0 <= number - starts[groups[number]] < 1 << bits[groups[number]]
  }
}

proof fn splits_into_groups(found: Match) {
  spec (length_group, slot_group) = (length_groups[found.length], slot_groups[found.slot])
  spec (length_rest, slot_rest) =
    (found.length - length_starts[length_group], found.slot - slot_starts[slot_group])
  spec bits = slot_group_bits[slot_group]
  claim length_rest >= 0 and slot_rest >= 0 and 0 <= plain_number(found) < 1 << plain_bits(found)
  claim plain_number(found) == (length_rest << bits) | slot_rest
  claim plain_number(found) >> bits == length_rest
    and plain_number(found) & ((1 << bits) - 1) == slot_rest

  prove are_lengths_in_groups and are_slots_in_groups
  prove 0 <= length_rest < 1 << length_group_bits[length_group]
  prove 0 <= slot_rest < 1 << bits
  joins_bits(length_rest, length_group_bits[length_group], slot_rest, bits)
}

proof fn joins_bits(high: Int, high_bits: Int, low: Int, low_bits: Int) {
  require 0 <= high_bits <= 12,
    0 <= low_bits <= 12,
    0 <= high < 1 << high_bits,
    0 <= low < 1 << low_bits

  spec joined = (high << low_bits) + low
  claim joined == (high << low_bits) | low and 0 <= joined < 1 << (high_bits + low_bits)
  claim joined >> low_bits == high and joined & ((1 << low_bits) - 1) == low

  cases low_bits
}

proof fn symbols_come_first(coder: Coder, token: Token, before: u8, kinds: [u8], details: [u8]) {
  require coder.after(token, before).leads_to(kinds, details)

  spec next = coder.after_symbols(before, kind_of(token), detail_of(token))
  claim next.leads_to(kinds, details)

  unfold coder.after(token, before)
  if token is :copy_of(found) {
    range_coder.portion_is_inside(
      next.details,
      plain_number(found),
      plain_number(found) + 1,
      plain_bits(found),
      details,
    )
  }
}

// A state that leads to some inputs came from one that did too.
pub proof fn looks_back(coder: Coder, token: Token, before: u8, kinds: [u8], details: [u8]) {
  require coder.after(token, before).leads_to(kinds, details)
  claim coder.leads_to(kinds, details)

  symbols_come_first(coder, token, before, kinds, details)
  (kind, detail) = (kind_of(token), detail_of(token))
  kind_spans = coder.beliefs.kind_spans(before)
  detail_spans = coder.beliefs.after_kind(before, kind).detail_spans(before, kind)
  range_coder.portion_is_inside(
    coder.kinds,
    kind_spans.edge(kind),
    kind_spans.edge(kind + 1),
    15,
    kinds,
  )
  range_coder.portion_is_inside(
    coder.details,
    detail_spans.edge(detail),
    detail_spans.edge(detail + 1),
    15,
    details,
  )
}
