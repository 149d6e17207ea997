// Turns literals and copies into symbols, and holds the odds that both ends learn for them.
//
// A token is two symbols. Its *kind* is a literal's high four bits, or a copy's group of lengths.
// Its *detail* is the literal's low four bits, or the copy's group of slots, which plain bits then
// follow. Kinds and details have a range coder each, so that a reader's divisions overlap.

part proofs/tokens

import ./odds { Odds, Scratch, Spans, Target }
import ./range_coder { BitCount, Interval, Invalid, Reader, Writer }

pub const max_depth = 1024
pub const min_length = 3
pub const max_length = 4364

pub type Slot = Int where 0 <= it < max_depth
pub type Length = Int where min_length <= it <= max_length

// Slot 0 is the most recent place in the table.
pub data Match { slot: Slot, length: Length }
pub type Token = literal(u8) | copy_of(Match)

// The first number of each group, and then the end of the last. Each has a power of two members.
const slot_starts: [u16; 17] = [0, 1, 2, 3, 4, 6, 8, 12, 16, 24, 32, 48, 64, 128, 256, 512, 1024]
const length_starts: [u16; 17] = [3, 4, 5, 6, 7, 8, 9, 11, 13, 17, 21, 29, 45, 77, 141, 269, 4365]

const slot_groups = groups_by_number(slot_starts)
const length_groups = groups_by_number(length_starts)

// The kinds below this are literals.
const first_copy_kind = 16

type Group = u8 where it < 16

fn groups_by_number(starts: [u16; 17]) -> List<Group> {
  List<Group>.filled_by(starts[16], number => u8(starts[1..].count(start => start <= number)))
}

// How many plain bits tell a group's members apart.
type PlainBits = u8 where it <= 12

const slot_group_bits = bits_by_group(slot_starts)
const length_group_bits = bits_by_group(length_starts)

fn bits_by_group(starts: [u16; 17]) -> [PlainBits; 16] {
  var bits: [PlainBits; 16] = [0; 16]
  for group in 0..16 {
    bits[group] = u8((starts[group + 1] - starts[group]).trailing_zeros())
  }

  bits
}

// Whether each of the last two tokens was a copy, with the latest in the low bit.
type Recent = Int where 0 <= it < 4

// Odds that depend on the byte before are sharp but slow to learn, so each is averaged with odds
// that don't. That saves about 4% on a page of ordinary size.
// It's all one block of memory, so that one register finds every part.
//
// A copy's detail has just one odds, but they're kept twice, as the last of each list of details.
// Their average is the same odds, so a reader can decode a detail before it branches on the kind,
// and the work goes on while a wrong guess of that branch is undone.
pub type Model {
  kinds_by_recent: [Odds<32>; 4],
  kinds_by_byte: [Odds<32>; 256],
  kind_scratch: Scratch<32>,
  detail_scratch: Scratch<16>,
  details_by_byte: [Odds<16>; after_any_copy + 1],
  details_by_kind: [Odds<16>; first_copy_kind + 1],
  recent: Recent,
}
  claim @details_by_byte[after_any_copy] == @details_by_kind[first_copy_kind]

const after_any_copy = 256 * first_copy_kind

const even_32 = Odds<32>.even()
const even_16 = Odds<16>.even()

// What the claims say a model stands for. It leaves out the scratch space.
pub spec data Beliefs {
  kinds_by_recent: [Odds<32>; 4],
  kinds_by_byte: [Odds<32>; 256],
  details_by_byte: [Odds<16>; after_any_copy + 1],
  details_by_kind: [Odds<16>; first_copy_kind + 1],
  recent: Recent,
}

pub spec fn Model.beliefs(self) -> Beliefs {
  Beliefs {
    kinds_by_recent: @kinds_by_recent,
    kinds_by_byte: @kinds_by_byte,
    details_by_byte: @details_by_byte,
    details_by_kind: @details_by_kind,
    recent: @recent,
  }
}

pub spec fn first_beliefs() -> Beliefs {
  opaque
  new_model().beliefs()
}

// How likely the next copy is to name this slot, out of 2^27. That's its group's span, shared among
// the group's members. A likelier slot takes fewer bits.
pub spec fn Beliefs.chance(self, slot: Slot) -> Int {
  chance_in(@detail_spans(0, first_copy_kind), slot)
}

spec fn chance_in(spans: Spans<16>, slot: Slot) -> Int {
  opaque
  group = slot_groups[slot]
  (spans.edge(group + 1) - spans.edge(group)) << (12 - slot_group_bits[group])
}

// The state that both ends share between tokens.
pub spec data Coder { beliefs: Beliefs, kinds: Interval, details: Interval }

pub spec fn Model.with_intervals(self, kinds: Interval, details: Interval) -> Coder {
  Coder { beliefs: @beliefs(), kinds, details }
}

// Whether a writer in this state could go on to write these inputs.
pub spec fn Coder.leads_to(self, kinds: [u8], details: [u8]) -> Bool {
  @kinds.holds(kinds) and @details.holds(details)
}

pub spec fn Coder.after(self, token: Token, before: u8) -> Coder {
  opaque
  match token {
    :literal(byte) => @after_symbols(before, byte / 16, byte % 16)
    :copy_of(found) => {
      next = @after_symbols(
        before,
        first_copy_kind + length_groups[found.length],
        slot_groups[found.slot],
      )
      rest = plain_number(found)
      Coder { ..next, details: next.details.portion(rest, rest + 1, plain_bits(found)) }
    }
  }
}

pub fn new_model() -> Box<Model> {
  claim never panics

  Box.of(Model {
    kinds_by_recent: [even_32; 4],
    kinds_by_byte: [even_32; 256],
    kind_scratch: Scratch<32>.new(),
    detail_scratch: Scratch<16>.new(),
    details_by_byte: [even_16; after_any_copy + 1],
    details_by_kind: [even_16; first_copy_kind + 1],
    recent: 0,
  })
}

// `before` is the byte before the token.
pub inline fn Model.write(
  edit self,
  token: Token,
  before: u8,
  edit kinds: Writer,
  edit details: Writer,
) {
  claim @with_intervals(kinds.interval(), details.interval())
    == (old self).with_intervals((old kinds).interval(), (old details).interval())
      .after(token, before)
  claim never panics
  claim @slot_odds()
    == if token is :copy_of(found) {
      (old self).slot_odds().after(found.slot)
    } else {
      (old self).slot_odds()
    }

  match token {
    :literal(byte) => @write_symbols(before, byte >> 4, byte & 15, edit kinds, edit details)
    :copy_of(Match { slot, length }) => {
      (length_group, slot_group) = (Int(length_groups[length]), Int(slot_groups[slot]))
      @write_symbols(before, first_copy_kind + length_group, slot_group, edit kinds, edit details)

      slot_bits = Int(slot_group_bits[slot_group])
      rest =
        ((length - length_starts[length_group]) << slot_bits) | (slot - slot_starts[slot_group])
      proof splits_into_groups(Match { slot, length })
      details.put_bits(rest, slot_bits + length_group_bits[length_group])
    }
  }
}

inline fn Model.write_symbols(
  edit self,
  before: u8,
  kind: Size,
  detail: Size,
  edit kinds: Writer,
  edit details: Writer,
) {
  proved require kind < 32 and detail < 16
  claim @with_intervals(kinds.interval(), details.interval())
    == (old self).with_intervals((old kinds).interval(), (old details).interval())
      .after_symbols(before, kind, detail)

  kind_target = @kind_spans(before).write(kind, edit kinds, edit @kind_scratch)
  @learn_kind(before, kind, kind_target)
  detail_target = @detail_spans(before, kind).write(detail, edit details, edit @detail_scratch)
  @learn_detail(before, kind, detail_target)
}

pub inline fn Model.read(edit self, before: u8, edit kinds: Reader, edit details: Reader) -> Token
    fails Invalid {
  spec first = (old self).with_intervals((old kinds).interval(), (old details).interval())
  claim never panics
  claim kinds.padded == old kinds.padded and details.padded == old details.padded

  // If the inputs go on as they would after a writer put some token here, that token is returned.
  claim every token: Token {
    if first.after(token, before).leads_to(kinds.padded, details.padded) {
      succeeds
        and result == token
        and @with_intervals(kinds.interval(), details.interval()) == first.after(token, before)
    }
  }

  prove every token: Token {
    if first.after(token, before).leads_to(kinds.padded, details.padded) {
      first.after_symbols(before, kind_of(token), detail_of(token))
        .leads_to(kinds.padded, details.padded)
    }
  } by {
    symbols_come_first(first, token, before, kinds.padded, details.padded)
  }

  (kind, detail) = @read_symbols(before, edit kinds, edit details)
  if kind < first_copy_kind { return :literal(u8(kind * 16 + detail)) }

  (length_group, slot_group) = (kind - first_copy_kind, detail)
  slot_bits = Int(slot_group_bits[slot_group])
  prove every found: Match { 0 <= plain_number(found) < 1 << plain_bits(found) } by {
    splits_into_groups(found)
  }

  rest = details.get_bits(slot_bits + length_group_bits[length_group])
  prove every found: Match {
    if plain_number(found) == rest
        and length_groups[found.length] == length_group
        and slot_groups[found.slot] == slot_group {
      found.slot == slot_starts[slot_group] + (rest & ((1 << slot_bits) - 1))
        and found.length == length_starts[length_group] + (rest >> slot_bits)
    }
  }

  :copy_of(Match {
    slot: slot_starts[slot_group] + (rest & ((1 << slot_bits) - 1)),
    length: length_starts[length_group] + (rest >> slot_bits),
  })
}

inline fn Model.read_symbols(
  edit self,
  before: u8,
  edit kinds: Reader,
  edit details: Reader,
) -> (Size, Size) fails Invalid {
  spec first = (old self).with_intervals((old kinds).interval(), (old details).interval())
  claim never panics
  claim kinds.padded == old kinds.padded and details.padded == old details.padded
  claim if succeeds {
    result.0 < 32
      and result.1 < 16
      and @with_intervals(kinds.interval(), details.interval())
        == first.after_symbols(before, result.0, result.1)
  }

  claim every kind in 0..32 {
    every detail in 0..16 {
      if first.after_symbols(before, kind, detail).leads_to(kinds.padded, details.padded) {
        succeeds and result == (kind, detail)
      }
    }
  }

  (kind, kind_target) = @kind_spans(before).read(edit kinds, edit @kind_scratch)
  @learn_kind(before, kind, kind_target)
  (detail, detail_target) = @detail_spans(before, kind).read(edit details, edit @detail_scratch)
  @learn_detail(before, kind, detail_target)
  (kind, detail)
}

// The cost of one bit of output.
pub const bit_cost = range_coder.total

// What it would cost to name each slot in the next copy. A cost is within a tenth of a bit of the
// truth, and any two slots are in exactly their true order.
pub type SlotCosts { by_group: [i32; 16] }
  claim every k in 0..16 { 0 <= @by_group[k] <= most_cost }

pub const most_cost = 27 * bit_cost

pub inline fn SlotCosts.of(self, slot: Slot) -> Int {
  claim 0 <= result <= most_cost

  @by_group[slot_groups[slot]]
}

pub inline fn SlotCosts.least(self) -> Int {
  claim 0 <= result <= most_cost and every slot in 0..max_depth { result <= @of(slot) }

  var least = @by_group[0]
  for k in 0..16 { least = min(least, @by_group[k]) }
  least
}

// The part of a model that decides what slots cost.
pub type SlotOdds { odds: Odds<16> }

pub spec fn SlotOdds.chance(self, slot: Slot) -> Int { chance_in(@odds.spans(), slot) }

pub spec fn SlotOdds.after(self, slot: Slot) -> SlotOdds {
  SlotOdds { odds: @odds.taught(Target<16>.of(slot_groups[slot])) }
}

pub fn Model.slot_odds(self) -> SlotOdds {
  claim every slot in 0..max_depth { result.chance(slot) == @beliefs().chance(slot) }

  SlotOdds { odds: @details_by_kind[first_copy_kind] }
}

// Changes as the model's do when a copy names this slot.
pub inline fn SlotOdds.learn(edit self, slot: Slot) {
  claim self == (old self).after(slot)

  @odds.learn(Target<16>.of(slot_groups[slot]))
}

// Whether one slot costs less than another exactly when it's likelier.
pub spec fn SlotCosts.follow(self, odds: SlotOdds) -> Bool {
  opaque
  every a in 0..max_depth {
    every b in 0..max_depth { (@of(a) < @of(b)) == (odds.chance(a) > odds.chance(b)) }
  }
}

pub inline fn SlotOdds.costs(self) -> SlotCosts {
  claim never panics
  claim result.follow(self)

  widths = @odds.spans().widths()
  var by_group = [i32(0); 16]
  for k in 0..16 {
    invariant every j in 0..k {
      by_group[j] == cost_of(widths[j], slot_group_bits[j]) and 0 <= by_group[j] <= most_cost
    }

    proof cost_is_exact(widths[k], k)
    by_group[k] = narrowest_slot_costs[k] - logarithm(widths[k])
  }

  prove every a in 0..max_depth {
    every b in 0..max_depth {
      (by_group[slot_groups[a]] < by_group[slot_groups[b]]) == (@chance(a) > @chance(b))
    }
  } by {
    (i, j) = (slot_groups[a], slot_groups[b])
    costs_keep_order(widths[i], slot_group_bits[i], widths[j], slot_group_bits[j])
    unfold chance_in(@odds.spans(), a)
    unfold chance_in(@odds.spans(), b)
  }

  SlotCosts { by_group }
}

// What each group's slots cost if its span has a width of 1.
const narrowest_slot_costs = List.filled_by(
  16,
  group => i32((range_coder.total_bits + Int(slot_group_bits[group])) * bit_cost),
)

// The base 2 logarithm as a cost, on a straight line between each two powers of two. That's what a
// float's bits hold, above their bias.
inline fn logarithm(width: u16) -> i32 { i32(F32(width).bits() >> 8) - 127 * bit_cost }

inline fn Model.kind_spans(self, before: u8) -> Spans<32> {
  @kinds_by_byte[before].average_with(@kinds_by_recent[@recent])
}

inline fn byte_and_kind(before: u8, kind: Size) -> Size {
  if kind < first_copy_kind { Int(before) * first_copy_kind + kind } else { after_any_copy }
}

inline fn Model.detail_spans(self, before: u8, kind: Size) -> Spans<16> {
  @details_by_byte[byte_and_kind(before, kind)].average_with(
    @details_by_kind[min(kind, first_copy_kind)]
  )
}

inline fn Model.learn_kind(edit self, before: u8, kind: Size, target: Target<32>) {
  proved require kind < 32 and target == Target<32>.of(kind)
  claim @beliefs() == (old self).beliefs().after_kind(before, kind)

  @kinds_by_byte[before].learn(target)
  @kinds_by_recent[@recent].learn(target)
  @recent = (@recent & 1) * 2 + kind / first_copy_kind
}

inline fn Model.learn_detail(edit self, before: u8, kind: Size, target: Target<16>) {
  claim @beliefs() == (old self).beliefs().after_detail(before, kind, target)

  @details_by_byte[byte_and_kind(before, kind)].learn(target)
  @details_by_kind[min(kind, first_copy_kind)].learn(target)
}
