// The writer's search for the best copy at one place.

import masks
import ./contexts { Place, context_at, context_size, table_of }
import ./rings { group_size }
import ./tables { Tables, tag_at }
import ./tokens { Match, Slot, SlotCosts, bit_cost, max_depth, max_length, min_length }
import ./window { Block, oldest_for }

// A place's tag is read as a whole word, so the text has to go on for this long after the part to
// be coded.
pub const lookahead = 8

// The search compares this many bytes at once.
const row_size = 64

// It may read this far past the part to be coded, but what's after the lookahead doesn't matter.
pub const margin = 2 * row_size

// What each byte of a copy is taken to save. It's less than a literal costs, since a byte that one
// copy leaves out is often covered by the next.
const byte_value = 4 * bit_cost

// `gain` is what the copy's bytes save, less what its slot costs.
pub data Found { best: Match, gain: Size }

// One number that orders copies by their gain, and then by how recent they are.
inline fn score_of(length: Int, slot: Slot, costs: SlotCosts) -> Int {
  (length * byte_value - costs.of(slot)) * max_depth - slot
}

// Returns the copy to `at` that gains most and doesn't pass the block's end, if any gains more than
// `to_beat`. So between equal lengths it picks the cheaper slot, and between equal costs the more
// recent.
pub inline fn best_copy(
  block: Block,
  text: [u8],
  tables: Tables,
  costs: SlotCosts,
  at: Place,
  to_beat: Size = 0,
) -> Found? {
  require context_size <= at < block.end, block.end + margin <= text.size

  table = table_of(context_at(text, at))
  tag = tag_at(text, at)
  var best_score = to_beat * max_depth, group = tables.rings.first_group(table)
  loop {
    var lanes = tables.tagged(group, tag)
    places = tables.rings.places[group..group + group_size]

    // Many places start like this one, but few match far enough to beat another copy. So the last
    // word that such a match needs is tested first.
    shortest = (to_beat + costs.least()) / byte_value + 1
    if to_beat > 0 and shortest >= 4 {
      words = text[shortest - 4..]
      wanted = words.load_le32(at)
      lanes = lanes.filter(lane => words.load_le32(places[lane]) == wanted)
    }

    while not lanes.is_empty() {
      lane = lanes.take_first()
      place = Int(places[lane])
      if place < oldest_for(at, block.window_size) { continue }

      // The contexts are compared too, since several share each table, and tables share groups.
      slot = tables.rings.slot_at(table, group + lane)
      longest = min(block.end - at, max_length)
      var length = equal_count(text, place - context_size, at - context_size) - context_size
      if length >= min(row_size - context_size, longest) {
        // The last byte that it needs is the likeliest to differ.
        needed = (best_score - score_of(0, slot, costs)) / (byte_value * max_depth) + 1
        if needed > longest or text[place + needed - 1] != text[at + needed - 1] { continue }
        length = common_length(text, place, at, length, longest)
      }

      best_score =
        max(best_score, if length < min_length { 0 } else { score_of(length, slot, costs) })
    }

    if tables.rings.is_last_group(group) { break }
    group += group_size
  }

  if best_score == to_beat * max_depth { return none }
  slot = -best_score & (max_depth - 1)
  gain = (best_score + slot) / max_depth
  Found { best: Match { slot, length: (gain + costs.of(slot)) / byte_value }, gain }
}

// How many bytes are equal from these two places on, up to a row.
inline fn equal_count(text: [u8], a: Size, b: Size) -> Size {
  (first, second) = (text[a..a + row_size], text[b..b + row_size])
  masks.bitmask_x64(k => first[k] != second[k]).trailing_zeros()
}

inline fn common_length(text: [u8], a: Size, b: Size, known: Size, longest: Size) -> Size {
  var length = known
  while length < longest {
    count = equal_count(text, a + length, b + length)
    length += count
    if count < row_size { break }
  }

  min(length, longest)
}
