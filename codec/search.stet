// The writer's search for the best copy at one place.

import ./contexts { Place, context_at, context_size }
import ./tables { Tables }
import ./tokens { Match, SlotCosts, bit_cost, max_length, min_length }
import ./window { Window, oldest_for }

// The search reads whole words, so the text has to go on for this long after the part to be coded.
pub const lookahead = 8

// What each byte of a copy is taken to save. It's less than a literal costs, since a byte that one
// copy leaves out is often covered by the next.
pub const byte_value = 4 * bit_cost

// `gain` is what the copy's bytes save, less what its slot costs.
pub data Found { best: Match, gain: Int }

// A hash of the context and the `min_length` bytes after it, which any copy has to share.
pub inline fn tag_at(text: [u8], place: Place) -> u8 {
  shared_bytes = text.load_le64(place - context_size) <<% (64 - 8 * (context_size + min_length))
  u8((shared_bytes *% 0x9e37_79b9_7f4a_7c15) >> 56)
}

// Returns the copy to `at` that gains most and doesn't pass `end`, if any gains more than
// `to_beat`. So between equal lengths it picks the cheaper slot, and between equal costs the more
// recent.
pub inline fn best_copy(
  window: Window,
  tables: Tables,
  costs: SlotCosts,
  at: Place,
  end: Place,
  to_beat: Size = 0,
) -> Found? {
  require at < end, end + lookahead <= window.text.size

  text = window.text[..]
  context = context_at(text, at)
  longest = min(end - at, max_length)
  var best_slot = 0, best_length = 0, best_gain: Size = to_beat
  tables.each_tagged(context, tag_at(text, at), oldest_for(at, window.size), (slot, place) => {
    cost = costs.of(slot)
    needed = max((best_gain + cost) / byte_value + 1, min_length)

    // The last byte that it needs is the likeliest to differ.
    if needed > longest or text[place + needed - 1] != text[at + needed - 1] { return }

    // Several contexts share each table.
    if context_at(text, place) != context { return }

    length = common_length(text, place, at, longest)
    if length >= needed {
      (best_slot, best_length, best_gain) = (slot, length, length * byte_value - cost)
    }
  })

  if best_length == 0 { return none }
  Found { best: Match { slot: best_slot, length: best_length }, gain: best_gain }
}

inline fn common_length(text: [u8], a: Place, b: Place, longest: Size) -> Size {
  var length = 0
  while length < longest {
    different = text.load_le64(a + length) ^ text.load_le64(b + length)
    if different != 0 { return min(length + different.trailing_zeros() / 8, longest) }
    length += 8
  }

  longest
}
