// The writer's search for the best copy at one place.

part proofs/search

import masks
import ./contexts {
  Place, context_at, context_before, context_size, latest, table_before, table_of,
}
import ./rings { group_size, index_has_slot, slot_has_index }
import ./rules { Source }
import ./tables { Tables, index_is_filed, same_bytes_same_tag, tag_at, tag_of }
import ./tokens { Match, Slot, SlotCosts, SlotOdds, bit_cost, max_depth, max_length, min_length }
import ./window { Block, oldest_for }

// A place's tag is read as a whole word, so the text has to go on for this long after the part to
// be coded.
pub const lookahead = 8

// The search compares this many bytes at once.
const row_size = 64

// It may read this far past the part to be coded, but what's after the lookahead doesn't matter.
pub const margin = 2 * row_size

// What each byte of a copy is taken to save. It's less than a literal costs, since a byte that one
// copy leaves out is often covered by the next.
pub const byte_value = 4 * bit_cost

// `gain` is what the copy's bytes save, less what its slot costs.
pub data Found { best: Match, gain: Size }

// One number that orders copies by their gain, and then by how recent they are.
inline fn score_of(length: Int, slot: Slot, costs: SlotCosts) -> Int {
  (length * byte_value - costs.of(slot)) * max_depth - slot
}

pub spec fn source_of(block: Block, text: [u8], tables: Tables) -> Source {
  Source { text, end: block.end, window_size: block.window_size, depth: tables.rings.slot_count() }
}

spec fn gain_of(found: Match, costs: SlotCosts) -> Int {
  found.length * byte_value - costs.of(found.slot)
}

// Returns the copy to `at` that gains most and doesn't pass the block's end, if any gains more than
// `to_beat`. So between equal lengths it picks the cheaper slot, and between equal costs the more
// recent.
pub inline fn best_copy(
  block: Block,
  text: [u8],
  tables: Tables,
  costs: SlotCosts,
  at: Place,
  to_beat: Size = 0,
) -> Found? {
  require context_size <= at < block.end, block.end + margin <= text.size
  proved require tables.have_recorded(text, at) and to_beat <= (block.end - at + 1) * byte_value
  spec source = source_of(block, text, tables)
  claim never panics
  claim terminates
  claim if result is some(found) {
    source.has_copy(at, found.best)
      and found.gain == gain_of(found.best, costs)
      and found.gain > to_beat
  }

  // No slot and length would gain more, and no newer slot would gain as much.
  claim every other: Match {
    if source.has_copy(at, other) {
      if result is some(found) {
        gain_of(other, costs) < found.gain
          or (gain_of(other, costs) == found.gain and other.slot >= found.best.slot)
      } else {
        gain_of(other, costs) <= to_beat
      }
    }
  }

  spec search = Search { block, text, tables, costs, at }
  table = table_of(context_at(text, at))
  tag = tag_at(text, at)
  var best_score = to_beat * max_depth, group = tables.rings.first_group(table)
  spec var best = Match { slot: 0, length: min_length }
  spec (first_group, last_group) = (group, tables.rings.last_group(table))
  prove every index in 0..group { search.worth(index) == 0 } by {
    skipped_is_worthless(search, index)
  }

  loop {
    invariant first_group <= group <= last_group and group % group_size == 0
    invariant search.has_reached(best_score, best, to_beat)
    invariant every index in 0..group { search.worth(index) <= best_score }
    decreases last_group - group

    var lanes = tables.tagged(group, tag)
    places = tables.rings.places[group..group + group_size]

    // Many places start like this one, but few match far enough to beat another copy. So the last
    // word that such a match needs is tested first.
    shortest = (to_beat + costs.least()) / byte_value + 1
    prove every index in 0..tables.rings.places.size { tables.rings.places[index] < at } by {
      index_is_filed(tables, text, at, index)
    }

    prove every lane in 0..group_size {
      search.worth(group + lane) <= best_score
        or (lanes.has(lane)
          and (shortest < 4 or same_word(text, places[lane] + shortest - 4, at + shortest - 4)))
    } by {
      rival_passes_tests(search, group + lane, to_beat, shortest)
    }

    if to_beat > 0 and shortest >= 4 {
      words = text[shortest - 4..]
      wanted = words.load_le32(at)
      lanes = lanes.filter(lane => words.load_le32(places[lane]) == wanted)
    }

    while not lanes.is_empty() {
      invariant search.has_reached(best_score, best, to_beat)
      invariant every index in 0..group { search.worth(index) <= best_score }
      invariant every k in 0..group_size { lanes.has(k) or search.worth(group + k) <= best_score }
      decreases lanes.weight()

      lane = lanes.take_first()
      place = Int(places[lane])
      proof weighs(search, group + lane)
      if place < oldest_for(at, block.window_size) { continue }

      // The contexts are compared too, since several share each table, and tables share groups.
      slot = tables.rings.slot_at(table, group + lane)
      longest = min(block.end - at, max_length)
      var length = equal_count(text, place - context_size, at - context_size) - context_size
      spec reach = search.reach(place)
      proof counts_agree(
        text,
        place - context_size,
        at - context_size,
        row_size,
        longest + context_size,
      )
      if length >= min(row_size - context_size, longest) {
        // The last byte that it needs is the likeliest to differ.
        needed = (best_score - score_of(0, slot, costs)) / (byte_value * max_depth) + 1
        prove needed >= 1 and (reach < needed or text[place + needed - 1] == text[at + needed - 1])
        if needed > longest or text[place + needed - 1] != text[at + needed - 1] { continue }
        proof skips_context(text, place, at, row_size - context_size)
        proof skips_context(text, place, at, longest)
        length = common_length(text, place, at, length, longest)
      }

      prove length == reach
      spec best = if length >= min_length and score_of(length, slot, costs) > best_score {
        Match { slot, length }
      } else {
        best
      }

      best_score =
        max(best_score, if length < min_length { 0 } else { score_of(length, slot, costs) })
    }

    prove every index in group..group + group_size { search.worth(index) <= best_score } by {
      prove not lanes.has(index - group)
    }

    if tables.rings.is_last_group(group) { break }
    group += group_size
  }

  prove every other: Match {
    if source.has_copy(at, other) { score_of(other.length, other.slot, costs) <= best_score }
  } by {
    copy_has_index(search, other)
  }

  if best_score == to_beat * max_depth { return none }
  prove -best_score & (max_depth - 1) == best.slot
  slot = -best_score & (max_depth - 1)
  gain = (best_score + slot) / max_depth
  Found { best: Match { slot, length: (gain + costs.of(slot)) / byte_value }, gain }
}

// How many bytes are equal from these two places on, up to a row.
inline fn equal_count(text: [u8], a: Size, b: Size) -> Size {
  proved require a + row_size <= text.size and b + row_size <= text.size
  claim never panics
  claim result == agreeing(text, a, b, row_size)

  (first, second) = (text[a..a + row_size], text[b..b + row_size])
  masks.bitmask_x64(k => first[k] != second[k]).trailing_zeros()
}

inline fn common_length(text: [u8], a: Size, b: Size, known: Size, longest: Size) -> Size {
  proved require a <= b and b + longest + row_size <= text.size and known <= row_size
  proved require every i in 0..known { is_same(text, a, b, i) }
  claim never panics
  claim terminates
  claim result == agreeing(text, a, b, longest)

  var length = known
  while length < longest {
    // Every byte that's been passed is equal.
    invariant every i in 0..length { is_same(text, a, b, i) }

    count = equal_count(text, a + length, b + length)
    length += count
    if count < row_size { break }
  }

  min(length, longest)
}
