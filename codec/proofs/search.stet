part of search

spec fn is_same(text: [u8], a: Int, b: Int, offset: Int) -> Bool {
  text.get(a + offset) == text.get(b + offset)
}

spec fn same_word(text: [u8], a: Int, b: Int) -> Bool {
  is_same(text, a, b, 0)
    and is_same(text, a, b, 1)
    and is_same(text, a, b, 2)
    and is_same(text, a, b, 3)
}

// How many bytes are equal from these two places on, up to a limit.
spec fn agreeing(text: [u8], a: Int, b: Int, limit: Int) -> Int {
  opaque

  decreases max(limit, 0)
  claim 0 <= result <= max(limit, 0) and (result >= limit or not is_same(text, a, b, result))
  claim every i in 0..result { is_same(text, a, b, i) }

  if limit <= 0 { return 0 }
  count = agreeing(text, a, b, limit - 1)
  if count == limit - 1 and is_same(text, a, b, count) { limit } else { count }
}

proof fn counts_agree(text: [u8], a: Int, b: Int, limit: Int, other: Int) {
  require limit >= 0, other >= 0
  claim min(agreeing(text, a, b, limit), other) == min(agreeing(text, a, b, other), limit)
}

// Counting from the contexts on gives two more, if they're equal.
proof fn skips_context(text: [u8], a: Int, b: Int, limit: Int) {
  require context_size <= a <= text.size, context_size <= b <= text.size, limit >= 0

  spec count = agreeing(text, a - context_size, b - context_size, limit + context_size)
  claim (count >= context_size) == (context_before(text, a) == context_before(text, b))
  claim count < context_size or count == context_size + agreeing(text, a, b, limit)
}

// The arguments of one search.
spec data Search { block: Block, text: List<u8>, tables: Tables, costs: SlotCosts, at: Place }

spec fn Search.is_valid(self) -> Bool {
  context_size <= @at < @block.end <= @text.size - margin and @tables.have_recorded(@text, @at)
}

spec fn Search.table(self) -> contexts.Table { table_before(@text, @at) }

// The longest copy from a place. It's negative if the contexts differ.
spec fn Search.reach(self, place: Int) -> Int {
  limit = context_size + min(@block.end - @at, max_length)
  agreeing(@text, place - context_size, @at - context_size, limit) - context_size
}

// The score of the best copy from the place at this index of the tables, or 0 if there's none.
spec fn Search.worth(self, index: Int) -> Int {
  opaque
  place = Int(@tables.rings.places.get(index) else 0)
  slot = @tables.rings.slot_of(@table(), index)
  if place < oldest_for(@at, @block.window_size) or @reach(place) < min_length { return 0 }
  if not (@tables.rings.owns(@table(), index) and 0 <= slot < max_depth) { return 0 }
  score_of(@reach(place), slot, @costs)
}

// Whether the score is where it started, or is that of a real copy.
spec fn Search.has_reached(self, score: Int, best: Match, to_beat: Int) -> Bool {
  score == to_beat * max_depth
    or (score > to_beat * max_depth
      and score == score_of(best.length, best.slot, @costs)
      and source_of(@block, @text, @tables).has_copy(@at, best))
}

// A place that has the same context is in the same table, wherever in a group it was found.
proof fn weighs(search: Search, index: Int) {
  require search.is_valid(), 0 <= index < search.tables.rings.places.size

  spec (rings, at, table) = (search.tables.rings, search.at, search.table())
  spec (place, slot) = (Int(rings.places[index]), rings.slot_of(table, index))
  spec length = search.reach(place)
  claim place < at
  claim if place < oldest_for(at, search.block.window_size) or length < min_length {
    search.worth(index) == 0
  } else {
    rings.owns(table, index)
      and 0 <= slot < max_depth
      and search.worth(index) == score_of(length, slot, search.costs)
      and source_of(search.block, search.text, search.tables).has_copy(at, Match { slot, length })
      and search.tables.tag_in(index) == tag_of(search.text, at)
      and latest(search.text, at, table, slot) == place
  }

  text = search.text
  index_is_filed(search.tables, text, at, index)
  if place >= oldest_for(at, search.block.window_size) and length >= min_length {
    skips_context(text, place, at, min(search.block.end - at, max_length))
    index_has_slot(rings, table, index)
    contexts.slot_is_latest(rings, text, at, table, slot)

    same_bytes_same_tag(text, place, text, at)
  }
}

proof fn skipped_is_worthless(search: Search, index: Int) {
  spec (rings, table) = (search.tables.rings, search.table())
  spec unused = rings.slot_of(table, rings.ring_start(table))

  require search.is_valid(), 0 <= index < rings.places.size
  require if rings.owns(table, index) {
    0 <= unused <= rings.slot_of(table, index) and rings.content(table, unused) == contexts.nowhere
  }

  claim search.worth(index) == 0

  weighs(search, index)
  if rings.owns(table, index) {
    contexts.slot_is_latest(rings, search.text, search.at, table, unused)
    contexts.later_slot_is_older(search.text, search.at, table, unused, rings.slot_of(table, index))
  }
}

// Neither the tag nor the test of one word rules out a copy that could win.
proof fn rival_passes_tests(search: Search, index: Int, to_beat: Size, shortest: Int) {
  require search.is_valid(), 0 <= index < search.tables.rings.places.size
  require shortest == (to_beat + search.costs.least()) / byte_value + 1

  spec (text, at, place) = (search.text, search.at, Int(search.tables.rings.places[index]))
  claim if search.worth(index) > to_beat * max_depth {
    search.tables.tag_in(index) == tag_of(text, at)
      and (shortest < 4 or same_word(text, place + shortest - 4, at + shortest - 4))
  }

  weighs(search, index)
}

proof fn copy_has_index(search: Search, found: Match) {
  spec (rings, text, at, table) = (search.tables.rings, search.text, search.at, search.table())

  require search.is_valid(), source_of(search.block, text, search.tables).has_copy(at, found)

  spec index = rings.index_of(table, found.slot)
  claim rings.owns(table, index) and 0 <= index < rings.places.size
  claim score_of(found.length, found.slot, search.costs) <= search.worth(index)

  contexts.slot_is_latest(rings, text, at, table, found.slot)
  slot_has_index(rings, table, found.slot)
  weighs(search, index)
}

// Whether this is a copy, and no other slot that has the same text is cheaper under these odds.
pub spec fn is_choice(source: Source, at: Int, found: Match, odds: SlotOdds) -> Bool {
  opaque
  source.has_copy(at, found) and every slot in 0..max_depth {
    if source.has_copy(at, Match { slot, length: found.length }) {
      odds.chance(slot) < odds.chance(found.slot)
        or (odds.chance(slot) == odds.chance(found.slot) and slot >= found.slot)
    }
  }
}

pub proof fn best_is_cheapest(
  source: Source,
  at: Int,
  found: Found,
  costs: SlotCosts,
  odds: SlotOdds,
) {
  require costs.follow(odds),
    source.has_copy(at, found.best),
    found.gain == gain_of(found.best, costs)
  require every other: Match {
    if source.has_copy(at, other) {
      gain_of(other, costs) < found.gain
        or (gain_of(other, costs) == found.gain and other.slot >= found.best.slot)
    }
  }

  claim is_choice(source, at, found.best, odds)
  claim at + found.best.length <= source.end and found.gain <= found.best.length * byte_value
}
