// The writer's tables. Beside each place is a tag, so that a search can pass over most of the slots
// without reading their text.

part proofs/tables

import masks
import ./contexts {
  Depth, Place, Table, agree_before, context_at, context_size, is_current, latest, nowhere, uses,
  table_before, table_count, table_of,
}
import ./prepared { Prepared, Row, rows_suit }
import ./rings { Index, Rings, first_capacity, group_size }
import ./tokens { max_depth, min_length }

// A hash of the context and the `min_length` bytes after it, which any copy has to share.
pub inline fn tag_at(text: [u8], place: Size) -> u8 {
  claim result == tag_of(text, place)

  proof if context_size <= place <= text.size - 6 { ignores_other_bytes(text, place) }

  // The multiplier's low zeros shift the word's other bytes out.
  multiplier = u64(0x7f_4a7c_159b) << (64 - 8 * (context_size + min_length))
  u8((text.load_le64(place - context_size) *% multiplier) >> 56)
}

pub type Tables { pub readonly rings: Rings, tags: List<u8> }
  claim @tags.size == @rings.places.size

// Whether the tables have recorded the places before `end`, and hold nothing else.
pub spec fn Tables.have_recorded(self, text: [u8], end: Int) -> Bool {
  opaque
  is_current(@rings, text, end) and every index in 0..@tags.size { @is_filed(text, end, index) }
}

// Whether the place at this index is in its own table, and has its own tag.
pub spec fn Tables.is_filed(self, text: [u8], end: Int, index: Int) -> Bool {
  require 0 <= index < @tags.size

  place = Int(@rings.places[index])
  place < end
    and (place < context_size
      or (place + min_length <= text.size
        and @rings.owns(table_before(text, place), index)
        and @tags[index] == tag_of(text, place)))
}

// Whether the places in `start..end` can be recorded without a cut ring having to wrap.
pub spec fn Tables.have_room_for(self, text: [u8], start: Int, end: Int) -> Bool {
  opaque
  every table in 0..table_count {
    if @rings.room_in(table) is some(room) {
      room >= uses(text, end, table) - uses(text, start, table)
    }
  }
}

pub fn Tables.new(depth: Depth) -> Tables {
  claim never panics
  claim result.rings.slot_count() == depth and result.rings.is_new() and result.rings.is_uncut()
  claim result.is_blank()

  rings = Rings.new(depth)
  var tags = List.filled(rings.size(), u8(0))
  tags.reserve(first_capacity(depth))
  Tables { rings, tags }
}

pub inline fn Tables.open(edit self, table: Table) {
  claim never panics
  claim have_opened(old self, self, table)

  if not @rings.is_open(table) {
    @rings.open(table)
    @tags.grow_to(@rings.size(), 0)
  }
}

// Says that `text` is all there will be. Most of its tables then get a cut ring, so that a
// short page doesn't pay for deep ones. If the text starts with a sample, passing that saves time.
pub fn Tables.plan_for(edit self, text: [u8], maybe_prepared: Frozen<Prepared>? = none) {
  proved require @rings.is_new() and @rings.is_uncut() and @is_blank() and text.size < 1 << 24
  proved require if maybe_prepared is some(prepared) { prepared.starts(text) }
  claim never panics
  claim @rings.slot_count() == (old @rings).slot_count() and @is_blank()
  claim @have_room_for(text, context_size, text.size)

  if @rings.depth() <= group_size { return }

  var counts = [u32(0); table_count], used = List<Table>()
  if maybe_prepared is some(prepared) {
    proof rows_suit(prepared, text)
    for table, row in prepared.rows {
      if not row.places.is_empty() { used.push(table) }
      counts[table] = u32(row.places.size)
    }
  }

  for place in (maybe_prepared?.end else context_size)..text.size {
    // A row's count stops at the greatest depth, which is far more than a group.
    invariant every other in 0..table_count {
      min(uses(text, place, other), max_depth) <= counts[other] <= uses(text, place, other)
    }

    invariant every j in 0..used.size {
      every i in 0..j { used[i] != used[j] }
    }

    invariant every other in used { counts[other] > 0 }

    table = table_of(context_at(text, place))
    if counts[table] == 0 { used.push(table) }
    counts[table] += 1
  }

  rare = used.filter(table => counts[table] <= group_size)
  proof pigeonhole_in_range(used, table => table, 0, table_count)
  @rings.open_cut(rare)
  @tags.grow_to(@rings.size(), 0)
}

// Gives blank tables a sample's prepared places.
pub fn Tables.load(
  edit self,
  prepared: Prepared,
  _text: ProofOnly<List<u8>>,
  _end: ProofOnly<Int>,
) {
  proved require @is_blank() and prepared.starts(_text)
  proved require prepared.end <= _end and @have_room_for(_text, context_size, _end)
  claim never panics
  claim @have_recorded(_text, prepared.end) and @have_room_for(_text, prepared.end, _end)
  claim @rings.slot_count() == (old @rings).slot_count()
    and @rings.is_uncut() == (old @rings).is_uncut()

  proof rows_suit(prepared, _text)
  for table, row in prepared.rows {
    invariant is_loaded_to(old self, self, _text, prepared.end, table)

    count = min(row.places.size, @rings.depth())
    if count == 0 { continue }

    spec unopened = self
    @open(table)
    proof opening_keeps_loaded(old self, unopened, self, _text, prepared.end, table)
    proof contexts.uses_grow(_text, prepared.end, _end, table)
    spec unfilled = self
    @fill(table, row.places[..count], row.tags[..count])
    proof filling_keeps(old self, unfilled, self, _text, prepared.end, table, row, count)
  }

  proof loading_ends(old self, self, _text, prepared.end, _end)
}

fn Tables.fill(edit self, table: Table, places: [u32], tags: [u8]) {
  proved require @rings.is_opened(table) and @rings.is_unfilled(table) and tags.size == places.size
  proved require 0 < places.size <= min(@rings.slot_count(), @rings.room_in(table) else places.size)
  claim never panics
  claim have_filled(old self, self, table, places, tags)
  claim @rings.slot_count() == (old @rings).slot_count()

  first = @rings.fill(table, places)
  @tags[first..first + tags.size].copy_from(tags)
}

pub inline fn Tables.record(edit self, table: Table, place: Place, tag: u8) {
  proved require @rings.is_opened(table) and @rings.room_in(table) != 0
  claim never panics
  claim have_stored(old self, self, table, place, tag)

  @tags[@rings.record(table, place)] = tag
}

pub fn Tables.drop_text(edit self, count: Place) {
  claim never panics
  claim have_dropped(old self, self, count)

  @rings.drop_text(count)
}

// Starts to load a table that's about to be searched.
pub inline fn Tables.prefetch(self, table: Table) {
  newest = @rings.newest(table)
  @tags.prefetch(newest)
  @tags.prefetch(newest ^ 64)
  @rings.places.prefetch(newest)
}

// Some of the indexes in a group, as a bit for each.
pub data Lanes { low: u64, high: u64 }

pub spec fn Lanes.has(self, lane: Int) -> Bool { has_bit(@low, lane) or has_bit(@high, lane - 64) }

pub spec fn Lanes.weight(self) -> Int { Int(@low) + Int(@high) }

pub inline fn Lanes.is_empty(self) -> Bool {
  claim result == (@weight() == 0)
  claim if result {
    every lane in 0..group_size { not @has(lane) }
  }

  @low | @high == 0
}

// Removes the first lane and returns it, without a branch.
pub inline fn Lanes.take_first(edit self) -> Size {
  require not @is_empty()
  claim never panics
  claim result < group_size and @weight() < (old self).weight()
  claim every lane in 0..group_size { lane == result or @has(lane) == (old self).has(lane) }

  proof clears_first(@high)
  lane = if @low != 0 { @low.trailing_zeros() } else { 64 + @high.trailing_zeros() }
  @high &= @high -% u64(Int(@low == 0))
  @low = masks.clear_first_set_bit(@low)
  lane
}

// Keeps the lanes that pass a test, which may also be tried on others. The two halves go side by
// side, since the end of a loop is a wrong guess that costs more than several tests do.
pub inline fn Lanes.filter(self, test: fn(Size) -> Bool) -> Lanes {
  claim every lane in 0..group_size {
    if @has(lane) and test(lane) returns true { result.has(lane) }
  }

  var low = @low, high = @high, passed = Lanes { low: 0, high: 0 }
  while low | high != 0 {
    invariant every k in 0..64 {
      if has_bit(@low, k) and test(k) returns true { has_bit(low, k) or has_bit(passed.low, k) }
    }

    invariant every k in 0..64 {
      if has_bit(@high, k) and test(64 + k) returns true {
        has_bit(high, k) or has_bit(passed.high, k)
      }
    }

    decreases Int(low) + Int(high)

    proof clears_first(low)
    proof clears_first(high)
    (i, j) = (low.trailing_zeros() % 64, high.trailing_zeros() % 64)
    if test(i) { passed.low |= u64(1) << i }
    if test(64 + j) { passed.high |= u64(1) << j }
    (low, high) = (masks.clear_first_set_bit(low), masks.clear_first_set_bit(high))
  }

  Lanes { low: @low & passed.low, high: @high & passed.high }
}

pub spec fn Tables.tag_in(self, index: Int) -> u8 { @tags.get(index) else 0 }

// The lanes that have this tag, in the group that starts at `group`.
pub inline fn Tables.tagged(self, group: Index, tag: u8) -> Lanes {
  claim every lane in 0..group_size { result.has(lane) == (@tag_in(group + lane) == tag) }

  tags = @tags[group..group + group_size]
  Lanes { low: equal_lanes(tags[..64], tag), high: equal_lanes(tags[64..], tag) }
}

// Whether one look shows that no slot of the table has this tag.
pub inline fn Tables.surely_lacks(self, table: Table, tag: u8) -> Bool {
  @rings.is_in_one_group(table) and @tagged(@rings.first_group(table), tag).is_empty()
}

// Working on a whole row, and not just comparing, is what gets the search a version for AVX-512.
inline fn equal_lanes(tags: [u8], tag: u8) -> u64 {
  require tags.size == 64
  claim every k in 0..64 { has_bit(result, k) == (tags[k] == tag) }

  var differences = [u8(0); 64]
  for k in 0..64 { differences[k] = tags[k] ^ tag }
  masks.bitmask_x64(k => differences[k] == 0)
}
