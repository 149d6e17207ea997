// The writer's tables. Beside each place is a tag, so that a search can pass over most of the slots
// without reading their text.

import masks
import ./contexts { Depth, Place, Table, context_at, context_size, table_count, table_of }
import ./rings { Index, Rings, first_capacity, group_size }
import ./tokens { min_length }

// A hash of the context and the `min_length` bytes after it, which any copy has to share.
pub inline fn tag_at(text: [u8], place: Size) -> u8 {
  // The multiplier's low zeros shift the word's other bytes out.
  multiplier = u64(0x7f_4a7c_159b) << (64 - 8 * (context_size + min_length))
  u8((text.load_le64(place - context_size) *% multiplier) >> 56)
}

pub type Tables { pub readonly rings: Rings, tags: List<u8> }

pub fn Tables.new(depth: Depth) -> Tables {
  rings = Rings.new(depth)
  var tags = List.filled(rings.size(), u8(0))
  tags.reserve(first_capacity(depth))
  Tables { rings, tags }
}

pub inline fn Tables.open(edit self, table: Table) {
  if not @rings.is_open(table) {
    @rings.open(table)
    @tags.grow_to(@rings.size(), 0)
  }
}

// Says that `text` is all there will be. Most of its tables then get a shallow ring, so that a
// short page doesn't pay for deep ones.
pub fn Tables.plan_for(edit self, text: [u8]) {
  if @rings.depth() <= group_size { return }

  var counts = [u32(0); table_count], used = List<Table>()
  for place in context_size..text.size {
    table = table_of(context_at(text, place))
    if counts[table] == 0 { used.push(table) }
    counts[table] += 1
  }

  @rings.open_shallow(used.filter(table => counts[table] <= group_size))
  @tags.grow_to(@rings.size(), 0)
}

pub inline fn Tables.record(edit self, table: Table, place: Place, tag: u8) {
  @tags[@rings.record(table, place)] = tag
}

pub fn Tables.drop_text(edit self, count: Place) { @rings.drop_text(count) }

// Starts to load a table that's about to be searched.
pub inline fn Tables.prefetch(self, table: Table) {
  newest = @rings.newest(table)
  @tags.prefetch(newest)
  @tags.prefetch(newest ^ 64)
  @rings.places.prefetch(newest)
}

// Some of the indexes in a group, as a bit for each.
pub data Lanes { low: u64, high: u64 }

pub inline fn Lanes.is_empty(self) -> Bool { @low | @high == 0 }

// Removes the first lane and returns it, without a branch.
pub inline fn Lanes.take_first(edit self) -> Size {
  require not @is_empty()

  lane = if @low != 0 { @low.trailing_zeros() } else { 64 + @high.trailing_zeros() }
  @high &= @high -% u64(Int(@low == 0))
  @low = masks.clear_first_set_bit(@low)
  lane
}

// Keeps the lanes that pass a test, which may also be tried on others. The two halves go side by
// side, since the end of a loop is a wrong guess that costs more than several tests do.
pub inline fn Lanes.filter(self, test: fn(Size) -> Bool) -> Lanes {
  var low = @low, high = @high, passed = Lanes { low: 0, high: 0 }
  while low | high != 0 {
    (i, j) = (low.trailing_zeros() % 64, high.trailing_zeros() % 64)
    if test(i) { passed.low |= u64(1) << i }
    if test(64 + j) { passed.high |= u64(1) << j }
    (low, high) = (masks.clear_first_set_bit(low), masks.clear_first_set_bit(high))
  }

  Lanes { low: @low & passed.low, high: @high & passed.high }
}

// The lanes that have this tag, in the group that starts at `group`.
pub inline fn Tables.tagged(self, group: Index, tag: u8) -> Lanes {
  tags = @tags[group..group + group_size]
  Lanes { low: equal_lanes(tags[..64], tag), high: equal_lanes(tags[64..], tag) }
}

// Whether one look shows that no slot of the table has this tag.
pub inline fn Tables.surely_lacks(self, table: Table, tag: u8) -> Bool {
  @rings.is_shallow(table) and @tagged(@rings.first_group(table), tag).is_empty()
}

// Working on a whole row, and not just comparing, is what gets the search a version for AVX-512.
inline fn equal_lanes(tags: [u8], tag: u8) -> u64 {
  require tags.size == 64

  var differences = [u8(0); 64]
  for k in 0..64 { differences[k] = tags[k] ^ tag }
  masks.bitmask_x64(k => differences[k] == 0)
}
