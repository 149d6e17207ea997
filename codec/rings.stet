// Keeps each table as a ring of places. A table gets its ring when it's first used, so that a page
// doesn't pay to clear megabytes.

part proofs/rings

import ./contexts { Depth, Place, Places, Table, has_added, has_opened, nowhere, table_count }
import ./tokens { Slot }

type DepthBits = Int where 4 <= it <= 10

// A position in `places`.
pub type Index = Int where 0 <= it < 1 << 32

// A search goes through the places in aligned groups of this many. A group has several rings if
// they're small, and `places` is always whole groups.
pub const group_size = 128

// A cursor is the index of a table's slot 0, rotated so that its position in the ring is in the top
// bits. So it wraps around the ring without a test or a mask. Later slots follow slot 0.
//
// Tables that aren't open have a cursor of 0, and share an empty ring. A ring that's before
// `one_group_end` lies within one group, because the depth is that small or the ring is cut.
pub type Rings {
  depth_bits: DepthBits,
  ring_count: u32,
  one_group_end: Size,
  cursors: Box<[u32; table_count]>,
  pub readonly places: List<u32>,
  layout: ProofOnly<List<Ring>>,
}
  claim @layout.size == table_count
  claim has_size(@places.size, @ring_count, @one_group_end, @depth_bits)
  claim @ring_count <= 1 + @cursors.count(cursor => cursor != 0)
  claim every table in 0..table_count {
    points_to(@cursors[table], @layout[table], @one_group_end, @depth_bits)
      and @layout[table].end <= rings_end(@ring_count, @depth_bits)
  }
  // No two open tables share an index.
  claim every a in 0..table_count {
    every b in 0..table_count { a == b or are_apart(@layout[a], @layout[b]) }
  }
  // The shared ring stays empty, and so does the room for new ones.
  claim every index in 0..@places.size {
    1 << @depth_bits <= index < rings_end(@ring_count, @depth_bits) or @places[index] == nowhere
  }

// A table has the indexes in `start..end`, and its slot 0 is at `first`. A *cut* ring, which
// `open_cut` makes, is shorter than the depth. It has nothing before slot 0, and can't wrap.
data Ring { start: Int, first: Int, end: Int, is_cut: Bool }

// Where a slot is in `places`, unless it's past the end of a ring that was cut short.
pub spec fn Rings.index_of(self, table: Table, slot: Int) -> Int {
  ring = @layout[table]
  index = ring.first + slot
  if index < ring.end or ring.is_cut { index } else { index - (ring.end - ring.start) }
}

pub spec fn Rings.slot_of(self, table: Table, index: Int) -> Int {
  ring = @layout[table]
  index - ring.first + if index < ring.first { ring.end - ring.start } else { 0 }
}

// Whether this index is one of an open table's slots.
pub spec fn Rings.owns(self, table: Table, index: Int) -> Bool {
  ring = @layout[table]
  ring.start > 0 and (if ring.is_cut { ring.first } else { ring.start }) <= index < ring.end
}

// How many more places a table can take, if it has a limit.
pub spec fn Rings.room_in(self, table: Table) -> Int? {
  ring = @layout[table]
  if ring.is_cut { ring.first - ring.start } else { none }
}

pub spec fn Rings.is_uncut(self) -> Bool {
  every table in 0..table_count { @room_in(table) is none }
}

// Whether a table's slot 0 is where it was when its ring was made.
pub spec fn Rings.is_unfilled(self, table: Table) -> Bool {
  ring = @layout[table]
  ring.first == if ring.is_cut { ring.end } else { ring.start }
}

pub spec fn Rings.is_unused(self) -> Bool {
  every table in 0..table_count { @is_unfilled(table) }
}

// That's a ring for each table and the shared one, in whole groups.
pub spec fn most_size(depth: Int) -> Int { table_count * depth + max(depth, group_size) }

// Room that isn't used costs nothing, unless there's so much that it comes in huge pages.
pub fn first_capacity(depth: Depth) -> Size { table_count * min(depth, group_size) }

pub fn Rings.new(depth: Depth) -> Rings {
  claim never panics
  claim contexts.is_empty(result) and result.slot_count() == depth and result.is_uncut()
  claim result.is_new() and result.is_unused() and every place in result.places { place == nowhere }

  proof starts_empty(depth)
  var places = List.filled(max(depth, group_size), u32(nowhere))
  places.reserve(first_capacity(depth))
  Rings {
    depth_bits: depth.trailing_zeros(),
    ring_count: 1,
    one_group_end: if depth <= group_size { (table_count + 1) * depth } else { depth },
    cursors: Box.of([0; table_count]),
    places,
    layout: proof_only(range_list(0, table_count).map(_ => shared_ring(depth))),
  }
}

pub spec fn Rings.is_new(self) -> Bool {
  @ring_count == 1 and every table in 0..table_count { not @is_opened(table) }
}

pub inline fn Rings.depth(self) -> Size { 1 << @depth_bits }

// How many places are in memory.
pub inline fn Rings.size(self) -> Size {
  claim result == @places.size and group_size <= result <= most_size(@slot_count())

  @places.size
}

pub inline fn Rings.is_open(self, table: Table) -> Bool { @cursors[table] != 0 }

pub Rings is Places {
  spec fn slot_count(self) -> Int { 1 << @depth_bits }

  spec fn content(self, table: Table, slot: Int) -> Int {
    index = @index_of(table, slot)
    if index < @layout[table].end { @places.get(index) else nowhere } else { nowhere }
  }

  spec fn is_opened(self, table: Table) -> Bool { @cursors[table] != 0 }
  spec fn has_room(self, _start: Int, _end: Int) -> Bool { @is_uncut() }

  inline fn open(edit self, table: Table) {
    claim never panics
    claim has_opened(old self, self, table)
    claim every other in 0..table_count {
      @room_in(other) == (old self).room_in(other)
        and @is_unfilled(other) == (old self).is_unfilled(other)
    }

    claim every other in 0..table_count {
      every index in 0..old @places.size {
        if (old self).owns(other, index) { @owns(other, index) }
      }
    }

    claim @places.size >= old @places.size
    claim every index in 0..@places.size {
      @places[index] == ((old @places).get(index) else nowhere)
    }

    if @is_open(table) { return }

    proof rings_fit(self)
    proof count_with(@cursors, table, @ring_count, cursor => cursor != 0)
    proof opens(@places.size, @ring_count, @one_group_end, @depth_bits)
    spec start = rings_end(@ring_count, @depth_bits)
    spec depth = @slot_count()
    @layout = proof_only(
      @layout.with_item_at(table, Ring { start, first: start, end: start + depth, is_cut: false })
    )
    @cursors[table] = @ring_count
    if Int(@ring_count) << @depth_bits == @places.size {
      @places.grow_by(max(1 << @depth_bits, group_size), nowhere)
    }

    @ring_count += 1
  }

  inline fn add(edit self, table: Table, place: Place) {
    claim has_added(old self, self, table, place) and @is_uncut()

    @record(table, place)
  }

  inline fn place_in(self, table: Table, slot: Slot) -> Size {
    claim result == if slot < @slot_count() { @content(table, slot) } else { nowhere }

    if slot >= @depth() { return nowhere }
    proof steps_forward(@cursors[table], @layout[table], @one_group_end, @depth_bits, slot)
    cursor = @cursors[table] +% u32(slot) *% @one_slot()
    @places[cursor.rotate_left(@depth_bits)]
  }
}

// Adds a place to an open table, and returns where it went.
pub inline fn Rings.record(edit self, table: Table, place: Place) -> ignorable Index {
  proved require @is_opened(table) and @room_in(table) != 0
  claim never panics
  claim has_added(old self, self, table, place)
  claim result < @places.size and @places == (old @places).with_item_at(result, u32(place))
  claim @owns(table, result) and result == @index_of(table, 0)
  claim every other in 0..table_count {
    every index in 0..@places.size {
      if (old self).owns(other, index) { @owns(other, index) }
    }
  }

  claim every other in 0..table_count {
    @room_in(other) == (old self).room_in(other).map(room => room - Int(other == table))
  }

  proof rings_fit(self)
  proof steps_back(@cursors[table], @layout[table], @one_group_end, @depth_bits)
  cursor = @cursors[table] -% @one_slot()
  @layout = proof_only(@layout.with_item_at(table, @layout[table].turned()))
  @cursors[table] = cursor
  index = cursor.rotate_left(@depth_bits)
  @places[index] = u32(place)
  index
}

// Gives an open table its first places, from slot 0 on, and returns where they start.
pub fn Rings.fill(edit self, table: Table, places: [u32]) -> Index {
  proved require @is_opened(table) and @is_unfilled(table)
  proved require 0 < places.size <= min(@slot_count(), @room_in(table) else places.size)
  claim never panics
  claim has_filled(old self, self, table, places)
  claim result == @index_of(table, 0) and result + places.size <= @places.size == old @places.size

  proof rings_fit(self)
  proof fills(@cursors[table], @layout[table], @one_group_end, @depth_bits, places.size)
  cursor = @cursors[table] +% u32(@depth() - places.size) *% @one_slot()
  @layout = proof_only(@layout.with_item_at(table, @layout[table].filled(places.size)))
  @cursors[table] = cursor
  first = Int(cursor.rotate_left(@depth_bits))
  @places[first..first + places.size].copy_from(places)
  first
}

// Opens tables that will never have more than a group of places, before any others are opened. They
// won't wrap, so each one's ring is cut to a group. `place_in` can't read those, so this is only
// for a writer.
pub fn Rings.open_cut(edit self, tables: [Table]) {
  require @depth() > group_size, @ring_count == 1
  proved require @is_new() and tables.size <= table_count
  proved require every j in 0..tables.size {
    every i in 0..j { tables[i] != tables[j] }
  }

  claim never panics
  claim @slot_count() == (old self).slot_count() and contexts.is_empty(self) and @is_unused()
  claim @places.size >= old @places.size and every place in @places { place == nowhere }
  claim every table in 0..table_count {
    @room_in(table) is none or (tables.has(table) and @room_in(table) == group_size)
  }

  proof makes_room(@places.size, @one_group_end, @depth_bits, tables.size)
  (depth, one_slot) = (@depth(), @one_slot())
  @places.grow_by((tables.size * group_size).round_up(depth), nowhere)
  for i, table in tables {
    invariant @layout.size == table_count and @cursors.count(cursor => cursor != 0) >= i
    invariant every j in i..tables.size { @cursors[tables[j]] == 0 }
    invariant every other in 0..table_count {
      points_to(@cursors[other], @layout[other], @places.size, @depth_bits)
        and @layout[other].end <= depth + i * group_size
        and (@layout[other] == shared_ring(depth)
          or (@layout[other].is_cut
            and @layout[other].first == @layout[other].start + group_size
            and tables.has(other)))
    }

    // The cursor is one slot past the group's last index, which is the first to be filled.
    last = depth + (i + 1) * group_size - 1
    proof cuts(last, @places.size, @depth_bits)
    cursor = u32(last).rotate_right(@depth_bits) +% one_slot
    @cursors[table] = cursor
    @layout = proof_only(@layout.with_item_at(table, cut_ring(last + 1)))
  }

  @one_group_end = @places.size
  @ring_count = u32(@places.size >> @depth_bits)
}

pub inline fn Rings.is_in_one_group(self, table: Table) -> Bool { @newest(table) < @one_group_end }

inline fn Rings.one_slot(self) -> u32 { u32(1) << (32 - @depth_bits) }

pub inline fn Rings.newest(self, table: Table) -> Index { @cursors[table].rotate_left(@depth_bits) }

// Which of the table's slots is at this index in its ring.
pub inline fn Rings.slot_at(self, table: Table, index: Size) -> Slot {
  claim never panics
  claim if @owns(table, index) { result == @slot_of(table, index) }

  proof finds_slot(@cursors[table], @layout[table], @one_group_end, @depth_bits, index)
  (index - @newest(table)) & (@depth() - 1)
}

// The first group that has any of the table's places. A ring fills from its end, so until its first
// index is in use, nothing before slot 0 is.
pub inline fn Rings.first_group(self, table: Table) -> Index {
  spec last = @last_group(table)
  claim never panics
  claim result % group_size == 0
    and last % group_size == 0
    and result <= last <= @places.size - group_size
    and every index in 0..@places.size {
      if @owns(table, index) { index < last + group_size }
    }

  claim every group in result..last + 1 {
    if group % group_size == 0 { @is_last_group(group) == (group == last) }
  }

  claim not @is_in_one_group(table) or result == last

  // The slots that it leaves out come after one that's unused.
  spec unused = @slot_of(table, @ring_start(table))
  claim every index in 0..result {
    if @owns(table, index) {
      0 <= unused <= @slot_of(table, index) and @content(table, unused) == nowhere
    }
  }

  proof rings_fit(self)
  proof finds_groups(self, table)
  newest = @newest(table)
  start = newest & ~(@depth() - 1)
  if not @is_in_one_group(table) and @places[start] != nowhere { return start }
  newest & ~(group_size - 1)
}

pub spec fn Rings.ring_start(self, table: Table) -> Int { @layout[table].start }

pub spec fn Rings.last_group(self, table: Table) -> Int {
  if @is_in_one_group(table) {
    @newest(table) / group_size * group_size
  } else {
    @layout[table].end - group_size
  }
}

// Whether this group is the last that has any of its table's places.
pub inline fn Rings.is_last_group(self, group: Size) -> Bool {
  group < @one_group_end or (group + group_size) & (@depth() - 1) == 0
}

// Follows the text when its first `count` bytes are dropped. Places among those become `nowhere`.
pub simd fn Rings.drop_text(edit self, count: Place) {
  claim never panics
  claim @slot_count() == (old self).slot_count()
    and @layout == old @layout
    and @cursors == old @cursors
  claim contexts.has_dropped(old self, self, count) and @places.size == old @places.size
  claim every index in 0..@places.size {
    @places[index] == max((old @places)[index] - count, nowhere)
  }

  dropped = u32(count)
  for edit place in @places { place -= min(place, dropped) }
}
