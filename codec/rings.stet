// Keeps each table as a ring of places. A table gets its ring when it's first used, so that a page
// doesn't pay to clear megabytes.

import ./contexts { Depth, Place, Places, Table, nowhere, table_count }
import ./tokens { Slot }

type DepthBits = Int where 4 <= it <= 10

// A position in `places`.
pub type Index = Int where 0 <= it < 1 << 32

// A search goes through the places in aligned groups of this many. A group has several rings if
// they're small, and `places` is always whole groups.
pub const group_size = 128

// A cursor is the index of a table's slot 0, rotated so that its position in the ring is in the top
// bits. So it wraps around the ring without a test or a mask. Later slots follow slot 0.
//
// Tables that aren't open have a cursor of 0, and share an empty ring. Those that are before
// `shallow_end` lie within one group.
pub type Rings {
  depth_bits: DepthBits,
  ring_count: u32,
  shallow_end: Size,
  cursors: Box<[u32; table_count]>,
  pub readonly places: List<u32>,
}

// Room that isn't used costs nothing, unless there's so much that it comes in huge pages.
pub fn first_capacity(depth: Depth) -> Size { table_count * min(depth, group_size) }

pub fn Rings.new(depth: Depth) -> Rings {
  var places = List.filled(max(depth, group_size), u32(nowhere))
  places.reserve(first_capacity(depth))
  Rings {
    depth_bits: depth.trailing_zeros(),
    ring_count: 1,
    shallow_end: if depth <= group_size { (table_count + 1) * depth } else { depth },
    cursors: Box.of([0; table_count]),
    places,
  }
}

pub inline fn Rings.depth(self) -> Size { 1 << @depth_bits }

// How many places are in memory.
pub inline fn Rings.size(self) -> Size { @places.size }

pub inline fn Rings.is_open(self, table: Table) -> Bool { @cursors[table] != 0 }

pub Rings is Places {
  inline fn open(edit self, table: Table) {
    if @is_open(table) { return }

    @cursors[table] = @ring_count
    if Int(@ring_count) << @depth_bits == @places.size {
      @places.grow_by(max(@depth(), group_size), nowhere)
    }

    @ring_count += 1
  }

  inline fn add(edit self, table: Table, place: Place) { @record(table, place) }

  inline fn place_in(self, table: Table, slot: Slot) -> Size {
    if slot >= @depth() { return nowhere }
    cursor = @cursors[table] +% u32(slot) *% @one_slot()
    @places[cursor.rotate_left(@depth_bits)]
  }
}

// Adds a place to an open table, and returns where it went.
pub inline fn Rings.record(edit self, table: Table, place: Place) -> ignorable Index {
  cursor = @cursors[table] -% @one_slot()
  @cursors[table] = cursor
  index = cursor.rotate_left(@depth_bits)
  @places[index] = u32(place)
  index
}

// Opens tables that will never have more than a group of places, before any others are opened. They
// won't wrap, so each needs only a group of a deep ring. `place_in` doesn't know that, so this is
// only for a writer.
pub fn Rings.open_shallow(edit self, tables: [Table]) {
  require @depth() > group_size, @ring_count == 1

  @places.grow_by((tables.size * group_size).round_up(@depth()), nowhere)
  for i, table in tables {
    // The cursor is one slot past the group's last index, which is the first to be filled.
    last = @depth() + (i + 1) * group_size - 1
    @cursors[table] = u32(last).rotate_right(@depth_bits) +% @one_slot()
  }

  @shallow_end = @places.size
  @ring_count = u32(@places.size >> @depth_bits)
}

pub inline fn Rings.is_shallow(self, table: Table) -> Bool { @newest(table) < @shallow_end }

inline fn Rings.one_slot(self) -> u32 { u32(1) << (32 - @depth_bits) }

pub inline fn Rings.newest(self, table: Table) -> Index { @cursors[table].rotate_left(@depth_bits) }

// Which of the table's slots is at this index in its ring.
pub inline fn Rings.slot_at(self, table: Table, index: Size) -> Slot {
  (index - @newest(table)) & (@depth() - 1)
}

// The first group that has any of the table's places. A ring fills from its end, so until its first
// index is in use, nothing before slot 0 is.
pub inline fn Rings.first_group(self, table: Table) -> Index {
  newest = @newest(table)
  start = newest & ~(@depth() - 1)
  if not @is_shallow(table) and @places[start] != nowhere { return start }
  newest & ~(group_size - 1)
}

// Whether this group is the last that has any of its table's places.
pub inline fn Rings.is_last_group(self, group: Size) -> Bool {
  group < @shallow_end or (group + group_size) & (@depth() - 1) == 0
}

// Follows the text when its first `count` bytes are dropped. Places among those become `nowhere`.
pub simd fn Rings.drop_text(edit self, count: Place) {
  dropped = u32(count)
  for edit place in @places { place -= min(place, dropped) }
}
