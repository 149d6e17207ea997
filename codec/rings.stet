// Keeps each table as a ring of places. A table gets its ring when it's first used, so that a page
// doesn't pay to clear megabytes.

import ./contexts { Depth, Place, Table, nowhere, table_count }
import ./tokens { Slot }

type DepthBits = Int where 4 <= it <= 10

// A cursor is the index of a table's slot 0, rotated so that its position in the ring is in the top
// bits. So it wraps around the ring without a test or a mask. Later slots follow slot 0.
//
// Tables that aren't open have a cursor of 0, and share an empty ring.
pub type Rings { depth_bits: DepthBits, cursors: Box<[u32; table_count]>, places: List<u32> }

pub fn Rings.new(depth: Depth) -> Rings {
  var places = List.filled(depth, u32(nowhere))
  places.reserve(table_count * depth)
  Rings { depth_bits: depth.trailing_zeros(), cursors: Box.of([0; table_count]), places }
}

pub inline fn Rings.depth(self) -> Size { 1 << @depth_bits }

// How many places are in memory.
pub fn Rings.size(self) -> Size { @places.size }

// A table has to be open before a place is recorded in it. That's a separate step since most places
// are inside copies, where every context has come before.
pub inline fn Rings.open(edit self, table: Table) {
  if @cursors[table] == 0 {
    @cursors[table] = u32(@places.size >> @depth_bits)
    @places.grow_by(@depth(), nowhere)
  }
}

// Makes `place` slot 0 of the table. The other slots move up, and the last is forgotten.
pub inline fn Rings.record(edit self, table: Table, place: Place) {
  cursor = @cursors[table] -% @one_slot()
  @cursors[table] = cursor
  @places[cursor.rotate_left(@depth_bits)] = u32(place)
}

pub inline fn Rings.place_in(self, table: Table, slot: Slot) -> Size {
  if slot >= @depth() { return nowhere }
  cursor = @cursors[table] +% u32(slot) *% @one_slot()
  @places[cursor.rotate_left(@depth_bits)]
}

inline fn Rings.one_slot(self) -> u32 { u32(1) << (32 - @depth_bits) }

// Follows the text when its first `count` bytes are dropped. Places among those become `nowhere`.
pub simd fn Rings.drop_text(edit self, count: Place) {
  dropped = u32(count)
  for edit place in @places { place -= min(place, dropped) }
}
