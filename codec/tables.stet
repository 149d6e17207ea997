// For each context, a table of the latest places that followed it. A context is two bytes, and
// contexts share 4096 tables by a hash.
//
// A table is a ring that starts small and grows to the full depth as it fills. Nothing outside can
// tell, but a short page then doesn't pay to clear megabytes.

import masks
import ./contexts { Context, Depth, Place, nowhere, table_count, table_of }
import ./tokens { Slot }

// An entry has a place in its low bits. Above that is a tag, which only a writer sets, so that its
// search can pass over most entries without reading their text.
const place_bits = 24
const place_mask = (1 << place_bits) - 1

// How many entries a search tests at once, which is also the size of the smallest ring.
const group_size = 16

// A ring is `size` entries from `start`. Slot 0 is at `newest`, and later slots follow it and wrap
// around. Tables that were never used share an empty ring at 0.
//
// `newest` is a whole index, and not a count to be masked, since it's stored to at every byte.
type Ring { newest: u32 = 0, start: u32 = 0, size: u32 = group_size }

inline fn Ring.position_of(self, slot: Int) -> Size {
  (Int(@newest) - @start + slot) & (Int(@size) - 1)
}

pub type Tables { depth: Depth, rings: List<Ring>, entries: List<u32> }
  where rings.size == table_count

pub fn Tables.new(depth: Depth) -> Tables {
  Tables {
    depth,
    rings: List.filled(table_count, Ring {}),
    entries: List.filled(group_size, u32(nowhere)),
  }
}

// How many entries are in memory.
pub fn Tables.size(self) -> Size { @entries.size }

// Makes `place` slot 0 of the context's table. The other slots move up, and the last is forgotten.
pub inline fn Tables.record(edit self, context: Context, place: Place, tag: u8 = 0) {
  table = table_of(context)
  if @rings[table].newest == @rings[table].start { @make_room(table) }

  edit ring = @rings[table]
  ring.newest -= 1
  @entries[ring.newest] = (u32(tag) << place_bits) | u32(place)
}

pub inline fn Tables.place_in(self, context: Context, slot: Slot) -> Place {
  ring = @rings[table_of(context)]
  if slot >= ring.size { return nowhere }
  Int(@entries[ring.start + ring.position_of(slot)] & place_mask)
}

// Starts to load the newest slots of a table that's about to be searched.
pub inline fn Tables.prefetch(self, context: Context) {
  newest = Int(@rings[table_of(context)].newest)
  @entries.prefetch(newest)
  @entries.prefetch(newest + group_size)
}

// Visits the slots that have this tag and a place of `oldest` or later, from slot 0 up.
pub inline fn Tables.each_tagged(
  self,
  context: Context,
  tag: u8,
  oldest: Place,
  visit: fn(Slot, Place),
) {
  require oldest > nowhere

  ring = @rings[table_of(context)]
  entries = @entries[ring.start..][..ring.size]

  // Groups are aligned in the ring, so slot 0 is partway through the first. That group is tested
  // again at the end, for the oldest slots.
  var first_slot = -(ring.position_of(0) % group_size)
  while first_slot < entries.size {
    at = ring.position_of(first_slot)
    group = entries[at..at + group_size]
    var tagged = u64(masks.bitmask_x16(k => group[k] >> place_bits == u32(tag)))
    while tagged != 0 {
      lane = tagged.trailing_zeros()
      tagged = masks.clear_first_set_bit(tagged)
      slot = first_slot + lane
      if not (0 <= slot < entries.size) { continue }

      // Later slots are older still.
      place = Int(group[lane] & place_mask)
      if place < oldest { return }
      visit(slot, place)
    }

    first_slot += group_size
  }
}

// Follows the text when its first `count` bytes are dropped. Places among those become `nowhere`.
pub simd fn Tables.drop_text(edit self, count: Place) {
  dropped = u32(count)
  for edit entry in @entries { entry -= min(entry & place_mask, dropped) }
}

// Called when slot 0 is at the start of its ring. A ring of the full depth wraps, and others grow.
fn Tables.make_room(edit self, table: Size) {
  ring = @rings[table]
  old_size = if ring.start == 0 { 0 } else { Int(ring.size) }
  if old_size == @depth {
    @rings[table].newest = ring.start + ring.size
    return
  }

  // The old ring isn't used again. Growing fourfold keeps that waste below the final ring's size.
  size = (old_size * 4).clamp(group_size, @depth)
  start = @entries.size
  @entries.grow_by(size, nowhere)
  newest = start + size - old_size
  @entries.copy_items(Int(ring.start), newest, old_size)
  @rings[table] = Ring { newest: u32(newest), start: u32(start), size: u32(size) }
}
