part of rings

// The arithmetic here is done for each depth in turn, and the code's proofs only use its results.

spec fn shared_ring(depth: Size) -> Ring { Ring { start: 0, first: 0, end: depth, is_cut: false } }

spec fn cut_ring(end: Size) -> Ring {
  Ring { start: end - group_size, first: end, end, is_cut: true }
}

// The ring after a place is added.
spec fn Ring.turned(self) -> Ring {
  require 0 <= @start <= @first <= @end

  Ring { ..self, first: (if @first == @start { @end } else { @first }) - 1 }
}

// An unfilled ring, after it's given this many places.
spec fn Ring.filled(self, count: Int) -> Ring {
  require 0 <= count <= @end

  Ring { ..self, first: @end - count }
}

// These are the table's first slots, and lie side by side. Nothing else has changed.
pub spec fn has_filled(before: Rings, after: Rings, table: Table, places: [u32]) -> Bool {
  opaque
  (first, count) = (after.index_of(table, 0), places.size)
  after.slot_count() == before.slot_count()
    and after.places.size == before.places.size
    and after.is_opened(table)
    and (every index in 0..after.places.size {
      if first <= index < first + count {
        after.places[index] == places[index - first] and after.owns(table, index)
      } else {
        after.places[index] == before.places[index]
      }
    })
    and (every other in 0..table_count {
      every index in 0..after.places.size {
        if before.owns(other, index) { after.owns(other, index) }
      }
    })
    and (every other in 0..table_count {
      after.is_opened(other) == before.is_opened(other)
        and (other == table or after.is_unfilled(other) == before.is_unfilled(other))
        and after.room_in(other)
          == before.room_in(other).map(room => room - if other == table { count } else { 0 })
    })
    and every other in 0..table_count {
      every slot in 0..after.slot_count() {
        after.content(other, slot)
          == if other != table {
            before.content(other, slot)
          } else if slot < count {
            Int(places[slot])
          } else {
            before.content(other, slot - count)
          }
      }
    }
}

spec fn are_apart(a: Ring, b: Ring) -> Bool {
  a.start == 0 or b.start == 0 or a.end <= b.start or b.end <= a.start
}

spec fn rings_end(count: Int, bits: DepthBits) -> Int {
  opaque
  count << bits
}

spec fn has_size(size: Int, count: Int, one_group_end: Int, bits: DepthBits) -> Bool {
  opaque
  depth = 1 << bits
  count >= 1
    and size % group_size == 0
    and rings_end(count, bits) <= size < rings_end(count, bits) + group_size
    and if depth <= group_size {
      one_group_end == (table_count + 1) * depth
    } else {
      depth <= one_group_end <= size and one_group_end % depth == 0
    }
}

spec fn points_to(cursor: u32, ring: Ring, one_group_end: Int, bits: DepthBits) -> Bool {
  opaque
  (depth, newest) = (1 << bits, Int(cursor.rotate_left(bits)))
  if cursor == 0 {
    ring == shared_ring(depth)
  } else if ring.is_cut {
    group_size < depth <= ring.start <= ring.first <= ring.end <= one_group_end
      and ring.start % group_size == 0
      and ring.end == ring.start + group_size
      and newest
        == ring.first - if ring.first == ring.end and ring.end % depth == 0 { depth } else { 0 }
  } else {
    newest == ring.first
      and depth <= ring.start <= newest < ring.end == ring.start + depth
      and ring.start % depth == 0
      and if depth <= group_size { ring.end <= one_group_end } else { ring.start >= one_group_end }
  }
}

spec fn is_plausible(cursor: u32, ring: Ring, depth: Int) -> Bool {
  0 <= ring.start <= ring.first <= ring.end
    and (cursor == 0) == (ring.start == 0)
    and (cursor != 0 or (ring.first == 0 and not ring.is_cut))
    and (cursor == 0 or ring.start >= depth)
    and if ring.is_cut {
      ring.end - ring.start == group_size < depth
    } else {
      ring.end - ring.start == depth and ring.first < ring.end
    }
}

proof fn rings_fit(rings: Rings) {
  claim rings.slot_count() <= rings_end(rings.ring_count, rings.depth_bits) <= rings.places.size
  claim every table in 0..table_count {
    is_plausible(rings.cursors[table], rings.layout[table], rings.slot_count())
  }
}

proof fn starts_empty(depth: Depth) {
  spec bits = depth.trailing_zeros()
  spec one_group_end = if depth <= group_size { (table_count + 1) * depth } else { depth }
  claim 4 <= bits <= 10 and 1 << bits == depth
  claim has_size(max(depth, group_size), 1, one_group_end, bits) and rings_end(1, bits) == depth
  claim points_to(0, shared_ring(depth), one_group_end, bits)
}

proof fn opens(size: Int, count: u32, one_group_end: Int, bits: DepthBits) {
  require has_size(size, count, one_group_end, bits), count <= table_count

  spec (start, depth) = (rings_end(count, bits), 1 << bits)
  spec new_size = if start == size { size + max(depth, group_size) } else { size }
  claim start == Int(count) << bits
    and rings_end(count + 1, bits) == start + depth
    and 0 < start < 1 << 32
  claim has_size(new_size, count + 1, one_group_end, bits)
  claim points_to(
    count,
    Ring { start, first: start, end: start + depth, is_cut: false },
    one_group_end,
    bits,
  )
}

// Adding to a cursor's top bits moves it around its ring.
proof fn rotates(cursor: u32, bits: DepthBits, slot: Int) {
  require 0 <= slot < 1 << bits

  spec (depth, newest) = (1 << bits, Int(cursor.rotate_left(bits)))
  spec one_slot = u32(1) << (32 - bits)
  claim (newest == 0) == (cursor == 0)
  claim (cursor -% one_slot).rotate_left(bits)
    == newest - 1 + if newest % depth == 0 { depth } else { 0 }

  claim (cursor +% u32(slot) *% one_slot).rotate_left(bits)
    == newest + slot - if newest % depth + slot >= depth { depth } else { 0 }
}

proof fn steps_back(cursor: u32, ring: Ring, one_group_end: Int, bits: DepthBits) {
  require points_to(cursor, ring, one_group_end, bits), cursor != 0
  require 0 <= ring.start <= ring.first <= ring.end, not ring.is_cut or ring.first > ring.start

  spec next = cursor -% (u32(1) << (32 - bits))
  claim next.rotate_left(bits) == ring.turned().first and next != 0
  claim points_to(next, ring.turned(), one_group_end, bits)

  rotates(cursor, bits, 0)
  rotates(next, bits, 0)
  unfold points_to(cursor, ring, one_group_end, bits)
  prove next.rotate_left(bits) == ring.turned().first by { cases bits }
}

proof fn fills(cursor: u32, ring: Ring, one_group_end: Int, bits: DepthBits, count: Int) {
  require points_to(cursor, ring, one_group_end, bits), cursor != 0
  require ring.first == if ring.is_cut { ring.end } else { ring.start }
  require ring.start >= 0, 0 < count <= ring.end - ring.start, count <= 1 << bits

  spec next = cursor +% u32((1 << bits) - count) *% (u32(1) << (32 - bits))
  claim next.rotate_left(bits) == ring.end - count and next != 0
  claim points_to(next, ring.filled(count), one_group_end, bits)

  rotates(cursor, bits, (1 << bits) - count)
  prove next.rotate_left(bits) == ring.end - count
}

proof fn steps_forward(cursor: u32, ring: Ring, one_group_end: Int, bits: DepthBits, slot: Int) {
  require points_to(cursor, ring, one_group_end, bits), not ring.is_cut, 0 <= slot < 1 << bits
  claim (cursor +% u32(slot) *% (u32(1) << (32 - bits))).rotate_left(bits)
    == ring.first + slot - if ring.first + slot >= ring.end { 1 << bits } else { 0 }

  rotates(cursor, bits, slot)
}

proof fn makes_room(size: Int, one_group_end: Int, bits: DepthBits, count: Int) {
  require has_size(size, 1, one_group_end, bits), 1 << bits > group_size, 0 <= count <= table_count

  spec new_size = size + (count * group_size).round_up(1 << bits)
  claim size == 1 << bits
    and size + count * group_size <= new_size < 1 << 24
    and new_size % (1 << bits) == 0
  claim new_size >> bits <= 1 + count and rings_end(new_size >> bits, bits) == new_size
  claim has_size(new_size, new_size >> bits, new_size, bits)
  claim points_to(0, shared_ring(1 << bits), new_size, bits) and rings_end(1, bits) == size
}

proof fn cuts(last: Int, one_group_end: Int, bits: DepthBits) {
  require group_size < 1 << bits <= last < one_group_end < 1 << 24, (last + 1) % group_size == 0

  spec cursor = u32(last).rotate_right(bits) +% (u32(1) << (32 - bits))
  claim cursor != 0 and points_to(cursor, cut_ring(last + 1), one_group_end, bits)

  prove u32(last).rotate_right(bits).rotate_left(bits) == last by { cases bits }
  rotates(cursor, bits, 0)
}

proof fn finds_slot(cursor: u32, ring: Ring, one_group_end: Int, bits: DepthBits, index: Size) {
  require points_to(cursor, ring, one_group_end, bits)
  claim if ring.start > 0
      and (if ring.is_cut { ring.first } else { ring.start }) <= index < ring.end {
    (index - Int(cursor.rotate_left(bits))) & ((1 << bits) - 1)
      == index - ring.first + if index < ring.first { 1 << bits } else { 0 }
  }

  masks_divide(index - Int(cursor.rotate_left(bits)), bits)
}

proof fn masks_divide(number: Int, bits: DepthBits) {
  require -(1 << 60) <= number <= 1 << 60
  claim number & ((1 << bits) - 1) == number.floor_mod(1 << bits)
  claim number & ~((1 << bits) - 1) == number - number.floor_mod(1 << bits)
}

proof fn finds_groups(rings: Rings, table: Table) {
  spec (ring, newest, last) = (rings.layout[table], rings.newest(table), rings.last_group(table))
  claim newest & ~(group_size - 1) == newest / group_size * group_size
  claim last % group_size == 0 and 0 <= last <= rings.places.size - group_size
  claim if rings.is_in_one_group(table) {
    last < rings.one_group_end
      and (ring.start == 0
        or ring.first == ring.end
        or (last <= ring.start and ring.end <= last + group_size))
  } else {
    not ring.is_cut
      and newest == ring.first
      and newest & ~(rings.depth() - 1) == ring.start
      and ring.start % group_size == 0
      and rings.one_group_end <= ring.start
      and every group in ring.start..last + 1 {
        ((group + group_size) & (rings.depth() - 1) == 0) == (group == last)
      }
  }

  (cursor, bits) = (rings.cursors[table], rings.depth_bits)
  groups_of_ring(cursor, ring, rings.one_group_end, bits, rings.places.size, rings.ring_count)
  if not rings.is_in_one_group(table) {
    prove every group in ring.start..last + 1 {
      ((group + group_size) & (rings.depth() - 1) == 0) == (group == last)
    } by {
      ends_ring(ring.start, group + group_size, bits)
    }
  }
}

proof fn ends_ring(start: Int, index: Int, bits: DepthBits) {
  require start % (1 << bits) == 0, 0 <= start < index <= start + (1 << bits), index < 1 << 60
  claim (index & ((1 << bits) - 1) == 0) == (index == start + (1 << bits))
}

proof fn groups_of_ring(
  cursor: u32,
  ring: Ring,
  one_group_end: Int,
  bits: DepthBits,
  size: Int,
  count: Int,
) {
  require points_to(cursor, ring, one_group_end, bits),
    has_size(size, count, one_group_end, bits),
    ring.end <= size

  spec newest = Int(cursor.rotate_left(bits))
  spec group = newest / group_size * group_size

  require (newest == 0) == (cursor == 0)

  claim if newest < one_group_end {
    group + group_size <= size
      and (ring.start == 0
        or ring.first == ring.end
        or (group <= ring.start and ring.end <= group + group_size))
  } else {
    not ring.is_cut
      and newest == ring.first
      and newest - newest.floor_mod(1 << bits) == ring.start
      and ring.start % (1 << bits) == 0
      and ring.start % group_size == 0
      and ring.end % group_size == 0
      and one_group_end <= ring.start
  }
}

// A table's slots and its indexes correspond.
pub proof fn index_has_slot(rings: Rings, table: Table, index: Int) {
  require rings.owns(table, index)
  claim 0 <= index < rings.places.size and 0 <= rings.slot_of(table, index) < rings.slot_count()
  claim rings.content(table, rings.slot_of(table, index)) == rings.places[index]
}

pub proof fn slot_has_index(rings: Rings, table: Table, slot: Int) {
  require 0 <= slot < rings.slot_count(), rings.content(table, slot) != nowhere
  claim rings.owns(table, rings.index_of(table, slot))
  claim rings.slot_of(table, rings.index_of(table, slot)) == slot
}
