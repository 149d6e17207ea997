// A reader's tables for a short text that follows a sample. The text's own places are a table's
// first slots, and the rest are looked up in the prepared sample, which is never copied or changed.

import ./chains { Chains, most_places }
import ./contexts { Depth, Place, Places, Table, context_size, has_added, nowhere, table_count }
import ./prepared { Prepared, places_are_latest }
import ./tokens { Slot }

// `own` has the places that weren't prepared, less `shift`, and `counts` says how many each table
// has been given.
pub type Layers { prepared: Frozen<Prepared>, own: Chains, counts: Box<[u16; table_count]> }
  claim every table in 0..table_count { @counts[table] < @own.unused }

// Makes tables for the prepared places, and up to `size` more.
pub fn Layers.new(
  take prepared: Frozen<Prepared>,
  depth: Depth,
  size: Size,
  _text: ProofOnly<List<u8>>,
) -> Layers {
  require context_size + size <= most_places
  proved require prepared.starts(_text)
  claim contexts.is_current(result, _text, prepared.end)
  claim result.slot_count() == depth and result.has_room(prepared.end, prepared.end + size)

  proof places_are_latest(prepared, _text)
  Layers { prepared, own: Chains.new(depth, context_size + size), counts: Box.of([0; table_count]) }
}

inline fn Layers.shift(self) -> Size { @prepared.end - context_size }

pub Layers is Places {
  spec fn slot_count(self) -> Int { @own.slot_count() }

  spec fn content(self, table: Table, slot: Int) -> Int {
    count = Int(@counts[table])
    if slot < count {
      @own.content(table, slot) + @shift()
    } else {
      @prepared.rows[table].places.get(slot - count) else nowhere
    }
  }

  spec fn is_opened(self, _table: Table) -> Bool { true }

  spec fn has_room(self, start: Int, end: Int) -> Bool {
    @own.has_room(start - @shift(), end - @shift())
  }

  inline fn open(edit self, _table: Table) {}

  inline fn add(edit self, table: Table, place: Place) {
    claim has_added(old self, self, table, place)
    claim every end: Place {
      if (old self).has_room(place, end) { @has_room(place + 1, end) }
    }

    @own.add(table, place - @shift())
    @counts[table] += 1
  }

  inline fn place_in(self, table: Table, slot: Slot) -> Size {
    claim result == if slot < @slot_count() { @content(table, slot) } else { nowhere }

    if slot >= @own.depth { return nowhere }
    count = Int(@counts[table])
    if slot < count {
      @own.place_in(table, slot) + @shift()
    } else {
      @prepared.place_in(table, slot - count)
    }
  }
}
