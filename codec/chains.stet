// A reader's tables for a short text. Most of such a text's tables have only a few places, so
// clearing a ring for each would cost more than following a few links does.

import ./contexts { Depth, Place, Places, Table, nowhere, table_count }
import ./tokens { Slot }

// A place has to fit 16 bits.
pub const most_places = 1 << 16

// A table's head has its first four slots, from the low bits up. A place's link is the place that's
// four slots after it.
pub type Chains { depth: Depth, heads: Box<[u64; table_count]>, links: List<u16> }

// Makes tables for the places below `end`.
pub fn Chains.new(depth: Depth, end: Size) -> Chains {
  require 1 <= end <= most_places

  Chains { depth, heads: Box.of([0; table_count]), links: List.filled(end, u16(nowhere)) }
}

pub Chains is Places {
  inline fn open(edit self, _table: Table) {}

  inline fn add(edit self, table: Table, place: Place) {
    head = @heads[table]
    @links[place] = u16(head >> 48)
    @heads[table] = (head <<% 16) | u64(u16(place))
  }

  inline fn place_in(self, table: Table, slot: Slot) -> Size {
    if slot >= @depth { return nowhere }
    var place = u16.wrap(@heads[table] >> (slot % 4 * 16))
    for _ in 0..slot / 4 { place = @links[place] }
    place
  }
}
