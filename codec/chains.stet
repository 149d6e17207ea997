// A reader's tables for a short text. Most of such a text's tables have only a few places, so
// clearing a ring for each would cost more than following a few links does.

part proofs/chains

import ./contexts { Depth, Place, Places, Table, has_added, nowhere, table_count }
import ./tokens { Slot }

// A place has to fit 16 bits.
pub const most_places = 1 << 16

// A table's head has its first four slots, from the low bits up. A place's link is the place that's
// four slots after it.
pub type Chains {
  pub readonly depth: Depth,
  heads: Box<[u64; table_count]>,
  links: List<u16>,
  pub readonly unused: ProofOnly<Size>,  // No table has this place, or any after it.
}
  claim 1 <= @unused <= @links.size <= most_places and @links[nowhere] == nowhere
  claim every link in @links { link < @unused }
  claim every table in 0..table_count {
    every k in 0..4 { quarter(@heads[table], k) < @unused }
  }

spec fn quarter(head: u64, k: Int) -> Int {
  opaque

  claim 0 <= result < most_places

  Int(
    if k == 0 {
      head
    } else if k == 1 {
      head >> 16
    } else if k == 2 {
      head >> 32
    } else {
      head >> 48
    }
  ) % most_places
}

// The place in a slot of the table that has this head.
spec fn followed(links: [u16], head: u64, slot: Int) -> Int {
  decreases max(slot, 0)

  if slot < 4 {
    quarter(head, slot)
  } else {
    links.get(followed(links, head, slot - 4)) else nowhere
  }
}

// Makes tables for the places below `end`.
pub fn Chains.new(depth: Depth, end: Size) -> Chains {
  require 1 <= end <= most_places
  claim contexts.is_empty(result) and result.slot_count() == depth and result.has_room(1, end)

  links = List.filled(end, u16(nowhere))
  Chains { depth, heads: Box.of([0; table_count]), links, unused: proof_only(1) }
}

pub Chains is Places {
  spec fn slot_count(self) -> Int { @depth }
  spec fn content(self, table: Table, slot: Int) -> Int { followed(@links, @heads[table], slot) }
  spec fn is_opened(self, _table: Table) -> Bool { true }
  spec fn has_room(self, start: Int, end: Int) -> Bool { @unused <= start and end <= @links.size }

  inline fn open(edit self, _table: Table) {}

  inline fn add(edit self, table: Table, place: Place) {
    claim has_added(old self, self, table, place)
    claim @unused == place + 1 and @links.size == old @links.size

    head = @heads[table]
    proof pushes(head, u16(place))
    @links[place] = u16(head >> 48)
    @heads[table] = (head <<% 16) | u64(u16(place))
    @unused = proof_only(place + 1)

    // No chain reaches the new place, so setting its link changes none of them.
    prove every other in 0..table_count {
      every slot in 0..@depth {
        followed(@links, (old @heads)[other], slot) == (old self).content(other, slot)
      }
    }

    prove every slot in 1..@depth {
      followed(@links, @heads[table], slot) == followed(@links, head, slot - 1)
    }
  }

  inline fn place_in(self, table: Table, slot: Slot) -> Size {
    claim result == if slot < @depth { @content(table, slot) } else { nowhere }

    if slot >= @depth { return nowhere }
    var place = u16.wrap(@heads[table] >> (slot % 4 * 16))
    prove place == quarter(@heads[table], slot % 4)
    for _step in 0..slot / 4 {
      invariant place < @unused and place == @content(table, slot % 4 + 4 * _step)

      place = @links[place]
    }

    place
  }
}
