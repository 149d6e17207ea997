// What the tables are made of. A context is two bytes, and contexts share 4096 tables by a hash. A
// table has the latest places that followed its contexts.

import ./tokens { Slot, max_depth }

pub const context_size = 2

// The earlier of the two bytes is the low one.
pub type Context = u16

// An index into the window's text. No text is at `nowhere`, which is what an unused slot has.
pub type Place = Int where 0 <= it < 1 << 24
pub const nowhere = 0

pub type Depth = Int where 16 <= it <= max_depth and it.is_power_of_two()

const table_bits = 12
pub const table_count = 1 << table_bits

pub inline fn context_at(text: [u8], place: Size) -> Context {
  text.load_le16(place - context_size)
}

pub type Table = Int where 0 <= it < table_count

// What a reader needs of its tables.
pub trait Places {
  // A table has to be open before a place is added to it. That's a separate step since most places
  // are inside copies, where every context has come before.
  open(edit self, table: Table)

  // Makes `place` slot 0 of the table. The other slots move up, and the last is forgotten.
  add(edit self, table: Table, place: Place)

  place_in(self, table: Table, slot: Slot) -> Size
}

pub inline fn table_of(context: Context) -> Table {
  Int((u32(context) *% 0x9e37_79b1) >> (32 - table_bits))
}
