// What the tables are made of. A context is two bytes, and contexts share 4096 tables by a hash. A
// table has the latest places that followed its contexts.

part proofs/contexts

import ./tokens { Slot, max_depth }

pub const context_size = 2

// The earlier of the two bytes is the low one.
pub type Context = u16

// An index into the window's text. No text is at `nowhere`, which is what an unused slot has.
pub type Place = Int where 0 <= it < 1 << 24
pub const nowhere = 0

pub type Depth = Int where 16 <= it <= max_depth and it.is_power_of_two()

const table_bits = 12
pub const table_count = 1 << table_bits

pub inline fn context_at(text: [u8], place: Size) -> Context {
  claim context_size <= place <= text.size and result == context_before(text, place)

  text.load_le16(place - context_size)
}

pub type Table = Int where 0 <= it < table_count

// What a reader needs of its tables.
pub trait Places {
  spec slot_count(self) -> Int

  // The place that a slot has.
  spec content(self, table: Table, slot: Int) -> Int

  spec is_opened(self, table: Table) -> Bool

  // Whether any tables could take the places in `start..end`, in that order.
  spec has_room(self, start: Int, end: Int) -> Bool

  // A table has to be open before a place is added to it. That's a separate step since most places
  // are inside copies, where every context has come before.
  open(edit self, table: Table)
    claim never panics
    claim has_opened(old self, self, table)
    claim every start: Place {
      every end: Place {
        if (old self).has_room(start, end) { @has_room(start, end) }
      }
    }

  add(edit self, table: Table, place: Place)
    proved require @is_opened(table) and @has_room(place, place + 1)
    claim never panics
    claim has_added(old self, self, table, place)
    claim every end: Place {
      if (old self).has_room(place, end) { @has_room(place + 1, end) }
    }

  place_in(self, table: Table, slot: Slot) -> Size
    proved require any start: Place { @has_room(start, start) }
    claim never panics
    claim result == if slot < @slot_count() { @content(table, slot) } else { nowhere }
}

pub spec fn is_empty<T: Places>(tables: T) -> Bool {
  every table in 0..table_count {
    every slot in 0..tables.slot_count() { tables.content(table, slot) == nowhere }
  }
}

// The table is open, and no slot has changed.
pub spec fn has_opened<T: Places>(before: T, after: T, table: Table) -> Bool {
  opaque
  after.slot_count() == before.slot_count()
    and after.is_opened(table)
    and every other in 0..table_count {
      (after.is_opened(other) or not before.is_opened(other))
        and every slot in 0..after.slot_count() {
          after.content(other, slot) == before.content(other, slot)
        }
    }
}

// `place` is slot 0 of the table. Its other slots have moved up, and the last is forgotten.
pub spec fn has_added<T: Places>(before: T, after: T, table: Table, place: Int) -> Bool {
  opaque
  after.slot_count() == before.slot_count() and every other in 0..table_count {
    after.is_opened(other) == before.is_opened(other) and every slot in 0..after.slot_count() {
      after.content(other, slot)
        == if other != table {
          before.content(other, slot)
        } else if slot == 0 {
          place
        } else {
          before.content(other, slot - 1)
        }
    }
  }
}

// Each place has moved down by `count`, or become nowhere.
pub spec fn has_dropped<T: Places>(before: T, after: T, count: Int) -> Bool {
  after.slot_count() == before.slot_count() and every table in 0..table_count {
    after.is_opened(table) == before.is_opened(table) and every slot in 0..after.slot_count() {
      after.content(table, slot) == max(before.content(table, slot) - count, nowhere)
    }
  }
}

pub inline fn table_of(context: Context) -> Table {
  Int((u32(context) *% 0x9e37_79b1) >> (32 - table_bits))
}

pub spec fn context_before(text: [u8], place: Int) -> Context {
  u16(text.get(place - 2) else 0) + 256 * u16(text.get(place - 1) else 0)
}

pub spec fn table_before(text: [u8], place: Int) -> Table { table_of(context_before(text, place)) }

// What FORMAT.md says a slot has, once every place before `end` has been recorded.
pub spec fn latest(text: [u8], end: Int, table: Table, slot: Int) -> Int {
  decreases max(end, 0)
  claim result == nowhere or (context_size <= result < end and table_before(text, result) == table)

  place = end - 1
  if place < context_size { return nowhere }
  if table_before(text, place) != table { return latest(text, place, table, slot) }
  if slot == 0 { place } else { latest(text, place, table, slot - 1) }
}

// How many of the places before `end` go in this table.
pub spec fn uses(text: [u8], end: Int, table: Table) -> Int {
  decreases max(end, 0)
  claim 0 <= result <= max(end, 0)

  if end <= context_size { return 0 }
  uses(text, end - 1, table) + Int(table_before(text, end - 1) == table)
}

// Whether every slot has what `latest` says. When text is dropped, a place can be left inside the
// first context, and that counts as nowhere.
pub spec fn is_current<T: Places>(tables: T, text: [u8], end: Int) -> Bool {
  opaque
  context_size <= end <= text.size
    and (every place in context_size..end { tables.is_opened(table_before(text, place)) })
    and every table in 0..table_count {
      every slot in 0..tables.slot_count() {
        max(tables.content(table, slot), 1) == max(latest(text, end, table, slot), 1)
      }
    }
}
