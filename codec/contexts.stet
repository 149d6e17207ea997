// What the tables are made of. A context is two bytes, and contexts share 4096 tables by a hash. A
// table has the latest places that followed its contexts.

import ./tokens { max_depth }

pub const context_size = 2

// The earlier of the two bytes is the low one.
pub type Context = u16

// An index into the window's text. No text is at `nowhere`, which is what an unused slot has.
pub type Place = Int where 0 <= it < 1 << 24
pub const nowhere = 0

pub type Depth = Int where 16 <= it <= max_depth and it.is_power_of_two()

const table_bits = 12
pub const table_count = 1 << table_bits

pub inline fn context_at(text: [u8], place: Size) -> Context {
  text.load_le16(place - context_size)
}

pub type Table = Int where 0 <= it < table_count

const multiplier = 0x9e37_79b1

pub inline fn table_of(context: Context) -> Table {
  Int((u32(context) *% multiplier) >> (32 - table_bits))
}

// How many places `each_table` hashes at once. It may read that far past the last one.
pub const row_size = 32

// Calls `visit(i, table)` with the table of place `first + i`, for each `i` below `count`.
pub inline fn each_table(text: [u8], first: Size, count: Size, visit: fn(Size, Table)) {
  var done: Size = 0
  while done < count {
    bytes = text[first + done - context_size..first + done + row_size - 1]
    var earlier = [u16(0); row_size], later = [u16(0); row_size], tables = [u16(0); row_size]
    for k in 0..row_size { earlier[k] = bytes[k] }
    for k in 0..row_size { later[k] = u16(bytes[k + 1]) << 8 }

    // This is `table_of` in 16-bit lanes, which only works out the top half of the product.
    for k in 0..row_size {
      context = earlier[k] | later[k]
      carried = u16((u32(context) * (multiplier & 0xffff)) >> 16)
      tables[k] = (carried +% context *% (multiplier >> 16)) >> (16 - table_bits)
    }

    for k in 0..min(row_size, count - done) { visit(done + k, tables[k]) }
    done += row_size
  }
}
