// A sample, with the work that every stream would otherwise repeat.

import ./contexts { Table, context_at, context_size, latest, nowhere, table_count, table_of }
import ./frame { Label }
import ./tokens { max_depth }

pub const max_size = 1 << 20

// `tables` has each table's places, from slot 0 on, as they are at the sample's end. They're as
// deep as any level's, and a shallower level's are just their first slots. A place counts the two
// zeros that come before the sample.
pub type Prepared {
  pub readonly bytes: List<u8>,
  pub readonly label: Label,
  pub readonly tables: List<List<u32>>,
}
  claim 1 <= @bytes.size <= max_size and @label == frame.label_for(@bytes)
  claim @tables.size == table_count

pub fn Prepared.new(bytes: [u8]) -> Prepared {
  require 1 <= bytes.size <= max_size
  claim result.bytes == bytes

  text = concat([[u8(0); context_size], bytes])
  var oldest_first = List.filled(table_count, List<u32>())
  for place in context_size..text.size {
    oldest_first[table_of(context_at(text, place))].push(u32(place))
  }

  tables = oldest_first.map(places => places.last_items(max_depth).reversed())
  Prepared { bytes, label: Label.of(bytes), tables }
}

pub inline fn Prepared.place_in(self, table: Table, slot: Size) -> Size {
  @tables[table].get(slot) else nowhere
}

pub fn bytes_of(sample: Frozen<Prepared>?) -> [u8] {
  if sample is some(prepared) { prepared.bytes } else { [] }
}
