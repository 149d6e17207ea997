// A sample, with the work that every stream would otherwise repeat.

import ./contexts { Place, Table, context_at, context_size, latest, nowhere, table_count, table_of }
import ./frame { Label }
import ./tables { tag_at }
import ./tokens { max_depth, min_length }

pub const max_size = 1 << 20

// One table's places from slot 0 on, and their tags. It's as deep as any level's, and a shallower
// level's table is just its first slots. A place counts the two zeros that come before the sample.
pub data Row { places: List<u32>, tags: List<u8> }

// The rows have the places before `end`. Each stream records the sample's last two places for
// itself, since their tags depend on its text.
pub type Prepared {
  pub readonly bytes: List<u8>,
  pub readonly label: Label,
  pub readonly end: Place,
  pub readonly rows: List<Row>,
}
  claim 1 <= @bytes.size <= max_size and @label == frame.label_for(@bytes)
  claim @rows.size == table_count

pub fn Prepared.new(bytes: [u8]) -> Prepared {
  require 1 <= bytes.size <= max_size
  claim result.bytes == bytes

  // A tag is read as a whole word.
  text = concat([[u8(0); context_size], bytes, [u8(0); 8]])
  end = context_size + max(bytes.size - (min_length - 1), 0)
  var oldest_first = List.filled(table_count, List<u32>())
  for place in context_size..end {
    oldest_first[table_of(context_at(text, place))].push(u32(place))
  }

  rows = oldest_first.map(all => {
    places = all.last_items(max_depth).reversed()
    Row { tags: places.map(place => tag_at(text, place)), places }
  })

  Prepared { bytes, label: Label.of(bytes), end, rows }
}

pub fn Prepared.unrecorded_size(self) -> Size { context_size + @bytes.size - @end }

pub inline fn Prepared.place_in(self, table: Table, slot: Size) -> Size {
  @rows[table].places.get(slot) else nowhere
}

pub fn bytes_of(sample: Frozen<Prepared>?) -> [u8] {
  if sample is some(prepared) { prepared.bytes } else { [] }
}
