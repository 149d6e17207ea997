// A sample, with the work that every stream would otherwise repeat.

part proofs/prepared

import ./contexts {
  Place, Table, agree_before, context_at, context_size, latest, nowhere, table_count, table_of,
  uses,
}
import ./frame { Label }
import ./tables { tag_at, tag_of }
import ./tokens { max_depth, min_length }

pub const max_size = 1 << 20

// One table's places from slot 0 on, and their tags. It's as deep as any level's, and a shallower
// level's table is just its first slots. A place counts the two zeros that come before the sample.
pub data Row { places: List<u32>, tags: List<u8> }

// Whether it has what FORMAT.md says this table does, once the places before `end` are recorded.
pub spec fn Row.is_of(self, text: [u8], end: Int, table: Table) -> Bool {
  opaque
  @tags.size == @places.size == min(uses(text, end, table), max_depth)
    and every slot in 0..@places.size {
      @places[slot] == latest(text, end, table, slot) and @tags[slot] == tag_of(text, @places[slot])
    }
}

// The rows have the places before `end`. Each stream records the sample's last two places for
// itself, since their tags depend on its text.
pub type Prepared {
  pub readonly bytes: List<u8>,
  pub readonly label: Label,
  pub readonly end: Place,
  pub readonly rows: List<Row>,
}
  claim 1 <= @bytes.size <= max_size and @label == frame.label_for(@bytes)
  claim @end == max(@bytes.size, context_size) and @rows.size == table_count
  claim every table in 0..table_count { @rows[table].is_of([0, 0] + @bytes, @end, table) }

// Whether a text is the two zeros, this sample and then anything.
pub spec fn Prepared.starts(self, text: [u8]) -> Bool {
  agree_before([0, 0] + @bytes, text, context_size + @bytes.size)
}

pub fn Prepared.new(bytes: [u8]) -> Prepared {
  require 1 <= bytes.size <= max_size
  claim result.bytes == bytes

  // A tag is read as a whole word.
  text = concat([[u8(0); context_size], bytes, [u8(0); 8]])
  end = context_size + max(bytes.size - (min_length - 1), 0)
  var oldest_first = List.filled(table_count, List<u32>())
  for place in context_size..end {
    invariant every table in 0..table_count { is_history(oldest_first[table], text, place, table) }

    oldest_first[table_of(context_at(text, place))].push(u32(place))
  }

  rows = oldest_first.map(places => Row.of(places, text))
  prove every table in 0..table_count { rows[table].is_of([0, 0] + bytes, end, table) } by {
    row_ignores_later_text(rows[table], text, [0, 0] + bytes, context_size + bytes.size, end, table)
  }

  Prepared { bytes, label: Label.of(bytes), end, rows }
}

fn Row.of(oldest_first: [u32], text: [u8]) -> Row {
  claim every end: Place {
    every table in 0..table_count {
      if is_history(oldest_first, text, end, table) { result.is_of(text, end, table) }
    }
  }

  places = oldest_first.last_items(max_depth).reversed()
  Row { tags: places.map(place => tag_at(text, place)), places }
}

pub fn Prepared.unrecorded_size(self) -> Size { context_size + @bytes.size - @end }

pub inline fn Prepared.place_in(self, table: Table, slot: Size) -> Size {
  @rows[table].places.get(slot) else nowhere
}

pub fn bytes_of(maybe_prepared: Frozen<Prepared>?) -> [u8] {
  if maybe_prepared is some(prepared) { prepared.bytes } else { [] }
}
