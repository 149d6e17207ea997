part of prepared

// Whether these are all of a table's places before `end`, oldest first.
spec fn is_history(places: [u32], text: [u8], end: Int, table: Table) -> Bool {
  places.size == uses(text, end, table)
    and every i in 0..places.size { places[i] == latest(text, end, table, places.size - 1 - i) }
}

proof fn row_ignores_later_text(row: Row, a: [u8], b: [u8], size: Int, end: Int, table: Table) {
  require row.is_of(a, end, table),
    agree_before(a, b, size),
    end == max(size - 2, context_size) <= size
  claim row.is_of(b, end, table)

  prove every slot in 0..row.places.size {
    row.places[slot] == latest(b, end, table, slot)
      and row.tags[slot] == tag_of(b, row.places[slot])
  } by {
    contexts.latest_ignores_later_text(a, b, end, table, slot)
    tables.same_bytes_same_tag(a, row.places[slot], b, row.places[slot])
  }
}

// The rows are right for any text that starts with their sample.
pub proof fn rows_suit(prepared: Prepared, text: [u8]) {
  require prepared.starts(text)
  claim every table in 0..table_count {
    row = prepared.rows[table]
    row.is_of(text, prepared.end, table)
      and row.tags.size == row.places.size == min(uses(text, prepared.end, table), max_depth)
  } by {
    size = context_size + prepared.bytes.size
    row_ignores_later_text(
      prepared.rows[table],
      [0, 0] + prepared.bytes,
      text,
      size,
      prepared.end,
      table,
    )
  }
}

pub proof fn places_are_latest(prepared: Prepared, text: [u8]) {
  require prepared.starts(text)
  claim every table in 0..table_count {
    every slot in 0..max_depth {
      prepared.place_in(table, slot) == latest(text, prepared.end, table, slot)
    }
  } by {
    rows_suit(prepared, text)
    contexts.slot_is_used(text, prepared.end, table, slot)
  }
}
