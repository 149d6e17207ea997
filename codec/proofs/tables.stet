part of tables

pub spec fn tag_of(text: [u8], place: Int) -> u8 {
  opaque
  key = Int(contexts.context_before(text, place))
    + (Int(text.get(place) else 0) << 16)
    + (Int(text.get(place + 1) else 0) << 24)
    + (Int(text.get(place + 2) else 0) << 32)
  u8(key * 0x7f_4a7c_159b % (1 << 40) / (1 << 32))
}

proof fn ignores_other_bytes(text: [u8], place: Int) {
  require context_size <= place <= text.size - 6
  claim (text.load_le64(place - context_size) *% (u64(0x7f_4a7c_159b) << 24)) >> 56
    == tag_of(text, place)

  word = text.load_le64(place - context_size)
  prove word % (1 << 40)
    == Int(contexts.context_before(text, place))
      + (Int(text[place]) << 16)
      + (Int(text[place + 1]) << 24)
      + (Int(text[place + 2]) << 32)
}

pub proof fn same_bytes_same_tag(a: [u8], a_place: Int, b: [u8], b_place: Int) {
  require contexts.context_before(a, a_place) == contexts.context_before(b, b_place)
  require a.get(a_place) == b.get(b_place),
    a.get(a_place + 1) == b.get(b_place + 1),
    a.get(a_place + 2) == b.get(b_place + 2)
  claim tag_of(a, a_place) == tag_of(b, b_place)
}

proof fn clears_first(mask: u64) {
  claim mask & (mask -% 1) == masks.clear_first_set_bit(mask)
  claim mask.trailing_zeros() == masks.first_set_bit(mask)
}

pub spec fn Tables.is_blank(self) -> Bool {
  contexts.is_empty(@rings)
    and @rings.is_unused()
    and every place in @rings.places { place == nowhere }
}

pub spec fn have_opened(before: Tables, after: Tables, table: Table) -> Bool {
  opaque
  contexts.has_opened(before.rings, after.rings, table)
    and keep_indexes(before.rings, after.rings)
    and after.tags.size >= before.tags.size
    and (every other in 0..table_count {
      after.rings.room_in(other) == before.rings.room_in(other)
        and after.rings.is_unfilled(other) == before.rings.is_unfilled(other)
    })
    and (every index in 0..before.tags.size { after.tags[index] == before.tags[index] })
    and every index in 0..after.tags.size {
      after.rings.places[index] == (before.rings.places.get(index) else nowhere)
    }
}

pub spec fn have_stored(
  before: Tables,
  after: Tables,
  table: Table,
  place: Place,
  tag: u8,
) -> Bool {
  opaque
  index = after.rings.index_of(table, 0)
  contexts.has_added(before.rings, after.rings, table, place)
    and keep_indexes(before.rings, after.rings)
    and before.rings.is_opened(table)
    and 0 <= index < before.tags.size
    and after.rings.owns(table, index)
    and after.rings.places == before.rings.places.with_item_at(index, u32(place))
    and after.tags == before.tags.with_item_at(index, tag)
    and every other in 0..table_count {
      after.rings.room_in(other)
        == before.rings.room_in(other).map(room => room - Int(other == table))
    }
}

pub spec fn have_dropped(before: Tables, after: Tables, count: Int) -> Bool {
  contexts.has_dropped(before.rings, after.rings, count)
    and keep_indexes(before.rings, after.rings)
    and after.tags == before.tags
    and after.rings.is_uncut() == before.rings.is_uncut()
    and every index in 0..after.tags.size {
      after.rings.places[index] == max(before.rings.places[index] - count, nowhere)
    }
}

spec fn keep_indexes(before: Rings, after: Rings) -> Bool {
  every table in 0..table_count {
    every index in 0..before.places.size {
      if before.owns(table, index) { after.owns(table, index) }
    }
  }
}

// Whether the tables before `next` have the places before `end`, and the rest are as they were at
// first.
spec fn is_loaded_to(first: Tables, tables: Tables, text: [u8], end: Int, next: Int) -> Bool {
  opaque
  rings = tables.rings
  rings.slot_count() == first.rings.slot_count()
    and (every index in 0..tables.tags.size { tables.is_filed(text, end, index) })
    and (every table in 0..table_count {
      every slot in 0..rings.slot_count() {
        rings.content(table, slot)
          == if table < next { latest(text, end, table, slot) } else { nowhere }
      }
    })
    and every table in 0..table_count {
      count = if table < next { min(uses(text, end, table), rings.slot_count()) } else { 0 }
      (if count == 0 { rings.is_unfilled(table) } else { rings.is_opened(table) })
        and rings.room_in(table) == first.rings.room_in(table).map(room => room - count)
    }
}

// `places` is slots 0 on of a table that had none, and they have these tags.
spec fn have_filled(
  before: Tables,
  after: Tables,
  table: Table,
  places: [u32],
  tags: [u8],
) -> Bool {
  opaque
  first = after.rings.index_of(table, 0)
  rings.has_filled(before.rings, after.rings, table, places)
    and tags.size == places.size
    and after.tags.size == before.tags.size
    and every index in 0..after.tags.size {
      after.tags[index]
        == if first <= index < first + tags.size { tags[index - first] } else { before.tags[index] }
    }
}

proof fn opening_keeps_loaded(
  first: Tables,
  before: Tables,
  after: Tables,
  text: [u8],
  end: Int,
  table: Table,
) {
  require is_loaded_to(first, before, text, end, table), have_opened(before, after, table), end > 0
  claim is_loaded_to(first, after, text, end, table)
  claim after.rings.is_opened(table) and after.rings.is_unfilled(table)
  claim after.rings.room_in(table) == first.rings.room_in(table)
  claim after.rings.slot_count() == first.rings.slot_count()
}

proof fn filling_keeps(
  first: Tables,
  before: Tables,
  after: Tables,
  text: [u8],
  end: Int,
  table: Table,
  row: Row,
  count: Int,
) {
  require is_loaded_to(first, before, text, end, table), row.is_of(text, end, table)
  require row.tags.size == row.places.size,
    0 < count == min(row.places.size, first.rings.slot_count())
  require have_filled(before, after, table, row.places[..count], row.tags[..count])
  require end + min_length - 1 <= text.size
  claim is_loaded_to(first, after, text, end, table + 1)

  prove every slot in 0..first.rings.slot_count() {
    (latest(text, end, table, slot) != nowhere) == (slot < count)
  } by {
    contexts.slot_is_used(text, end, table, slot)
  }

  prove every index in 0..after.tags.size { after.is_filed(text, end, index) }
}

proof fn loading_ends(first: Tables, tables: Tables, text: [u8], end: Int, last: Int) {
  require is_loaded_to(first, tables, text, end, table_count), context_size <= end <= text.size
  require first.have_room_for(text, context_size, last)
  claim tables.have_recorded(text, end) and tables.have_room_for(text, end, last)
  claim tables.rings.slot_count() == first.rings.slot_count()
    and tables.rings.is_uncut() == first.rings.is_uncut()
}

pub proof fn start_blank(tables: Tables, text: [u8]) {
  require tables.is_blank(), text.size >= context_size
  claim tables.have_recorded(text, context_size)
}

pub proof fn uncut_have_room(tables: Tables, text: [u8], start: Int, end: Int) {
  require tables.rings.is_uncut()
  claim tables.have_room_for(text, start, end)
}

pub proof fn next_place_fits(tables: Tables, text: [u8], at: Int, end: Int) {
  require tables.have_room_for(text, at, end), context_size <= at < end
  claim tables.rings.room_in(table_before(text, at)) != 0
}

pub proof fn opening_keeps(
  before: Tables,
  after: Tables,
  table: Table,
  text: [u8],
  at: Int,
  end: Int,
) {
  require have_opened(before, after, table),
    before.have_recorded(text, at),
    before.have_room_for(text, at, end)
  claim after.have_recorded(text, at)
    and after.have_room_for(text, at, end)
    and after.rings.is_opened(table)
  claim after.rings.slot_count() == before.rings.slot_count()
    and after.rings.is_uncut() == before.rings.is_uncut()
}

pub proof fn storing_keeps(before: Tables, after: Tables, text: [u8], at: Place, end: Int) {
  require have_stored(before, after, table_before(text, at), at, tag_of(text, at)),
    at + min_length <= text.size
  require before.have_recorded(text, at), before.have_room_for(text, at, end)
  claim after.have_recorded(text, at + 1) and after.have_room_for(text, at + 1, end)
  claim after.rings.slot_count() == before.rings.slot_count()
    and after.rings.is_uncut() == before.rings.is_uncut()

  unfold before.have_recorded(text, at)
}

pub proof fn dropping_keeps(before: Tables, after: Tables, text: [u8], at: Int, count: Int) {
  require have_dropped(before, after, count),
    before.have_recorded(text, at),
    0 <= count <= at - context_size
  claim at <= text.size and after.have_recorded(text[count..], at - count)

  unfold before.have_recorded(text, at)
  contexts.dropping_keeps_current(before.rings, after.rings, text, at, count)
}

// A tag reads two bytes past the last place.
pub proof fn later_text_is_ignored(tables: Tables, before: [u8], after: [u8], at: Int) {
  require tables.have_recorded(before, at), agree_before(before, after, min(at + 2, before.size))
  claim tables.have_recorded(after, at)

  contexts.later_text_is_ignored(tables.rings, before, after, at)
}

pub proof fn room_ignores_later_text(
  tables: Tables,
  before: [u8],
  after: [u8],
  start: Int,
  end: Int,
) {
  require tables.have_room_for(before, start, end), start <= end, agree_before(before, after, end)
  claim tables.have_room_for(after, start, end)

  prove every table in 0..table_count {
    uses(before, start, table) == uses(after, start, table)
      and uses(before, end, table) == uses(after, end, table)
  }
}

pub proof fn index_is_filed(tables: Tables, text: [u8], at: Int, index: Int) {
  require tables.have_recorded(text, at), 0 <= index < tables.rings.places.size
  claim is_current(tables.rings, text, at) and tables.is_filed(text, at, index)
}
