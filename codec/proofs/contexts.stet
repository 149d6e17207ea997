part of contexts

pub proof fn opening_keeps_current<T: Places>(
  before: T,
  after: T,
  table: Table,
  text: [u8],
  at: Int,
) {
  require is_current(before, text, at), has_opened(before, after, table)

  about is_current(before, text, at), has_opened(before, after, table)
  claim is_current(after, text, at)
}

pub proof fn adding_keeps_current<T: Places>(
  before: T,
  after: T,
  table: Table,
  text: [u8],
  at: Int,
) {
  require is_current(before, text, at), has_added(before, after, table, at), at < text.size
  require table == table_before(text, at), before.is_opened(table)

  about is_current(before, text, at), has_added(before, after, table, at)
  claim is_current(after, text, at + 1)
}

pub proof fn opening_keeps_depth<T: Places>(before: T, after: T, table: Table) {
  require has_opened(before, after, table)

  about has_opened(before, after, table)
  claim after.slot_count() == before.slot_count() and after.is_opened(table)
}

pub proof fn adding_keeps_depth<T: Places>(before: T, after: T, table: Table, place: Int) {
  require has_added(before, after, table, place)

  about has_added(before, after, table, place)
  claim after.slot_count() == before.slot_count()
}

pub proof fn earlier_is_open<T: Places>(tables: T, text: [u8], end: Int, place: Int) {
  require is_current(tables, text, end), context_size <= place < end
  claim tables.is_opened(table_before(text, place))
}

pub proof fn slot_is_latest<T: Places>(tables: T, text: [u8], end: Int, table: Table, slot: Int) {
  require is_current(tables, text, end), 0 <= slot < tables.slot_count()
  claim max(tables.content(table, slot), 1) == max(latest(text, end, table, slot), 1)
  claim context_size <= end <= text.size
}

pub spec fn agree_before(a: [u8], b: [u8], end: Int) -> Bool {
  end <= a.size and end <= b.size and every i in 0..end { a[i] == b[i] }
}

pub proof fn latest_ignores_later_text(a: [u8], b: [u8], end: Int, table: Table, slot: Int) {
  require agree_before(a, b, end)
  decreases max(end, 0)
  claim latest(a, end, table, slot) == latest(b, end, table, slot)

  if end > context_size {
    latest_ignores_later_text(a, b, end - 1, table, slot)
    latest_ignores_later_text(a, b, end - 1, table, slot - 1)
  }
}

pub proof fn later_text_is_ignored<T: Places>(tables: T, before: [u8], after: [u8], end: Int) {
  require is_current(tables, before, end), agree_before(before, after, end)
  claim is_current(tables, after, end)

  prove every place in context_size..end {
    context_before(after, place) == context_before(before, place)
  }

  prove every table in 0..table_count {
    every slot in 0..tables.slot_count() {
      latest(before, end, table, slot) == latest(after, end, table, slot)
    }
  } by {
    latest_ignores_later_text(before, after, end, table, slot)
  }
}

pub proof fn latest_after_drop(text: [u8], count: Int, end: Int, table: Table, slot: Int) {
  require 0 <= count <= text.size, end <= text.size
  decreases max(end, 0)
  claim max(latest(text[count..], end - count, table, slot), 1)
    == max(latest(text, end, table, slot) - count, 1)

  if end - count > context_size {
    latest_after_drop(text, count, end - 1, table, slot)
    latest_after_drop(text, count, end - 1, table, slot - 1)
  }
}

pub proof fn dropping_keeps_current<T: Places>(
  before: T,
  after: T,
  text: [u8],
  end: Int,
  count: Int,
) {
  require is_current(before, text, end),
    0 <= count <= end - context_size,
    has_dropped(before, after, count)
  claim end <= text.size and is_current(after, text[count..], end - count)

  prove every table in 0..table_count {
    every slot in 0..after.slot_count() {
      max(after.content(table, slot), 1) == max(latest(text[count..], end - count, table, slot), 1)
    }
  } by {
    latest_after_drop(text, count, end, table, slot)
  }
}

// A table's slots are in use from the first on.
pub proof fn later_slot_is_older(text: [u8], end: Int, table: Table, slot: Int, later: Int) {
  require 0 <= slot <= later
  decreases max(end, 0)
  claim latest(text, end, table, later) <= latest(text, end, table, slot)

  if end > context_size {
    later_slot_is_older(text, end - 1, table, slot, later)
    if slot > 0 {
      later_slot_is_older(text, end - 1, table, slot - 1, later - 1)
    }
  }
}

pub proof fn slot_is_used(text: [u8], end: Int, table: Table, slot: Int) {
  require slot >= 0
  decreases max(end, 0)
  claim (latest(text, end, table, slot) != nowhere) == (slot < uses(text, end, table))

  if end > context_size {
    slot_is_used(text, end - 1, table, slot)
    if slot > 0 { slot_is_used(text, end - 1, table, slot - 1) }
  }
}

pub proof fn uses_grow(text: [u8], start: Int, end: Int, table: Table) {
  require start <= end
  decreases end - start
  claim uses(text, start, table) <= uses(text, end, table)

  if start < end { uses_grow(text, start, end - 1, table) }
}
