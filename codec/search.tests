import ./range_coder { Writer }
import ./tokens { Model, Slot, new_model }

// Searches at the start of `rest`, after `earlier`.
fn search(
  earlier: [u8],
  rest: [u8],
  window_size: Int = 1000,
  model: Box<Model> = new_model(),
) -> Match? {
  var tables = Tables.new(32)
  text = concat([[u8(0); context_size], earlier, rest, [u8(0); margin]])
  at = context_size + earlier.size
  for place in context_size..at {
    table = table_of(context_at(text, place))
    tables.open(table)
    tables.record(table, place, tag_at(text, place))
  }

  block = Block { start: at, end: at + rest.size, window_size }
  best_copy(block, text, tables, model.slot_odds().costs(), at)?.best
}

fn model_that_favors(slot: Slot) -> Box<Model> {
  var model = new_model(), kinds = Writer.new(), details = Writer.new()
  for _ in 0..8 {
    model.write(:copy_of(Match { slot, length: 3 }), 0, edit kinds, edit details)
  }

  model
}

test "a longer match wins over a nearer one" {
  expect search("<p>lecture <p>lector <p>", "lecture") == Match { slot: 1, length: 7 }
}

test "text that followed other bytes isn't a match" {
  expect search("a lecture, the ", "lecture") is none
}

test "text that followed other bytes isn't a match, even if it has the same table and tag" {
  // Only 1 pair in 256 that shares a table has the same tag, so the tag is planted.
  var tables = Tables.new(16)
  text = concat([[u8(0); context_size], "a lecture, the lecture", [u8(0); margin]])
  (source, at) = (context_size + 2, context_size + 15)
  table = table_of(context_at(text, at))
  tables.open(table)
  tables.record(table, source, tag_at(text, at))
  block = Block { start: at, end: at + 7, window_size: 1000 }
  expect best_copy(block, text, tables, new_model().slot_odds().costs(), at) is none
}

test "between equal matches, the cheaper slot wins, whether it's newer or older" {
  earlier = "<p>seminar 1<p>seminar 2<p>seminar 3<p>"
  slot = each(0, 1, 2)
  expect search(earlier, "seminar 4", model: model_that_favors(slot)) == Match { slot, length: 8 }
}

test "between equal matches that cost the same, the newer wins" {
  expect search("<p>seminar 1<p>seminar 2<p>", "seminar 4") == Match { slot: 0, length: 8 }
}

test "a match can start at the window's first byte, but not before it" {
  earlier = "<p>seminar, and then<p>"
  expect search(earlier, "seminar", window_size: 20) == Match { slot: 0, length: 7 }
  expect search(earlier, "seminar", window_size: 19) is none
}

test "a match stops at the end, though the zeros after it would match too" {
  length = each(3..140)
  expect search([u8(0); 30], List.filled(length, u8(0))) == Match { slot: 0, length }
}

test "a match stops at the longest that a token can hold" {
  expect search("aaaa", "a".repeat(5000))?.length == max_length
}
