// Codes each block of text as tokens. The window, the tables and the odds carry over between
// blocks.
//
// Both ends keep to one order at each place: they look in its context's table first, and then
// record the place there. They record every place, whether it's a literal, in a copy or stored.

import ./contexts { Depth, Place, context_at }
import ./range_coder { Writer }
import ./search { Found, best_copy, lookahead, tag_at }
import ./tables { Tables }
import ./tokens { Model, new_model }
import ./window { Window, WindowSize }

pub data BlockWriter { window: Window, tables: Tables, model: Box<Model> }

pub fn BlockWriter.new(window_size: WindowSize, depth: Depth) -> BlockWriter {
  BlockWriter { window: Window.new(window_size), tables: Tables.new(depth), model: new_model() }
}

// A block that tokens wouldn't shrink is stored. It has no kinds, and its details are its text.
pub data Payload { kinds: List<u8>, details: List<u8> }

// Codes the next `size` bytes of the window's text.
pub fn BlockWriter.encode(edit self, size: Size) -> Payload {
  require @window.at + size + lookahead <= @window.text.size

  if @window.slide(@tables.size()) is some(count) { @tables.drop_text(count) }
  start = @window.at
  payload = write_tokens(edit @window, edit @tables, edit @model, start + size)
  if payload.kinds.size + payload.details.size < size { return payload }

  // The reader won't see the tokens that these odds learned from, so both ends start again.
  @model = new_model()
  Payload { kinds: [], details: @window.text[start..start + size] }
}

simd fn write_tokens(
  edit window: Window,
  edit tables: Tables,
  edit model: Model,
  end: Place,
) -> Payload {
  var kinds = Writer.new(), details = Writer.new()
  var at = window.at, found: Found? = none, costs = model.slot_costs()
  while at < end {
    tables.prefetch(context_at(window.text, at + 1))
    if found is none { found = best_copy(window, tables, costs, at, end) }
    record_tagged(edit tables, window.text, at)

    // A copy is put off by one literal if that leads to a better one. A literal doesn't change what
    // slots cost, so that one is still the best when its turn comes.
    better = if found is some(here) {
      best_copy(window, tables, costs, at + 1, end, here.gain)
    } else {
      none
    }

    before = window.text[at - 1]
    if better is none and found is some(here) {
      model.write(:copy_of(here.best), before, edit kinds, edit details)
      costs = model.slot_costs()
      tables.prefetch(context_at(window.text, at + here.best.length))
      for place in at + 1..at + here.best.length { record_tagged(edit tables, window.text, place) }
      at += here.best.length
      found = none
    } else {
      model.write(:literal(window.text[at]), before, edit kinds, edit details)
      at += 1
      found = better
    }
  }

  window.at = end
  Payload { kinds: kinds.finish(), details: details.finish() }
}

inline fn record_tagged(edit tables: Tables, text: [u8], place: Place) {
  tables.record(context_at(text, place), place, tag_at(text, place))
}
