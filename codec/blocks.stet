// Codes one block of text as tokens, and back. The window and the odds carry over between blocks.
//
// Both ends keep to one order at each place: they look in its context's table first, and then
// record the place there. They record every place, whether it's a literal, in a copy or stored.

import ./range_coder { Invalid, Reader, Writer, padded }
import ./search { Found, best_copy, byte_value, lookahead, tag_at }
import ./tables { Context, Depth, Place }
import ./tokens { Match, Model, new_model }
import ./window { Window, WindowSize }

// What a writer and a reader both keep, and keep alike.
pub data State { window: Window, model: Box<Model> }

pub fn State.new(window_size: WindowSize, depth: Depth) -> State {
  State { window: Window.new(window_size, depth), model: new_model() }
}

// A block that tokens wouldn't shrink is stored. It has no kinds, and its details are its text.
pub data Payload { kinds: List<u8>, details: List<u8> }

// Codes the next `size` bytes of the window's text.
pub fn State.encode(edit self, size: Size) -> Payload {
  require @window.at + size + lookahead <= @window.text.size

  start = @window.at
  payload = write_tokens(edit @window, edit @model, start + size)
  if payload.kinds.size + payload.details.size < size { return payload }

  // The reader won't see the tokens that these odds learned from, so both ends start again.
  @model = new_model()
  Payload { kinds: [], details: @window.text[start..start + size] }
}

// Adds a block's `size` bytes to the window's text. After a failure, the state is of no more use.
pub fn State.decode(edit self, size: Size, kinds: [u8], details: [u8]) fails Invalid {
  require @window.at == @window.text.size

  if kinds.is_empty() {
    if details.size != size { fail Invalid {} }
    add_stored(edit @window, details)
    @model = new_model()
  } else {
    @window.text.grow_by(size, 0)
    read_tokens(edit @window, edit @model, padded(kinds), padded(details))
  }
}

simd fn write_tokens(edit window: Window, edit model: Model, end: Place) -> Payload {
  var kinds = Writer.new(), details = Writer.new()
  var at = window.at, found: Found? = none, costs = model.slot_costs()
  while at < end {
    window.tables.prefetch(window.context_at(at + 1))
    if found is none { found = best_copy(window, costs, at, end) }
    record_tagged(edit window, at)

    // A copy is put off by one literal if that leads to a better one. A literal doesn't change what
    // slots cost, so that one is still the best when its turn comes.
    better = if found is some(here) {
      best_copy(window, costs, at + 1, end, here.gain)
    } else {
      none
    }

    before = window.text[at - 1]
    if better is none and found is some(here) {
      model.write(:copy_of(here.best), before, edit kinds, edit details)
      costs = model.slot_costs()
      window.tables.prefetch(window.context_at(at + here.best.length))
      for place in at + 1..at + here.best.length { record_tagged(edit window, place) }
      at += here.best.length
      found = none
    } else {
      model.write(:literal(window.text[at]), before, edit kinds, edit details)
      at += 1
      found = better
    }
  }

  window.at = end
  Payload { kinds: kinds.finish(), details: details.finish() }
}

inline fn record_tagged(edit window: Window, place: Place) {
  window.tables.record(window.context_at(place), place, tag_at(window.text, place))
}

// Fills in the window's text from `at` to its end.
simd fn read_tokens(edit window: Window, edit model: Model, kind_bytes: [u8], detail_bytes: [u8])
    fails Invalid {
  var kinds = Reader.new(kind_bytes), details = Reader.new(detail_bytes)
  var at = window.at, context = window.context_at(window.at)
  end = window.text.size
  while at < end {
    match model.read(u8(context >> 8), edit kinds, edit details) {
      :literal(byte) => {
        put_byte(edit window, at, byte, edit context)
        at += 1
      }
      :copy_of(Match { slot, length }) => {
        source = window.tables.place_in(context, slot)
        if source < window.oldest_for(at) or length > end - at { fail Invalid {} }

        // Each place has to be recorded anyway, and going a byte at a time lets a copy overlap
        // itself.
        for i in 0..length {
          put_byte(edit window, at + i, window.text[source + i], edit context)
        }

        at += length
      }
    }
  }

  if not (kinds.is_at_end() and details.is_at_end()) { fail Invalid {} }
  window.at = end
}

// The context is kept in a variable, since loading two bytes that were just stored singly is slow.
inline fn put_byte(edit window: Window, place: Place, byte: u8, edit context: Context) {
  window.tables.record(context, place)
  window.text[place] = byte
  context = (context >> 8) | (u16(byte) << 8)
}

fn add_stored(edit window: Window, bytes: [u8]) {
  window.text.extend(bytes)
  for place in window.at..window.text.size { window.tables.record(window.context_at(place), place) }
  window.at = window.text.size
}
