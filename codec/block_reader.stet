// Turns each block back into text. The window, the tables and the odds carry over between blocks.
//
// It keeps to the writer's order at each place: it looks in the context's table first, and then
// records the place there. It records every place, whether it's a literal, in a copy or stored.

import ./chains { Chains, most_places }
import ./contexts { Context, Depth, Place, Places, context_at, context_size, table_of }
import ./range_coder { Invalid, Reader, padded }
import ./rings { Rings }
import ./tokens { Match, Model, new_model }
import ./window { Block, Window, WindowSize, oldest_for }

pub type Tables = short(Chains) | long(Rings)

pub data BlockReader { window: Window, tables: Tables, model: Box<Model> }

// Pass `whole_size` if it's known how much text there will be.
pub fn BlockReader.new(
  window_size: WindowSize,
  depth: Depth,
  whole_size: Size? = none,
) -> BlockReader {
  tables: Tables = if whole_size is some(size) and context_size + size <= most_places {
    :short(Chains.new(depth, context_size + size))
  } else {
    :long(Rings.new(depth))
  }

  BlockReader { window: Window.new(window_size), tables, model: new_model() }
}

// A copy moves this many bytes at a time, so it may write that far past its end. The compiler only
// makes a version of `read_tokens` for AVX-512, which is 15% faster, if enough of its rows are this
// wide. So look for it in `stet build -v` after a change.
const stride = 64

// Adds a block's `size` bytes to the window's text. After a failure, the reader is of no more use.
pub fn BlockReader.decode(edit self, size: Size, kinds: [u8], details: [u8]) fails Invalid {
  require @window.at == @window.text.size

  if edit @tables is :long(rings) {
    if @window.slide(rings.size()) is some(count) { rings.drop_text(count) }
    read_block(size, kinds, details, edit @window, edit rings, edit @model)
  } else if edit @tables is :short(chains) {
    read_block(size, kinds, details, edit @window, edit chains, edit @model)
  }
}

fn read_block<T: Places>(
  size: Size,
  kinds: [u8],
  details: [u8],
  edit window: Window,
  edit tables: T,
  edit model: Box<Model>,
) fails Invalid {
  block = window.next_block(size)
  if kinds.is_empty() {
    if details.size != size { fail Invalid {} }
    window.text.extend(details)
    record_stored(edit tables, window.text, block.start)
    model = new_model()
  } else {
    window.text.grow_by(size + stride, 0)
    read_tokens(block, padded(kinds), padded(details), edit window.text, edit tables, edit model)
    window.text.truncate(block.end)
  }
}

fn record_stored<T: Places>(edit tables: T, text: [u8], start: Place) {
  for place in start..text.size {
    table = table_of(context_at(text, place))
    tables.open(table)
    tables.add(table, place)
  }
}

// Fills in the block's part of the text.
simd fn read_tokens<T: Places>(
  block: Block,
  kind_bytes: [u8],
  detail_bytes: [u8],
  edit text: [u8],
  edit tables: T,
  edit model: Model,
) fails Invalid {
  require context_size <= block.start <= block.end, block.end + stride <= text.size

  var kinds = Reader.new(kind_bytes), details = Reader.new(detail_bytes)

  // These are kept in variables, since loading bytes that were just stored is slow.
  var at: Place = block.start
  var context = context_at(text, block.start)
  var before = text[block.start - 1]
  while at < block.end {
    table = table_of(context)
    match model.read(before, edit kinds, edit details) {
      :literal(byte) => {
        text[at] = byte
        tables.open(table)
        tables.add(table, at)
        (context, before) = (followed_by(context, byte), byte)
        at += 1
      }
      :copy_of(Match { slot, length }) => {
        source = tables.place_in(table, slot)
        if source < oldest_for(at, block.window_size) or length > block.end - at { fail Invalid {} }
        copy_text(edit text, source, at, length)
        before = text[source + length - 1]

        // The source may have followed another context of the same table. But from its third place
        // on, a copy has its source's contexts, whose tables are open.
        second = table_of(followed_by(context, text[source]))
        tables.add(table, at)
        tables.open(second)
        tables.add(second, at + 1)
        for i in 2..length { tables.add(table_of(context_at(text, source + i)), at + i) }
        context = context_at(text, source + length)
        at += length
      }
    }
  }

  if not (kinds.is_at_end() and details.is_at_end()) { fail Invalid {} }
}

inline fn followed_by(context: Context, byte: u8) -> Context { (context >> 8) | (u16(byte) << 8) }

inline fn copy_text(edit text: [u8], source: Size, at: Place, length: Size) {
  require source < at, at + length + stride <= text.size

  if source + length <= at {
    var i: Size = 0
    while i < length {
      var row = [u8(0); stride]
      for k in 0..stride { row[k] = text[source + i + k] }
      for k in 0..stride { text[at + i + k] = row[k] }
      i += stride
    }
  } else {
    // A copy that overlaps itself repeats, so each pass can move twice as much as the last.
    var done: Size = 0
    while done < length {
      count = min(at + done - source, length - done)
      text.copy_items(source, at + done, count)
      done += count
    }
  }
}
