// Turns each block back into text. The window, the tables and the odds carry over between blocks.
//
// It keeps to the writer's order at each place: it looks in the context's table first, and then
// records the place there. It records every place, whether it's a literal, in a copy or stored.

part proofs/block_reader

import ./chains { Chains, most_places }
import ./contexts {
  Context, Depth, Place, Places, agree_before, context_at, context_before, context_size, is_current,
  table_of,
}
import ./frame { BlockSize }
import ./layers { Layers }
import ./prepared { Prepared, bytes_of }
import ./range_coder { Invalid, Reader, padded }
import ./rings { Rings, most_size }
import ./rules { Outcome, Source, first_coder }
import ./tokens { Beliefs, Coder, Match, Model, Token, first_beliefs, new_model }
import ./window { Block, Window, WindowSize, most_kept, oldest_for }

// A long text has rings, as a writer does. A short one has chains, which are quicker to set up. If
// it follows a sample, those are layered over the prepared places, to save recording them again.
pub type ReaderTables = short(Chains) | layered(Layers) | long(Rings)

pub data BlockReader { window: Window, tables: ReaderTables, model: Box<Model> }

// Whether the tables have recorded all of the text, and can take `size` more bytes.
pub spec fn BlockReader.is_ready_for(self, size: Int) -> Bool {
  Window { text, at, .. } = @window
  at == text.size and match @tables {
    :short(chains) => is_current(chains, text, at) and chains.has_room(at, at + size)
    :layered(layers) => is_current(layers, text, at) and layers.has_room(at, at + size)
    :long(rings) => is_current(rings, text, at) and rings.is_uncut()
  }
}

pub spec fn BlockReader.depth(self) -> Int {
  match @tables {
    :short(chains) => chains.slot_count()
    :layered(layers) => layers.slot_count()
    :long(rings) => rings.slot_count()
  }
}

// What a writer meant by a block: all the text so far, and the odds that it leaves.
pub spec data Meant { source: Source, beliefs: Beliefs }

// Whether that's what this payload means, to a reader that has this window, depth and model.
pub spec fn Meant.is_next(
  self,
  size: Int,
  kinds: [u8],
  details: [u8],
  window: Window,
  depth: Int,
  model: Model,
) -> Bool {
  start = @source.end - size
  (@source.window_size, @source.depth) == (window.size, depth)
    and window.is_tail_of(@source.text, start)
    and @source.is_block(start, kinds, details, model.beliefs(), @beliefs)
}

pub spec fn Meant.is_reached(self, window: Window, model: Model) -> Bool {
  window.is_tail_of(@source.text, @source.end) and model.beliefs() == @beliefs
}

// Pass `total_size` if it's known how much text there will be.
pub fn BlockReader.new(
  window_size: WindowSize,
  depth: Depth,
  total_size: Size? = none,
  maybe_prepared: Frozen<Prepared>? = none,
) -> BlockReader {
  claim never panics
  claim result.is_ready_for(total_size else 0)
    and (total_size is not none or result.tables is :long(_))
  claim result.window.size == window_size and result.depth() == depth
  claim result.window.starts_after(bytes_of(maybe_prepared))
    and result.model.beliefs() == first_beliefs()

  count = chained_place_count(total_size, maybe_prepared) else {
    // A long text pays for recording as much of the sample as is in the window.
    window = Window.new(window_size, bytes_of(maybe_prepared))
    var rings = Rings.new(depth)
    record_places(edit rings, window.text, context_size)
    return BlockReader { window, tables: :long(rings), model: new_model() }
  }

  window = Window.keeping_all(window_size, bytes_of(maybe_prepared))
  tables: ReaderTables = if maybe_prepared is some(prepared) {
    var layers = Layers.new(prepared, depth, count, proof_only(window.text))
    record_places(edit layers, window.text, prepared.end)
    :layered(layers)
  } else {
    :short(Chains.new(depth, context_size + count))
  }

  BlockReader { window, tables, model: new_model() }
}

// How many places a text would put in chains, or none if it needs rings. Chains can't grow, so the
// text's size has to be known, and its places have to fit their 16 bits.
fn chained_place_count(total_size: Size?, prepared: Frozen<Prepared>?) -> Size? {
  count = (try total_size) + (prepared?.unrecorded_size() else 0)
  if context_size + count <= most_places { count } else { none }
}

// A copy moves this many bytes at a time, so it may write that far past its end. The compiler only
// makes a version of `read_tokens` for AVX-512, which is 15% faster, if enough of its rows are this
// wide. So look for it in `stet build -v` after a change.
const stride = 64

// Adds a block's `size` bytes to the window's text. After a failure, the reader is of no more use.
pub fn BlockReader.decode(edit self, size: BlockSize, kinds: [u8], details: [u8]) fails Invalid {
  proved require @is_ready_for(size) and kinds.size + details.size <= 1 << 32
  claim never panics
  claim @window.size == old @window.size and @depth() == (old self).depth()
  claim (@tables is :long(_)) == (old @tables is :long(_))
  claim if succeeds and @tables is :long(_) {
    @window.at <= most_kept(@window.size, most_size(@depth())) + size
  }

  claim if succeeds {
    @is_ready_for(0) and @window.text.size >= context_size + size
  }

  claim every meant: Meant {
    if meant.is_next(size, kinds, details, old @window, @depth(), old @model) {
      succeeds and meant.is_reached(@window, @model)
    }
  }

  if edit @tables is :long(rings) {
    spec (text, at, before) = (@window.text, @window.at, rings)
    if @window.slide(rings.size()) is some(count) {
      rings.drop_text(count)
      proof contexts.dropping_keeps_current(before, rings, text, at, count)
    }

    read_block(size, kinds, details, edit @window, edit rings, edit @model)
  } else if edit @tables is :short(chains) {
    read_block(size, kinds, details, edit @window, edit chains, edit @model)
  } else if edit @tables is :layered(layers) {
    read_block(size, kinds, details, edit @window, edit layers, edit @model)
  }
}

fn read_block<T: Places>(
  size: Size,
  kinds: [u8],
  details: [u8],
  edit window: Window,
  edit tables: T,
  edit model: Box<Model>,
) fails Invalid {
  proved require window.at == window.text.size
    and window.at + size < 1 << 24
    and kinds.size + details.size <= 1 << 32
  proved require is_current(tables, window.text, window.at)
    and tables.has_room(window.at, window.at + size)
  claim never panics
  claim window.size == old window.size and tables.slot_count() == (old tables).slot_count()
  claim if succeeds {
    window.at == window.text.size == old window.at + size
      and is_current(tables, window.text, window.at)
      and tables.has_room(window.at, window.at)
  }

  claim every meant: Meant {
    if meant.is_next(size, kinds, details, old window, tables.slot_count(), old model) {
      succeeds and meant.is_reached(window, model)
    }
  }

  spec depth = tables.slot_count()
  prove every meant: Meant {
    if meant.is_next(size, kinds, details, window, depth, model) {
      meant.seen_from(window.at + size).is_local(size, kinds, details, window, depth, model)
    }
  } by {
    moves_to_window(meant, size, kinds, details, window, depth, model)
  }

  block = window.next_block(size)
  if kinds.is_empty() {
    if details.size != size { fail Invalid {} }
    window.text.extend(details)
    proof contexts.later_text_is_ignored(tables, old window.text, window.text, block.start)
    record_places(edit tables, window.text, block.start)
    model = new_model()
  } else {
    window.text.grow_by(size + stride, 0)
    (kind_bytes, detail_bytes) = (padded(kinds), padded(details))
    prove every meant: Meant {
      if meant.is_next(size, kinds, details, old window, depth, model) {
        meant.seen_from(block.end).is_ahead(
          Input { block, depth, kind_bytes, detail_bytes },
          window.text,
          block.start,
          first_coder(model.beliefs()),
        )
      }
    }

    read_tokens(block, kind_bytes, detail_bytes, edit window.text, edit tables, edit model)
    window.text.truncate(block.end)
  }
}

// Records the places from `start` on, for text that has no tokens: a stored block or a sample.
fn record_places<T: Places>(edit tables: T, text: [u8], start: Place) {
  proved require context_size <= start <= text.size < 1 << 24
  proved require is_current(tables, text, start) and tables.has_room(start, text.size)
  claim never panics
  claim is_current(tables, text, text.size) and tables.has_room(text.size, text.size)
  claim tables.slot_count() == (old tables).slot_count()

  for place in start..text.size {
    // The tables are right at every byte, and not just at the end.
    invariant is_current(tables, text, place) and tables.has_room(place, text.size)

    table = table_of(context_at(text, place))
    tables.open(table)
    tables.add(table, place)
  }
}

// Fills in the block's part of the text.
simd fn read_tokens<T: Places>(
  block: Block,
  kind_bytes: [u8],
  detail_bytes: [u8],
  edit text: [u8],
  edit tables: T,
  edit model: Model,
) fails Invalid {
  require context_size <= block.start <= block.end, block.end + stride <= text.size
  proved require kind_bytes.size >= 8 and detail_bytes.size >= 8
  proved require is_current(tables, text, block.start) and tables.has_room(block.start, block.end)
  claim never panics
  claim tables.slot_count() == (old tables).slot_count()
  claim if succeeds {
    is_current(tables, text, block.end) and tables.has_room(block.end, block.end)
  }

  spec input = Input { block, depth: (old tables).slot_count(), kind_bytes, detail_bytes }
  spec first = first_coder((old model).beliefs())
  claim every meant: Meant {
    if meant.is_ahead(input, old text, block.start, first) {
      succeeds
        and agree_before(text, meant.source.text, block.end)
        and model.beliefs() == meant.beliefs
    }
  }

  var kinds = Reader.new(kind_bytes), details = Reader.new(detail_bytes)

  // These are kept in variables, since loading bytes that were just stored is slow.
  var at: Place = block.start
  var context = context_at(text, block.start)
  var before = text[block.start - 1]
  while at < block.end {
    invariant block.start <= at <= block.end
      and context == context_before(text, at)
      and before == text[at - 1]
    invariant is_current(tables, text, at) and tables.has_room(at, block.end)
    invariant tables.slot_count() == input.depth
      and kinds.padded == kind_bytes
      and details.padded == detail_bytes
    invariant every meant: Meant {
      if meant.is_ahead(input, old text, block.start, first) {
        meant.is_ahead(input, text, at, model.with_intervals(kinds.interval(), details.interval()))
      }
    }

    spec (earlier, coder) = (text, model.with_intervals(kinds.interval(), details.interval()))
    prove every meant: Meant {
      if meant.is_ahead(input, text, at, coder) {
        any token: Token {
          coder.after(token, before).leads_to(kind_bytes, detail_bytes)
            and meant.goes_on(input, text, at, token, coder.after(token, before))
        }
      }
    } by {
      has_next_token(meant, input, text, at, coder)
    }

    table = table_of(context)
    token = model.read(before, edit kinds, edit details)
    spec next = model.with_intervals(kinds.interval(), details.interval())
    prove every meant: Meant {
      if meant.is_ahead(input, old text, block.start, first) {
        meant.goes_on(input, text, at, token, next)
      }
    }

    match token {
      :literal(byte) => {
        text[at] = byte
        proof literal_is_right(input, earlier, text, at, byte, next)
        proof contexts.later_text_is_ignored(tables, earlier, text, at)
        tables.open(table)
        tables.add(table, at)
        (context, before) = (followed_by(context, byte), byte)
        at += 1
      }
      :copy_of(Match { slot, length }) => {
        source = tables.place_in(table, slot)
        proof copy_is_allowed(input, tables, text, at, Match { slot, length }, source, next)
        if source < oldest_for(at, block.window_size) or length > block.end - at { fail Invalid {} }
        proof contexts.slot_is_latest(tables, text, at, table, slot)
        proof contexts.earlier_is_open(tables, text, at, source)
        copy_text(edit text, source, at, length, proof_only(block.window_size))
        proof contexts.later_text_is_ignored(tables, earlier, text, at)
        proof copy_is_right(input, earlier, text, at, Match { slot, length }, source, next)
        before = text[source + length - 1]

        // The source may have followed another context of the same table. But from its third place
        // on, a copy has its source's contexts, whose tables are open.
        second = table_of(followed_by(context, text[source]))
        prove context_before(text, at) == context and second == contexts.table_before(text, at + 1)
        tables.add(table, at)
        tables.open(second)
        tables.add(second, at + 1)
        for i in 2..length {
          invariant is_current(tables, text, at + i) and tables.has_room(at + i, block.end)
          invariant tables.slot_count() == (old tables).slot_count()

          prove context_before(text, source + i) == context_before(text, at + i)
          proof contexts.earlier_is_open(tables, text, at + i, source + i)
          tables.add(table_of(context_at(text, source + i)), at + i)
        }

        context = context_at(text, source + length)
        at += length
      }
    }
  }

  proof ends_there(input, text, model.with_intervals(kinds.interval(), details.interval()))
  if not (kinds.is_at_end() and details.is_at_end()) { fail Invalid {} }
}

inline fn followed_by(context: Context, byte: u8) -> Context {
  claim result == context / 256 + 256 * u16(byte)

  (context >> 8) | (u16(byte) << 8)
}

inline fn copy_text(
  edit text: [u8],
  source: Size,
  at: Place,
  length: Size,
  window_size: ProofOnly<Int>,
) {
  require source < at, at + length + stride <= text.size

  // Whatever a stream says, nothing is copied from outside the window.
  proved require context_size <= source and at - source <= window_size
  claim never panics
  claim agree_before(old text, text, at)
  claim every place in at..at + length { text[place] == text[place - (at - source)] }

  if source + length <= at {
    var i: Size = 0
    while i < length {
      invariant agree_before(old text, text, at)

      var row = [u8(0); stride]
      for k in 0..stride { row[k] = text[source + i + k] }
      for k in 0..stride { text[at + i + k] = row[k] }
      i += stride
    }
  } else {
    // A copy that overlaps itself repeats, so each pass can move twice as much as the last.
    var done: Size = 0
    while done < length {
      invariant done == length
        or every place in at + done - (at - source)..at + done { text[place] == text[place - done] }

      count = min(at + done - source, length - done)
      text.copy_items(source, at + done, count)
      done += count
    }
  }
}
