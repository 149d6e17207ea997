// Codes each block of text as tokens. The window, the tables and the odds carry over between
// blocks.
//
// Both ends keep to one order at each place: they look in its context's table first, and then
// record the place there. They record every place, whether it's a literal, in a copy or stored.

import ./contexts { Depth, Place, Table, context_at, context_size, table_of }
import ./range_coder { Writer }
import ./search { best_copy, lookahead, margin }
import ./tables { Tables, tag_at }
import ./tokens { Match, Model, SlotOdds, Token, new_model }
import ./window { Block, Window, WindowSize }

pub data BlockWriter { window: Window, tables: Tables, model: Box<Model> }

pub fn BlockWriter.new(window_size: WindowSize, depth: Depth) -> BlockWriter {
  BlockWriter { window: Window.new(window_size), tables: Tables.new(depth), model: new_model() }
}

// A block that tokens wouldn't shrink is stored. It has no kinds, and its details are its text.
pub data Payload { kinds: List<u8>, details: List<u8> }

// Codes the next `size` bytes of the window's text.
pub fn BlockWriter.encode(edit self, size: Size) -> Payload {
  require @window.at + size + lookahead <= @window.text.size

  if @window.slide(@tables.rings.size()) is some(count) { @tables.drop_text(count) }
  block = @window.next_block(size)
  text_size = @window.text.size
  @window.text.grow_by(margin, 0)
  choices = choose_copies(block, @window.text, edit @tables, @model.slot_odds())
  payload = write_tokens(block, @window.text, choices, edit @model)
  @window.text.truncate(text_size)
  if payload.kinds.size + payload.details.size < size { return payload }

  // The reader won't see the tokens that these odds learned from, so both ends start again.
  @model = new_model()
  Payload { kinds: [], details: @window.text[block.start..block.end] }
}

// A copy that was chosen, and where it starts. The text between copies is literals.
type Choice { at: u32, slot: u16, length: u16 }

// Choosing and coding are separate passes, so that each one's loop has its own registers and cache.
// Only the odds of slots bear on the choices, so this pass learns its own copy of those.
simd fn choose_copies(
  block: Block,
  text: [u8],
  edit tables: Tables,
  first_odds: SlotOdds,
) -> List<Choice> {
  require context_size <= block.start, block.end + margin <= text.size

  var choices = List<Choice>()
  var odds = first_odds
  var costs = first_odds.costs()
  var at: Place = block.start
  while at < block.end {
    // Most places have nothing to copy, and are passed without setting up a search.
    (table, tag) = (table_at(text, at), tag_at(text, at))
    tables.open(table)
    tables.prefetch(table_at(text, at + 2))
    if tables.surely_lacks(table, tag) {
      tables.record(table, at, tag)
      at += 1
      continue
    }

    tables.prefetch(table_at(text, at + 1))
    first = best_copy(block, text, tables, costs, at)
    tables.record(table, at, tag)
    var found = first else {
      at += 1
      continue
    }

    // A copy is put off by one literal if that leads to a better one. A literal doesn't change what
    // slots cost, so that one is still the best when its turn comes.
    while best_copy(block, text, tables, costs, at + 1, found.gain) is some(better) {
      found = better
      at += 1
      record_in_copy(edit tables, text, at)
    }

    Match { slot, length } = found.best
    tables.prefetch(table_at(text, at + length))
    tables.prefetch(table_at(text, at + length + 1))
    choices.push(Choice { at: u32(at), slot: u16(slot), length: u16(length) })
    odds.learn(slot)
    costs = odds.costs()
    for place in at + 1..at + length { record_in_copy(edit tables, text, place) }
    at += length
  }

  choices
}

inline fn table_at(text: [u8], place: Size) -> Table { table_of(context_at(text, place)) }

// A place inside a copy that was found has the context of one in its source, so its table is open.
inline fn record_in_copy(edit tables: Tables, text: [u8], place: Place) {
  tables.record(table_at(text, place), place, tag_at(text, place))
}

simd fn write_tokens(block: Block, text: [u8], choices: [Choice], edit model: Model) -> Payload {
  require context_size <= block.start, block.end <= text.size

  var kinds = Writer.new(), details = Writer.new(), at: Size = block.start
  for choice in choices {
    start = Int(choice.at)
    write_literals(text[at - 1..start], edit model, edit kinds, edit details)
    token = Token.copy_of(Match { slot: choice.slot, length: choice.length })
    model.write(token, text[start - 1], edit kinds, edit details)
    at = start + choice.length
  }

  write_literals(text[at - 1..block.end], edit model, edit kinds, edit details)
  Payload { kinds: kinds.finish(), details: details.finish() }
}

// The first byte is only the one before them.
inline fn write_literals(bytes: [u8], edit model: Model, edit kinds: Writer, edit details: Writer) {
  for i in 1..bytes.size {
    model.write(:literal(bytes[i]), bytes[i - 1], edit kinds, edit details)
  }
}
