import ./samples { Piece, noise, page, text_of }
import ./tokens { Token }

type Pieces = List<Piece> where it.size <= 4
type Blocks = List<Pieces> where it.size <= 4

// Passes the blocks from a writer to a reader, and returns whether each was stored.
fn expect_in_step(blocks: [List<u8>], window_size: WindowSize, depth: Depth) -> List<Bool> {
  var writer = State.new(window_size, depth), reader = State.new(window_size, depth)
  var stored = List<Bool>(), contexts = Set<Context>()
  writer.window.text.extend(concat([blocks.flatten(), [u8(0); lookahead]]))
  for block in blocks {
    payload = writer.encode(block.size)
    reader.decode(block.size, payload.kinds, payload.details)
    stored.push(payload.kinds.is_empty())
    expect reader.window.text.last_items(block.size) == block
    expect reader.model == writer.model

    at = reader.window.at
    for place in at - block.size..at { contexts.add(reader.window.context_at(place)) }
    writer.window.slide()
    reader.window.slide()
  }

  for context in contexts {
    expect places_in(reader, context, depth) == places_in(writer, context, depth)
  }

  stored
}

fn places_in(state: State, context: Context, depth: Depth) -> List<Int> {
  List.filled_by(depth, slot => state.window.tables.place_in(context, slot))
}

test "both ends have the same text, tables and odds" (blocks: Blocks, window_size: u8) {
  _ = expect_in_step(blocks.map(pieces => text_of(pieces)), Int(window_size) + 1, 32)
}

test "noise is stored, and later blocks can copy from it" {
  blocks = [page(900), noise(900), noise(900), [], page(900, seed: 2)]
  expect expect_in_step(blocks, 2000, 64) == [false, true, false, true, false]
}

// Decodes tokens that no writer would choose, as a block of `size` bytes.
fn decode_forged(text: Str, last: Match, size: Size, window_size: WindowSize = 100) -> List<u8> {
  var model = new_model(), kinds = Writer.new(), details = Writer.new(), before = u8(0)
  for byte in text.bytes {
    model.write(:literal(byte), before, edit kinds, edit details)
    before = byte
  }

  model.write(:copy_of(last), before, edit kinds, edit details)
  var reader = State.new(window_size, 16)
  reader.decode(size, kinds.finish(), details.finish())
  reader.window.text.last_items(size)
}

test "a reader refuses a copy from a slot that's unused, too deep or out of the window" {
  expect decode_forged("abcdeab", Match { slot: 0, length: 3 }, 10, window_size: 5)
    == "abcdeabcde".bytes
  expect decode_forged("abcdeab", Match { slot: 0, length: 3 }, 10, window_size: 4) fails Invalid {}
  expect decode_forged("abcdeab", Match { slot: each(1, 16, 1023), length: 3 }, 10) fails Invalid {}
}

test "a reader refuses a copy that passes the end of its block" {
  expect decode_forged("abcdeab", Match { slot: 0, length: 4 }, 10) fails Invalid {}
}

test "no payload makes a reader panic" (size: u8, kinds: List<u8>, details: List<u8>) {
  var reader = State.new(100, 16)
  var is_refused = false
  reader.decode(size, kinds, details) catch _ { is_refused = true }
  expect is_refused or reader.window.text.size == reader.window.at
}
