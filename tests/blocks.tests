// Passes blocks from a writer to a reader, and looks inside both.

import ../codec/block_reader { BlockReader }
import ../codec/block_writer { BlockWriter }
import ../codec/contexts { Context, Depth, Places, Table, context_at, table_of }
import ../codec/prepared { Prepared }
import ../codec/range_coder { Invalid, Writer }
import ../codec/rings { group_size }
import ../codec/search { lookahead }
import ../codec/table_helpers { DepthBits }
import ../codec/texts { Pieces, letters, noise, page, text_of }
import ../codec/tokens { Match, new_model }
import ../codec/window { Window, WindowSize, max_window_size, oldest_for }

type Blocks = List<Pieces<4>> where it.size <= 4

fn prepare(sample: [u8]) -> Frozen<Prepared>? {
  if sample.is_empty() { none } else { Frozen.of(Prepared.new(sample)) }
}

// Passes the blocks from a writer to a reader, and returns whether each was stored.
fn expect_in_step(
  blocks: [List<u8>],
  window_size: WindowSize,
  depth: Depth,
  is_short: Bool,
  sample: [u8] = [],
) -> List<Bool> {
  total_size = if is_short { blocks.flatten().size } else { none }
  var writer = BlockWriter.new(window_size, depth, prepare(sample))
  var reader = BlockReader.new(window_size, depth, total_size, prepare(sample))
  var stored = List<Bool>(), contexts = Set<Context>()
  for place in 2..reader.window.at { contexts.add(context_at(reader.window.text, place)) }
  writer.window.text.extend(concat([blocks.flatten(), [u8(0); lookahead]]))

  // The first block would do this, and the tables are compared even if there's none.
  if blocks.is_empty() { writer.set_up_tables(0, is_only_block: false) }
  for block in blocks {
    payload = writer.encode(block.size)
    reader.decode(block.size, payload.kinds, payload.details)
    stored.push(payload.kinds.is_empty())
    expect reader.window.text.last_items(block.size) == block
    expect reader.model == writer.model

    at = reader.window.at
    for place in at - block.size..at { contexts.add(context_at(reader.window.text, place)) }
  }

  // The two needn't slide at the same times, so places are compared by how far back they are.
  for context in contexts {
    for slot in 0..depth {
      expect distance(reader.window, reader.place_in(table_of(context), slot))
        == distance(writer.window, writer.tables.rings.place_in(table_of(context), slot))
    }
  }

  stored
}

fn BlockReader.place_in(self, table: Table, slot: Int) -> Int {
  match @tables {
    :short(chains) => chains.place_in(table, slot)
    :layered(layers) => layers.place_in(table, slot)
    :long(rings) => rings.place_in(table, slot)
  }
}

fn distance(window: Window, place: Int) -> Int? {
  if place >= oldest_for(window.at, window.size) { window.at - place } else { none }
}

test "both ends have the same text, tables and odds" (
  blocks: Blocks,
  window_size: u8,
  is_short: Bool,
) {
  _ = expect_in_step(blocks.map(pieces => text_of(pieces)), Int(window_size) + 1, 32, is_short)
}

test "both ends stay in step after a sample, whether or not it fits the window" (
  sample: Pieces<4>,
  blocks: Blocks,
  window_size: u8,
  is_short: Bool,
) {
  set_time_limit(120s)
  texts = blocks.map(pieces => text_of(pieces))
  _ = expect_in_step(texts, 4 * Int(window_size) + 1, 32, is_short, text_of(sample))
}

test "both ends stay in step at every depth, once their rings have wrapped" {
  depth = 1 << each(4..=10)
  blocks = [
    letters(3000, 2, seed: 1, first: 'a'),
    noise(100),
    letters(2500, 2, seed: 2, first: 'a'),
  ]
  expect expect_in_step(blocks, 5000, depth, each(false, true)) == [false, true, false]
}

test "both ends stay in step at every depth, after a sample that fills their rings or nearly does" {
  set_time_limit(120s)
  (depth, sample) = (1 << each(4..=10), letters(each(500, 4500), 2, seed: 3, first: 'a'))
  blocks = [letters(200, 2, seed: 1, first: 'a'), letters(800, 2, seed: 2, first: 'a')]
  expect expect_in_step(blocks, 5000, depth, each(false, true), sample) == [false, false]
}

test "both ends stay in step after deep rings have followed the window's slide" {
  blocks = List.filled_by(7, seed => letters(2000, 2, seed, first: 'a'))
  expect not expect_in_step(blocks, 3000, each(256, 1024), false).has(true)
}

// A table's places, newest first, as a search finds them. `place_in` can't read a cut ring.
fn searched_places(writer: BlockWriter, table: Table) -> List<Int> {
  rings = writer.tables.rings
  var places = List.filled(rings.depth(), 0), group = rings.first_group(table)
  loop {
    for index in group..group + group_size {
      place = Int(rings.places[index])
      if place > 0 and table_of(context_at(writer.window.text, place)) == table {
        places[rings.slot_at(table, index)] = place
      }
    }

    if rings.is_last_group(group) { return places }
    group += group_size
  }
}

// Writes the text as the only block, and returns how many of its tables lie in one group. In deep
// tables, those are the ones whose ring is cut.
fn expect_planned_in_step(text: [u8], depth: Depth, is_short: Bool, sample: [u8] = []) -> Int {
  var writer = BlockWriter.new(1 << 22, depth, prepare(sample))
  var reader =
    BlockReader.new(1 << 22, depth, if is_short { text.size } else { none }, prepare(sample))
  writer.add_text(concat([text, [u8(0); lookahead]]))
  payload = writer.encode(text.size, is_last: true)
  reader.decode(text.size, payload.kinds, payload.details)
  all = concat([sample, text])
  expect reader.window.text[2..] == all

  tables = Set.of(List.filled_by(all.size, i => table_of(context_at(reader.window.text, i + 2))))
  for table in tables {
    expect searched_places(writer, table)
      == List.filled_by(depth, slot => reader.place_in(table, slot))
  }

  tables.count(table => writer.tables.rings.is_in_one_group(table))
}

test "a planned text's tables are the reader's too" (
  pieces: Pieces<4>,
  depth_bits: DepthBits,
  is_short: Bool,
) {
  _ = expect_planned_in_step(text_of(pieces), 1 << depth_bits, is_short)
}

test "a planned text's tables are the reader's after a sample too" (
  sample: Pieces<4>,
  pieces: Pieces<4>,
  depth_bits: DepthBits,
  is_short: Bool,
) {
  _ = expect_planned_in_step(text_of(pieces), 1 << depth_bits, is_short, text_of(sample))
}

test "a ring is cut up to exactly a group of places, and is the reader's on both sides of that" {
  // The contexts "ab" and "ba" have this many places each. Three other contexts have one each.
  count = each(127, 128, 129, 1100)
  text = "ab".repeat(count) + "a!?"
  cut_count = expect_planned_in_step(text, each(256, 512, 1024), each(false, true))
  expect cut_count == if count <= group_size { 5 } else { 3 }
}

test "a sample's places count towards the group that a cut ring can hold" {
  set_time_limit(120s)
  count = each(128, 129, 1100)
  all = concat(["ab".repeat(count), "a!?"])
  split = each(1, 2, 3, 100, all.size - 3, all.size)
  cut_count = expect_planned_in_step(all[split..], each(256, 1024), true, all[..split])
  expect cut_count == if count <= group_size { 5 } else { 3 }
}

test "noise is stored, and later blocks can copy from it" {
  blocks = [page(900), noise(900), noise(900), [], page(900, seed: 2)]
  expect expect_in_step(blocks, 2000, 64, each(false, true)) == [false, true, false, true, false]
}

// Decodes tokens that no writer would choose, as a block of `size` bytes.
fn decode_forged(text: Str, last: Match, size: Size, window_size: WindowSize = 100) -> List<u8> {
  reader = reader_after_forged(text, last, size, window_size)
  reader.window.text.last_items(size)
}

fn reader_after_forged(
  text: [u8],
  last: Match,
  size: Size,
  window_size: WindowSize,
) -> BlockReader {
  var model = new_model(), kinds = Writer.new(), details = Writer.new(), before = u8(0)
  for byte in text {
    model.write(:literal(byte), before, edit kinds, edit details)
    before = byte
  }

  model.write(:copy_of(last), before, edit kinds, edit details)
  var reader = BlockReader.new(window_size, 16, if each(false, true) { size } else { none })
  reader.decode(size, kinds.finish(), details.finish())
  reader
}

test "a copy from another context of the same table is read, and its new context recorded" {
  table = table_of(0x6261)
  twin = context_in(table) else panic("about 16 contexts share each table")
  text = concat(["abcde", twin.le_bytes()])
  reader = reader_after_forged(text, Match { slot: 0, length: 3 }, 10, 100)
  expect reader.window.text.last_items(10) == concat([text, "cde"])

  second = table_of(context_at(reader.window.text, 10))
  expect [reader.place_in(second, 0), reader.place_in(second, 1)] == [10, 0]
}

fn context_in(table: Int) -> Context? {
  for context in 0x8000..0x10000 {
    if table_of(u16(context)) == table { return u16(context) }
  }

  none
}

test "a reader refuses a copy from a slot that's unused, too deep or out of the window" {
  expect decode_forged("abcdeab", Match { slot: 0, length: 3 }, 10, window_size: 5)
    == "abcdeabcde".bytes
  expect decode_forged("abcdeab", Match { slot: 0, length: 3 }, 10, window_size: 4) fails Invalid {}
  expect decode_forged("abcdeab", Match { slot: each(1, 16, 1023), length: 3 }, 10) fails Invalid {}
}

// Enough comes before the source, in the second case, that the reader has slid its window.
test "a reader's limit is exact in the largest window too" {
  set_time_limit(120s)
  (distance, lead) = (max_window_size + each(0, 1), each(0, 1_300_000))
  text = concat([List.filled(lead, u8(0)), "abcde", List.filled(distance - 5, u8(0)), "ab"])
  var reader = BlockReader.new(max_window_size, 16)
  for block in text.chunks(1 << 17) { reader.decode(block.size, [], block) }
  expect (reader.window.at < text.size) == (lead > 0)

  var model = new_model(), kinds = Writer.new(), details = Writer.new()
  model.write(:copy_of(Match { slot: 0, length: 3 }), 'b', edit kinds, edit details)
  if distance == max_window_size {
    reader.decode(3, kinds.finish(), details.finish())
    expect reader.window.text.last_items(5) == "abcde".bytes
  } else {
    expect reader.decode(3, kinds.finish(), details.finish()) fails Invalid {}
  }
}

test "a reader refuses a copy that passes the end of its block" {
  expect decode_forged("abcdeab", Match { slot: 0, length: 4 }, 10) fails Invalid {}
}

test "no payload makes a reader panic" (
  size: u8,
  kinds: List<u8>,
  details: List<u8>,
  is_short: Bool,
) {
  var reader = BlockReader.new(100, 16, if is_short { Int(size) } else { none })
  var is_refused = false
  reader.decode(size, kinds, details) catch _ { is_refused = true }
  expect is_refused or reader.window.text.size == reader.window.at
}
