// Codes each block of text as tokens. The window, the tables and the odds carry over between
// blocks.
//
// Both ends keep to one order at each place: they look in its context's table first, and then
// record the place there. They record every place, whether it's a literal, in a copy or stored.

part proofs/block_writer

import ./contexts { Depth, Place, Table, context_at, context_size, table_before, table_of }
import ./frame { BlockSize }
import ./prepared { Prepared, bytes_of }
import ./range_coder { Writer }
import ./rings { most_size }
import ./rules { Outcome, Source, first_coder, outcome_of }
import ./search { best_copy, is_choice, lookahead, margin, source_of }
import ./tables as writers_tables { Tables, tag_at }
import ./tokens {
  Beliefs, Coder, Match, Model, SlotCosts, SlotOdds, Token, first_beliefs, max_depth, max_length,
  min_length, new_model,
}
import ./window { Block, Window, WindowSize, most_kept }

// `prepared` is the sample, if the window has all of it. Otherwise its places aren't the window's.
pub data BlockWriter {
  window: Window,
  tables: Tables,
  model: Box<Model>,
  prepared: Frozen<Prepared>?,
  has_set_up_tables: Bool = false,
}

pub fn BlockWriter.new(
  window_size: WindowSize,
  depth: Depth,
  prepared: Frozen<Prepared>? = none,
) -> BlockWriter {
  claim never panics
  claim result.is_new() and result.is_between_blocks()
  claim result.window.size == window_size and result.depth() == depth
  claim result.window.starts_after(bytes_of(prepared))
  claim result.model.beliefs() == first_beliefs()

  window = Window.new(window_size, bytes_of(prepared))
  BlockWriter {
    window,
    tables: Tables.new(depth),
    model: new_model(),
    prepared: if bytes_of(prepared).size <= window_size { prepared } else { none },
  }
}

// Whether the window's coded text is just a sample, and the tables don't have its places yet.
pub spec fn BlockWriter.is_unrecorded(self) -> Bool {
  Window { size, text, at } = @window
  @tables.is_blank()
    and context_size <= at <= min(text.size, context_size + size)
    and if @prepared is some(prepared) {
      prepared.starts(text) and at == context_size + prepared.bytes.size
    } else {
      true
    }
}

pub spec fn BlockWriter.is_new(self) -> Bool {
  @is_unrecorded() and @tables.rings.is_new() and @tables.rings.is_uncut()
}

pub spec fn BlockWriter.has_recorded(self) -> Bool {
  context_size <= @window.at <= @window.text.size
    and @tables.have_recorded(@window.text, @window.at)
}

// Whether it can take another block. It can't after a last one, whose rings may have been cut.
pub spec fn BlockWriter.is_between_blocks(self) -> Bool {
  if @has_set_up_tables { @has_recorded() and @tables.rings.is_uncut() } else { @is_new() }
}

pub spec fn BlockWriter.depth(self) -> Int { @tables.rings.slot_count() }

// The text, up to the end of the latest block.
pub spec fn BlockWriter.source(self) -> Source {
  Source { text: @window.text, end: @window.at, window_size: @window.size, depth: @depth() }
}

// Cut rings only have room for the one block that they were planned for.
pub spec fn BlockWriter.is_ready_for(self, size: Int) -> Bool {
  Window { text, at, .. } = @window
  @has_recorded()
    and at + size + lookahead <= text.size < 1 << 32
    and (@tables.rings.is_uncut()
      or (at <= context_size + @window.size and @tables.have_room_for(text, at, at + size)))
}

pub fn BlockWriter.add_text(edit self, bytes: [u8]) {
  claim never panics
  claim @window == Window { ..old @window, text: old @window.text + bytes }
  claim identical(@tables, old @tables) and identical(@model, old @model)
  claim if (old self).has_recorded() { @has_recorded() }
  claim if (old self).is_new() { @is_new() }
  claim if (old self).is_between_blocks() { @is_between_blocks() }

  @window.text.extend(bytes)
  proof if (old self).has_recorded() {
    writers_tables.later_text_is_ignored(@tables, old @window.text, @window.text, @window.at)
  }
}

// A block that tokens wouldn't shrink is stored. It has no kinds, and its details are its text.
pub data Payload { kinds: List<u8>, details: List<u8> }

// Codes the next `size` bytes of the window's text.
pub fn BlockWriter.encode(edit self, size: BlockSize, is_last: Bool = false) -> Payload {
  proved require @is_between_blocks()
  proved require @window.at + size + lookahead <= @window.text.size < 1 << 32
  claim never panics
  claim terminates
  claim @has_recorded() and (is_last or @is_between_blocks())
  claim @has_encoded(old self, size, result)

  if not @has_set_up_tables { @set_up_tables(size, is_only_block: is_last) }
  @encode_block(size)
}

// Whether this is the earlier writer after a block of `size` bytes, which has this payload.
pub spec fn BlockWriter.has_encoded(
  self,
  earlier: BlockWriter,
  size: Int,
  payload: Payload,
) -> Bool {
  @window.size == earlier.window.size
    and @depth() == earlier.depth()
    and @window.has_moved_on(earlier.window, size)
    and @window.at <= most_kept(@window.size, most_size(@depth())) + size
    and payload.kinds.size + payload.details.size <= size
    and @source().is_block(
      @window.at - size,
      payload.kinds,
      payload.details,
      earlier.model.beliefs(),
      @model.beliefs(),
    )
}

// This waits for the first block, of `size` bytes. The tables' shape depends on whether that's the
// only one, and the tags of a sample's last places depend on its text.
pub fn BlockWriter.set_up_tables(edit self, size: BlockSize, is_only_block: Bool) {
  proved require @is_new() and @window.at + size + lookahead <= @window.text.size < 1 << 32
  claim never panics
  claim @has_set_up_tables and @is_ready_for(size) and (is_only_block or @tables.rings.is_uncut())
  claim @window == old @window and identical(@model, old @model) and @depth() == (old self).depth()

  if is_only_block {
    @tables.plan_for(@window.text[..@window.at + size], @prepared)
  }

  @record_sample(proof_only(size))
  @has_set_up_tables = true
}

// Puts the sample's places in the tables, if there is a sample.
fn BlockWriter.record_sample(edit self, _first_size: ProofOnly<Size>) {
  spec end = old @window.at + _first_size
  proved require @is_unrecorded() and _first_size + lookahead <= @window.waiting_size()
  proved require @tables.rings.is_uncut()
    or @tables.have_room_for(@window.text, context_size, @window.at + _first_size)
  claim never panics
  claim is_at(@tables, old @tables, @window.text, @window.at, end)
  claim @window == old @window and identical(@model, old @model)

  Window { text, at, .. } = @window

  // Blank tables are right for the start of any text.
  proof writers_tables.start_blank(@tables, text)
  if @prepared is some(prepared) { @tables.load(prepared, proof_only(text), proof_only(end)) }
  record_places(edit @tables, text, @prepared?.end else context_size, at, proof_only(end))
}

// Records the places in `start..stop`, and leaves room for those up to `end`.
fn record_places(edit tables: Tables, text: [u8], start: Place, stop: Place, end: ProofOnly<Int>) {
  // Testing this once saves the loop its guards.
  require context_size <= start, stop + lookahead <= text.size
  proved require is_at(tables, tables, text, start, end)
  proved require context_size <= start <= stop <= end <= text.size - lookahead
  claim never panics
  claim is_at(tables, old tables, text, stop, end)

  for place in start..stop {
    // The tables are right at each of these places, and still have room for the first block.
    invariant is_at(tables, old tables, text, place, end)

    table = table_at(text, place)
    spec unopened = tables
    tables.open(table)
    proof writers_tables.opening_keeps(unopened, tables, table, text, place, end)
    record(edit tables, text, place, table, tag_at(text, place), end)
  }
}

fn BlockWriter.encode_block(edit self, size: BlockSize) -> Payload {
  require @window.at + size + lookahead <= @window.text.size
  proved require @is_ready_for(size)
  claim never panics
  claim terminates
  claim @has_recorded() and @tables.rings.is_uncut() == (old @tables).rings.is_uncut()
  claim @has_encoded(old self, size, result)

  if @window.slide(@tables.rings.size()) is some(count) {
    @tables.drop_text(count)
    proof writers_tables.dropping_keeps(
      old @tables,
      @tables,
      old @window.text,
      old @window.at,
      count,
    )
  }

  proof if @tables.rings.is_uncut() {
    writers_tables.uncut_have_room(@tables, @window.text, @window.at, @window.at + size)
  }

  block = @window.next_block(size)
  text_size = @window.text.size
  spec without_margin = @window.text
  @window.text.grow_by(margin, 0)
  proof writers_tables.later_text_is_ignored(@tables, without_margin, @window.text, block.start)
  proof writers_tables.room_ignores_later_text(
    @tables, without_margin, @window.text, block.start, block.end,
  )
  choices = choose_copies(block, @window.text, edit @tables, @model.slot_odds())
  spec source = source_of(block, @window.text, @tables)
  payload = write_tokens(block, @window.text, choices, edit @model, proof_only(source))
  @window.text.truncate(text_size)
  proof rules.block_is_same(
    source,
    @source(),
    0,
    block.start,
    payload.kinds,
    payload.details,
    (old @model).beliefs(),
    @model.beliefs(),
  )
  if payload.kinds.size + payload.details.size < size { return payload }

  // The reader won't see the tokens that these odds learned from, so both ends start again.
  @model = new_model()
  Payload { kinds: [], details: @window.text[block.start..block.end] }
}

// A copy that was chosen, and where it starts. The text between copies is literals.
type Choice { at: u32, slot: u16, length: u16, odds: ProofOnly<SlotOdds> }

// Choosing and coding are separate passes, so that each one's loop has its own registers and cache.
// Only the odds of slots bear on the choices, so this pass learns its own copy of those.
simd fn choose_copies(
  block: Block,
  text: [u8],
  edit tables: Tables,
  first_odds: SlotOdds,
) -> List<Choice> {
  require context_size <= block.start, block.end + margin <= text.size
  proved require block.start <= block.end and is_at(tables, tables, text, block.start, block.end)
  spec source = source_of(block, text, old tables)
  claim never panics
  claim terminates
  claim is_at(tables, old tables, text, block.end, block.end)
  claim are_chosen(result, source, block.start, first_odds)

  var choices = List<Choice>()
  var odds = first_odds
  var costs = first_odds.costs()
  var at: Place = block.start
  while at < block.end {
    invariant block.start <= at <= block.end and is_at(tables, old tables, text, at, block.end)
    invariant are_chosen(choices, source, block.start, first_odds)
      and end_of(choices, choices.size, block.start) <= at
    invariant odds == odds_after(choices, choices.size, first_odds) and costs.follow(odds)
    decreases block.end - at

    // Most places have nothing to copy, and are passed without setting up a search.
    (table, tag) = (table_at(text, at), tag_at(text, at))
    spec (first_at, unopened) = (at, tables)
    tables.open(table)
    proof writers_tables.opening_keeps(unopened, tables, table, text, at, block.end)
    tables.prefetch(table_at(text, at + 2))
    if tables.surely_lacks(table, tag) {
      record(edit tables, text, at, table, tag, proof_only(block.end))
      at += 1
      continue
    }

    tables.prefetch(table_at(text, at + 1))
    first = best_copy(block, text, tables, costs, at)
    record(edit tables, text, at, table, tag, proof_only(block.end))
    var found = first else {
      at += 1
      continue
    }

    proof search.best_is_cheapest(source, at, found, costs, odds)

    // A copy is put off by one literal if that leads to a better one. A literal doesn't change what
    // slots cost, so that one is still the best when its turn comes.
    while best_copy(block, text, tables, costs, at + 1, found.gain) is some(better) {
      invariant first_at <= at and is_at(tables, old tables, text, at + 1, block.end)
      invariant is_choice(source, at, found.best, odds) and at + found.best.length <= block.end
      invariant found.gain <= found.best.length * search.byte_value
      decreases block.end - at

      found = better
      at += 1
      proof search.best_is_cheapest(source, at, found, costs, odds)
      proof copy_is_open(source, tables, at, found.best, at)
      record_in_copy(edit tables, text, at, proof_only(block.end))
    }

    Match { slot, length } = found.best
    tables.prefetch(table_at(text, at + length))
    tables.prefetch(table_at(text, at + length + 1))
    choice = Choice { at: u32(at), slot: u16(slot), length: u16(length), odds: proof_only(odds) }
    proof one_more_choice(choices, choice, source, block.start, first_odds)
    choices.push(choice)
    odds.learn(slot)
    costs = odds.costs()
    for place in at + 1..at + length {
      invariant is_at(tables, old tables, text, place, block.end)

      proof copy_is_open(source, tables, at, found.best, place)
      record_in_copy(edit tables, text, place, proof_only(block.end))
    }

    at += length
  }

  choices
}

inline fn table_at(text: [u8], place: Size) -> Table { table_of(context_at(text, place)) }

// A place inside a copy that was found has the context of one in its source, so its table is open.
inline fn record_in_copy(edit tables: Tables, text: [u8], place: Place, end: ProofOnly<Int>) {
  proved require is_at(tables, tables, text, place, end)
    and context_size <= place < end <= text.size - lookahead
  proved require tables.rings.is_opened(table_before(text, place))
  claim never panics
  claim is_at(tables, old tables, text, place + 1, end)

  record(edit tables, text, place, table_at(text, place), tag_at(text, place), end)
}

inline fn record(
  edit tables: Tables,
  _text: [u8],
  place: Place,
  table: Table,
  tag: u8,
  _end: ProofOnly<Int>,
) {
  proved require is_at(tables, tables, _text, place, _end)
    and context_size <= place < _end <= _text.size - lookahead
  proved require table == table_before(_text, place) and tag == writers_tables.tag_of(_text, place)
  proved require tables.rings.is_opened(table)
  claim never panics
  claim is_at(tables, old tables, _text, place + 1, _end)

  proof writers_tables.next_place_fits(tables, _text, place, _end)
  tables.record(table, place, tag)
  proof writers_tables.storing_keeps(old tables, tables, _text, place, _end)
}

simd fn write_tokens(
  block: Block,
  text: [u8],
  choices: [Choice],
  edit model: Model,
  source: ProofOnly<Source>,
) -> Payload {
  require context_size <= block.start, block.end <= text.size
  proved require source.text == text and block.start <= block.end == source.end
  proved require are_chosen(choices, source, block.start, model.slot_odds())
  spec first = first_coder((old model).beliefs())
  claim never panics
  claim terminates
  claim result.kinds.size > 0
  claim source.is_block(
    block.start,
    result.kinds,
    result.details,
    (old model).beliefs(),
    model.beliefs(),
  )

  var kinds = Writer.new(), details = Writer.new(), at: Size = block.start
  for i, choice in choices {
    invariant block.start <= at <= block.end and at == end_of(choices, i, block.start)
    invariant model.slot_odds() == odds_after(choices, i, (old model).slot_odds())
    invariant gets_to(source, block.start, first, at, coder_of(model, kinds, details))

    proof choice_is_right(choices, i, source, block.start, (old model).slot_odds())
    start = Int(choice.at)
    write_literals(
      text[at - 1..start],
      edit model,
      edit kinds,
      edit details,
      source,
      proof_only(at),
    )
    token = Token.copy_of(Match { slot: choice.slot, length: choice.length })
    proof takes_step(source, start, coder_of(model, kinds, details), token)
    model.write(token, text[start - 1], edit kinds, edit details)
    at = start + choice.length
  }

  write_literals(
    text[at - 1..block.end],
    edit model,
    edit kinds,
    edit details,
    source,
    proof_only(at),
  )
  spec last = coder_of(model, kinds, details)
  payload = Payload { kinds: kinds.finish(), details: details.finish() }
  prove source.is_coded(
    block.end,
    last,
    outcome_of(payload.kinds, payload.details, model.beliefs()),
  )
  payload
}

// The first byte is only the one before them.
inline fn write_literals(
  bytes: [u8],
  edit model: Model,
  edit kinds: Writer,
  edit details: Writer,
  _source: ProofOnly<Source>,
  _start: ProofOnly<Int>,
) {
  spec first = coder_of(old model, old kinds, old details)
  spec end = _start - 1 + bytes.size
  proved require context_size <= _start <= end <= _source.end <= _source.text.size
  proved require bytes == _source.text[_start - 1..end]
  claim never panics
  claim model.slot_odds() == (old model).slot_odds()
  claim gets_to(_source, _start, first, end, coder_of(model, kinds, details))

  for i in 1..bytes.size {
    proof takes_step(_source, _start - 1 + i, coder_of(model, kinds, details), :literal(bytes[i]))
    model.write(:literal(bytes[i]), bytes[i - 1], edit kinds, edit details)
  }
}
