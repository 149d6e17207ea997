part of rolz

// An Encoder at one moment, as its proofs see it.
spec data WriterState {
  options: Options,
  sample: List<u8>,
  given: List<u8>,
  written: List<u8>,
  blocks: BlockWriter,
  checksum: u32,
}

spec fn Encoder.state(self) -> WriterState {
  WriterState {
    options: @options,
    sample: @sample_bytes(),
    given: @given,
    written: @written,
    blocks: @blocks,
    checksum: @checksum,
  }
}

spec fn WriterState.after_block(
  self,
  bytes: [u8],
  blocks: BlockWriter,
  checksum: u32,
) -> WriterState {
  WriterState { ..self, written: @written + bytes, blocks, checksum }
}

spec fn WriterState.progress(self) -> Progress {
  Progress {
    text_size: @given.size - @blocks.window.waiting_size(),
    offset: @written.size,
    beliefs: @blocks.model.beliefs(),
    checksum: @checksum,
  }
}

spec fn WriterState.is_at_start(self) -> Bool {
  first = first_progress(@options, @sample)
  @given.size == 0
    and @written.size == 0
    and @blocks.window.starts_after(@sample)
    and @blocks.model.beliefs() == first.beliefs
    and @checksum == first.checksum
}

// Whether the window's text is the end of the sample and all that was given.
spec fn WriterState.holds_latest_text(self) -> Bool {
  (history, window) = ([0, 0] + @sample + @given, @blocks.window)
  dropped = history.size - window.text.size
  context_size <= window.at <= window.text.size
    and window.waiting_size() <= @given.size
    and (dropped == 0 or (dropped > 0 and window.at >= context_size + window.size))
    and window.text == history[dropped..]
}

// Whether an encoding starts with the text that has been coded, and the bytes that were written.
spec fn WriterState.starts(self, encoding: Encoding) -> Bool {
  text_size = @progress().text_size
  encoding.options == @options
    and encoding.sample == @sample
    and @written.is_prefix_of(encoding.bytes)
    and 0 <= text_size <= min(@given.size, encoding.text.size)
    and every i in 0..text_size { encoding.text[i] == @given[i] }
}

// Whether what's written is the start of a valid stream, whatever valid blocks come after it.
spec fn WriterState.is_on_track(self) -> Bool {
  opaque
  @holds_latest_text() and every encoding: Encoding {
    if @starts(encoding) and encoding.goes_on_from(@progress()) { encoding.is_valid() }
  }
}

proof fn text_can_wait(before: WriterState, after: WriterState, piece: [u8]) {
  spec window = before.blocks.window

  require before.is_on_track()
  require identical(after, WriterState {
    ..before,
    given: before.given + piece,
    blocks: after.blocks,
  })

  require identical(after.blocks.model, before.blocks.model),
    after.blocks.window.text == window.text + piece
  require (after.blocks.window.at, after.blocks.window.size) == (window.at, window.size)

  claim after.is_on_track()
}

// Whether these bytes are a header and a payload for the writer's next `size` bytes.
spec fn is_written_block(
  bytes: [u8],
  size: Int,
  before: BlockWriter,
  first_checksum: u32,
  after: BlockWriter,
  checksum: u32,
) -> Bool {
  start = frame.block_header_size
  if bytes.size < start { return false }
  header = frame.parse_block_header(bytes[..start], frame.max_block_size) else return false
  (window, middle) = (before.window, start + header.kinds_size)
  (header.size, header.checksum) == (size, checksum)
    and bytes.size == middle + header.details_size
    and window.at + size <= window.text.size
    and checksum == frame.next_checksum(first_checksum, window.text[window.at..window.at + size])
    and after.window.has_moved_on(window, size)
    and after.source().is_block(
      after.window.at - size,
      bytes[start..middle],
      bytes[middle..],
      before.model.beliefs(),
      after.model.beliefs(),
    )
}

// Whether this is the earlier state once a block of `size` bytes has been written.
spec fn WriterState.is_block_after(self, before: WriterState, size: Int) -> Bool {
  if not before.written.is_prefix_of(@written) { return false }
  bytes = @written[before.written.size..]
  identical(self, before.after_block(bytes, @blocks, @checksum))
    and follows_options(before.blocks, @options)
    and follows_options(@blocks, @options)
    and is_written_block(bytes, size, before.blocks, before.checksum, @blocks, @checksum)
}

proof fn block_is_in_stream(
  before: WriterState,
  after: WriterState,
  size: Int,
  encoding: Encoding,
) {
  spec now = before.progress()
  spec next = after.progress()

  require before.holds_latest_text(), after.is_block_after(before, size), after.starts(encoding)
  require size <= frame.full_block_size(encoding.options)

  claim before.starts(encoding)
  claim encoding.header_at(now.offset) is some(header)
    and header.size == size
    and now.after(header, next.beliefs) == next
    and encoding.has_block(now, header, next.beliefs)

  (bytes, start) = (after.written[now.offset..], frame.block_header_size)
  if frame.parse_block_header(bytes[..start], frame.max_block_size) is some(header) {
    prove encoding.header_at(now.offset) == header
    (middle, end) = (start + header.kinds_size, after.blocks.window.at)
    rules.block_is_same(
      encoding.source_up_to(next.text_size),
      after.blocks.source(),
      encoding.place_of(next.text_size) - end,
      end - size,
      bytes[start..middle],
      bytes[middle..],
      now.beliefs,
      next.beliefs,
    )
  }
}

proof fn full_block_goes_on(before: WriterState, after: WriterState) {
  spec size = frame.full_block_size(before.options)

  require before.is_on_track(), after.is_block_after(before, size)

  claim after.is_on_track()

  prove every encoding: Encoding {
    if after.starts(encoding) and encoding.goes_on_from(after.progress()) {
      before.starts(encoding) and encoding.goes_on_from(before.progress())
    }
  } by {
    block_is_in_stream(before, after, size, encoding)
  }
}

// `text` is what was given, less the bytes that `finish` adds to be read ahead.
proof fn last_block_ends(before: WriterState, after: WriterState, text: [u8]) {
  spec size = before.blocks.window.waiting_size() - lookahead

  require before.is_on_track(), after.is_block_after(before, size)
  require size < frame.full_block_size(before.options)
  require text.is_prefix_of(before.given), before.given.size == text.size + lookahead

  spec encoding = Encoding {
    text,
    options: after.options,
    sample: after.sample,
    bytes: after.written,
  }

  claim encoding.is_valid()

  block_is_in_stream(before, after, size, encoding)
}
