part of rolz

// Whether the window's text is the end of the sample and all that was given.
spec fn holds_end_of(blocks: BlockWriter, sample: [u8], given: [u8]) -> Bool {
  (history, window) = ([0, 0] + sample + given, blocks.window)
  dropped = history.size - window.text.size
  context_size <= window.at <= window.text.size
    and window.waiting_size() <= given.size
    and (dropped == 0 or (dropped > 0 and window.at >= context_size + window.size))
    and window.text == history[dropped..]
}

spec fn progress_of(written: [u8], given: [u8], blocks: BlockWriter, checksum: u32) -> Progress {
  Progress {
    text_size: given.size - blocks.window.waiting_size(),
    offset: written.size,
    beliefs: blocks.model.beliefs(),
    checksum,
  }
}

spec fn is_at_start(
  given: [u8],
  options: Options,
  sample: [u8],
  blocks: BlockWriter,
  checksum: u32,
) -> Bool {
  given.size == 0
    and blocks.window.starts_after(sample)
    and blocks.model.beliefs() == first_progress(options, sample).beliefs
    and checksum == first_progress(options, sample).checksum
}

spec fn starts_with(
  encoding: Encoding,
  options: Options,
  sample: [u8],
  written: [u8],
  given: [u8],
  text_size: Int,
) -> Bool {
  encoding.options == options
    and encoding.sample == sample
    and written.is_prefix_of(encoding.bytes)
    and 0 <= text_size <= min(given.size, encoding.text.size)
    and every i in 0..text_size { encoding.text[i] == given[i] }
}

// Whether what's written is the start of a valid stream, whatever valid blocks come after it.
spec fn has_written(
  written: [u8],
  given: [u8],
  options: Options,
  sample: [u8],
  blocks: BlockWriter,
  checksum: u32,
) -> Bool {
  opaque
  now = progress_of(written, given, blocks, checksum)
  holds_end_of(blocks, sample, given) and every encoding: Encoding {
    if starts_with(encoding, options, sample, written, given, now.text_size)
        and encoding.goes_on_from(now) {
      encoding.is_valid()
    }
  }
}

proof fn text_can_wait(
  written: [u8],
  given: [u8],
  piece: [u8],
  options: Options,
  sample: [u8],
  before: BlockWriter,
  after: BlockWriter,
  checksum: u32,
) {
  require has_written(written, given, options, sample, before, checksum),
    identical(after.model, before.model)
  require after.window.text == before.window.text + piece
  require (after.window.at, after.window.size) == (before.window.at, before.window.size)
  claim has_written(written, given + piece, options, sample, after, checksum)
}

// Whether these bytes are a header and a payload for the writer's next `size` bytes.
spec fn is_written_block(
  bytes: [u8],
  size: Int,
  before: BlockWriter,
  first_checksum: u32,
  after: BlockWriter,
  checksum: u32,
) -> Bool {
  start = frame.block_header_size
  if bytes.size < start { return false }
  header = frame.parse_block_header(bytes[..start], frame.max_block_size) else return false
  (window, middle) = (before.window, start + header.kinds_size)
  (header.size, header.checksum) == (size, checksum)
    and bytes.size == middle + header.details_size
    and window.at + size <= window.text.size
    and checksum == frame.next_checksum(first_checksum, window.text[window.at..window.at + size])
    and after.window.has_moved_on(window, size)
    and after.source().is_block(
      after.window.at - size,
      bytes[start..middle],
      bytes[middle..],
      before.model.beliefs(),
      after.model.beliefs(),
    )
}

proof fn block_is_in_stream(
  encoding: Encoding,
  written: [u8],
  given: [u8],
  size: Int,
  before: BlockWriter,
  first_checksum: u32,
  bytes: [u8],
  after: BlockWriter,
  checksum: u32,
) {
  spec now = progress_of(written, given, before, first_checksum)
  spec next = progress_of(written + bytes, given, after, checksum)

  require holds_end_of(before, encoding.sample, given),
    is_set_up(after, encoding.options),
    before.window.size == after.window.size
  require is_written_block(bytes, size, before, first_checksum, after, checksum),
    size <= frame.full_block_size(encoding.options)
  require starts_with(
    encoding,
    encoding.options,
    encoding.sample,
    written + bytes,
    given,
    next.text_size,
  )

  claim starts_with(encoding, encoding.options, encoding.sample, written, given, now.text_size)
  claim encoding.header_at(now.offset) is some(header)
    and header.size == size
    and now.after(header, next.beliefs) == next
    and encoding.has_block(now, header, next.beliefs)

  start = frame.block_header_size
  if frame.parse_block_header(bytes[..start], frame.max_block_size) is some(header) {
    prove encoding.header_at(now.offset) == header
    middle = start + header.kinds_size
    rules.block_is_same(
      encoding.source_up_to(next.text_size),
      after.source(),
      encoding.place_of(next.text_size) - after.window.at,
      after.window.at - size,
      bytes[start..middle],
      bytes[middle..],
      now.beliefs,
      next.beliefs,
    )
  }
}

proof fn full_block_goes_on(
  written: [u8],
  given: [u8],
  options: Options,
  sample: [u8],
  before: BlockWriter,
  first_checksum: u32,
  bytes: [u8],
  after: BlockWriter,
  checksum: u32,
) {
  spec size = frame.full_block_size(options)

  require has_written(written, given, options, sample, before, first_checksum),
    is_set_up(before, options),
    is_set_up(after, options)
  require is_written_block(bytes, size, before, first_checksum, after, checksum)

  claim has_written(written + bytes, given, options, sample, after, checksum)

  (now, next) = (
    progress_of(written, given, before, first_checksum),
    progress_of(written + bytes, given, after, checksum),
  )
  prove every encoding: Encoding {
    if starts_with(encoding, options, sample, written + bytes, given, next.text_size)
        and encoding.goes_on_from(next) {
      starts_with(encoding, options, sample, written, given, now.text_size)
        and encoding.goes_on_from(now)
    }
  } by {
    block_is_in_stream(
      encoding, written, given, size, before, first_checksum, bytes, after, checksum,
    )
  }
}

proof fn last_block_ends(
  written: [u8],
  given: [u8],
  text: [u8],
  options: Options,
  sample: [u8],
  before: BlockWriter,
  first_checksum: u32,
  bytes: [u8],
  after: BlockWriter,
  checksum: u32,
) {
  spec size = before.window.waiting_size() - lookahead

  require has_written(written, given, options, sample, before, first_checksum),
    is_set_up(before, options),
    is_set_up(after, options)
  require is_written_block(bytes, size, before, first_checksum, after, checksum),
    size < frame.full_block_size(options)
  require text.is_prefix_of(given), given.size == text.size + lookahead

  spec encoding = Encoding { text, options, sample, bytes: written + bytes }
  claim encoding.is_valid()

  block_is_in_stream(encoding, written, given, size, before, first_checksum, bytes, after, checksum)
}
