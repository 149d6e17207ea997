part of rolz

// Whether a decoder is where it should be in this stream. `waiting` is the input that it hasn't
// used.
spec fn Stage.follows(self, whole: Whole, waiting: [u8], pushed: [u8], returned: [u8]) -> Bool {
  match self {
    :starting => waiting == pushed and returned.size == 0
    :reading(stream) =>
      stream.follows(whole, waiting, pushed) and returned == whole.text[..stream.text_size]
    :ended => waiting.size == 0 and pushed.size == whole.bytes.size and returned == whole.text
    :failed(_) => false
  }
}

spec fn Stream.progress(self, waiting: [u8], pushed: [u8]) -> Progress {
  beliefs = if @blocks is some(blocks) { blocks.model.beliefs() } else { tokens.first_beliefs() }
  Progress {
    text_size: @text_size,
    offset: pushed.size - waiting.size,
    beliefs,
    checksum: @checksum,
  }
}

spec fn Stream.follows(self, whole: Whole, waiting: [u8], pushed: [u8]) -> Bool {
  @options == whole.options
    and bytes_of(@sample) == whole.sample
    and @text_size <= whole.text.size
    and waiting.size <= pushed.size
    and waiting == pushed[pushed.size - waiting.size..]
    and whole.goes_on_from(@progress(waiting, pushed))
    and if @blocks is some(blocks) {
      blocks.window.is_tail_of(whole.history(), whole.place_of(@text_size))
    } else {
      @text_size == 0
    }
}

spec fn Stream.has_read(self, whole: Whole, size: Int, waiting: [u8], pushed: [u8]) -> Bool {
  if size < frame.full_block_size(@options) {
    @text_size == whole.text.size and waiting.size == 0 and pushed.size == whole.bytes.size
  } else {
    @follows(whole, waiting, pushed)
  }
}

// What `goes_on_from` says of the next block, if it leaves these odds.
spec fn comes_next(
  whole: Whole,
  now: Progress,
  header: frame.BlockHeader,
  beliefs: Beliefs,
) -> Bool {
  whole.has_block(now, header, beliefs)
    and if header.size < frame.full_block_size(whole.options) {
      whole.ends_at(now.after(header, beliefs))
    } else {
      whole.goes_on_from(now.after(header, beliefs))
    }
}

spec fn Stream.awaits(self, whole: Whole, waiting: [u8], pushed: [u8]) -> Bool {
  pushed.is_prefix_of(whole.bytes) and @follows(whole, waiting, pushed)
}

proof fn block_is_coming(stream: Stream, waiting: [u8], pushed: [u8]) {
  spec now = stream.progress(waiting, pushed)
  spec start = frame.block_header_size
  claim every whole: Whole {
    if stream.awaits(whole, waiting, pushed) {
      whole.header_at(now.offset) is some(header)
        and now.text_size + header.size <= whole.text.size
        and now.offset + start + header.kinds_size + header.details_size <= whole.bytes.size
        and (waiting.size < start
          or frame.parse_block_header(waiting[..start], frame.full_block_size(stream.options))
            == header)
        and any beliefs: Beliefs { comes_next(whole, now, header, beliefs) }
    }
  }
}

spec fn meant_by(
  whole: Whole,
  now: Progress,
  header: frame.BlockHeader,
  beliefs: Beliefs,
) -> Meant {
  Meant { source: whole.source_up_to(now.text_size + header.size), beliefs }
}

// `blocks` is the stream's reader, or a new one if it has none yet.
proof fn block_has_come(
  stream: Stream,
  waiting: [u8],
  pushed: [u8],
  header: frame.BlockHeader,
  blocks: BlockReader,
) {
  spec now = stream.progress(waiting, pushed)
  spec start = frame.block_header_size
  spec middle = start + header.kinds_size
  spec end = middle + header.details_size

  require end <= waiting.size,
    frame.parse_block_header(waiting[..start], frame.full_block_size(stream.options)) == header
  require blocks.window.size == frame.window_size(stream.options),
    blocks.depth() == frame.depth(stream.options)
  require blocks.model.beliefs() == now.beliefs
  require if stream.blocks is some(own) {
    blocks.window == own.window
  } else {
    blocks.window.starts_after(bytes_of(stream.sample))
  }

  claim every whole: Whole {
    if stream.awaits(whole, waiting, pushed) {
      any beliefs: Beliefs {
        comes_next(whole, now, header, beliefs)
          and meant_by(whole, now, header, beliefs).is_next(
            header.size,
            waiting[start..middle],
            waiting[middle..end],
            blocks.window,
            blocks.depth(),
            blocks.model,
          )
      }
    }
  } by {
    block_is_coming(stream, waiting, pushed)
  }
}
