part of rolz

// Whether a decoder is where it should be in this stream. `waiting` is the input that it hasn't
// used.
spec fn Stage.follows(
  self,
  encoding: Encoding,
  waiting: [u8],
  pushed: [u8],
  returned: [u8],
) -> Bool {
  match self {
    :starting => waiting == pushed and returned.size == 0
    :reading(stream) =>
      stream.follows(encoding, waiting, pushed) and returned == encoding.text[..stream.text_size]
    :ended => waiting.size == 0 and pushed.size == encoding.bytes.size and returned == encoding.text
    :failed(_) => false
  }
}

spec fn Stream.progress(self, waiting: [u8], pushed: [u8]) -> Progress {
  beliefs = if @blocks is some(blocks) { blocks.model.beliefs() } else { tokens.first_beliefs() }
  Progress {
    text_size: @text_size,
    offset: pushed.size - waiting.size,
    beliefs,
    checksum: @checksum,
  }
}

spec fn Stream.follows(self, encoding: Encoding, waiting: [u8], pushed: [u8]) -> Bool {
  @options == encoding.options
    and bytes_of(@prepared) == encoding.sample
    and @text_size <= encoding.text.size
    and waiting.size <= pushed.size
    and waiting == pushed[pushed.size - waiting.size..]
    and encoding.goes_on_from(@progress(waiting, pushed))
    and if @blocks is some(blocks) {
      blocks.window.is_tail_of(encoding.history(), encoding.place_of(@text_size))
    } else {
      @text_size == 0
    }
}

spec fn Stream.has_read(self, encoding: Encoding, size: Int, waiting: [u8], pushed: [u8]) -> Bool {
  if size < frame.full_block_size(@options) {
    @text_size == encoding.text.size and waiting.size == 0 and pushed.size == encoding.bytes.size
  } else {
    @follows(encoding, waiting, pushed)
  }
}

// What `goes_on_from` says of the next block, if it leaves these odds.
spec fn comes_next(
  encoding: Encoding,
  now: Progress,
  header: frame.BlockHeader,
  beliefs: Beliefs,
) -> Bool {
  encoding.has_block(now, header, beliefs)
    and if header.size < frame.full_block_size(encoding.options) {
      encoding.ends_at(now.after(header, beliefs))
    } else {
      encoding.goes_on_from(now.after(header, beliefs))
    }
}

spec fn Stream.awaits(self, encoding: Encoding, waiting: [u8], pushed: [u8]) -> Bool {
  pushed.is_prefix_of(encoding.bytes) and @follows(encoding, waiting, pushed)
}

proof fn block_is_coming(stream: Stream, waiting: [u8], pushed: [u8]) {
  spec now = stream.progress(waiting, pushed)
  spec start = frame.block_header_size
  claim every encoding: Encoding {
    if stream.awaits(encoding, waiting, pushed) {
      encoding.header_at(now.offset) is some(header)
        and now.text_size + header.size <= encoding.text.size
        and now.offset + start + header.kinds_size + header.details_size <= encoding.bytes.size
        and (waiting.size < start
          or frame.parse_block_header(waiting[..start], frame.full_block_size(stream.options))
            == header)
        and any beliefs: Beliefs { comes_next(encoding, now, header, beliefs) }
    }
  }
}

spec fn meant_by(
  encoding: Encoding,
  now: Progress,
  header: frame.BlockHeader,
  beliefs: Beliefs,
) -> Meant {
  Meant { source: encoding.source_up_to(now.text_size + header.size), beliefs }
}

// `blocks` is the stream's reader, or a new one if it has none yet.
proof fn block_has_come(
  stream: Stream,
  waiting: [u8],
  pushed: [u8],
  header: frame.BlockHeader,
  blocks: BlockReader,
) {
  spec now = stream.progress(waiting, pushed)
  spec start = frame.block_header_size
  spec middle = start + header.kinds_size
  spec end = middle + header.details_size

  require end <= waiting.size,
    frame.parse_block_header(waiting[..start], frame.full_block_size(stream.options)) == header
  require blocks.window.size == frame.window_size(stream.options),
    blocks.depth() == frame.depth(stream.options)
  require blocks.model.beliefs() == now.beliefs
  require if stream.blocks is some(own) {
    blocks.window == own.window
  } else {
    blocks.window.starts_after(bytes_of(stream.prepared))
  }

  claim every encoding: Encoding {
    if stream.awaits(encoding, waiting, pushed) {
      any beliefs: Beliefs {
        comes_next(encoding, now, header, beliefs)
          and meant_by(encoding, now, header, beliefs).is_next(
            header.size,
            waiting[start..middle],
            waiting[middle..end],
            blocks.window,
            blocks.depth(),
            blocks.model,
          )
      }
    }
  } by {
    block_is_coming(stream, waiting, pushed)
  }
}
