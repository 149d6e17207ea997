part of rolz

// Compresses bytes that arrive in pieces. The output doesn't depend on how they're divided.
pub unique type Encoder {
  options: Options,
  blocks: BlockWriter,
  checksum: u32,
  has_header: Bool = false,
  has_block: Bool = false,
}

pub fn Encoder.new(options: Options = Options {}) -> Encoder {
  blocks = BlockWriter.new(frame.window_size(options), frame.depth(options))
  Encoder { options, blocks, checksum: frame.first_checksum(options) }
}

// Takes the next bytes, and appends to `out` any blocks that they complete.
pub fn Encoder.write(edit self, bytes: [u8], edit out: List<u8>) {
  if not @has_header {
    out.extend(frame.stream_header(@options))
    @has_header = true
  }

  // A block waits for the bytes that its search reads ahead, so that it sees the same ones however
  // they arrive.
  full_size = frame.full_block_size(@options)
  var taken: Size = 0
  while taken < bytes.size {
    piece = bytes[taken..].first_items(full_size + lookahead - @waiting_size())
    @blocks.window.text.extend(piece)
    taken += piece.size
    if @waiting_size() == full_size + lookahead { @write_block(full_size, edit out) }
  }
}

// Appends the rest of the stream to `out`. Without this, a reader refuses it as cut short.
pub fn Encoder.finish(take self, edit out: List<u8>) {
  // These are only read ahead, and never coded.
  @write([u8(0); lookahead], edit out)
  @write_block(@waiting_size() - lookahead, edit out)
}

fn Encoder.waiting_size(self) -> Size { @blocks.window.text.size - @blocks.window.at }

fn Encoder.write_block(edit self, size: frame.BlockSize, edit out: List<u8>) {
  start = @blocks.window.at
  is_whole_text = not @has_block and size < frame.full_block_size(@options)
  if is_whole_text { @blocks.tables.plan_for(@blocks.window.text[..start + size]) }
  @has_block = true
  @checksum = frame.next_checksum(@checksum, @blocks.window.text[start..start + size])

  payload = @blocks.encode(size)
  header = frame.BlockHeader {
    size,
    kinds_size: payload.kinds.size,
    details_size: payload.details.size,
    checksum: @checksum,
  }

  out.extend(frame.block_header(header))
  out.extend(payload.kinds)
  out.extend(payload.details)
}
