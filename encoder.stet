part of rolz

// Compresses bytes that arrive in pieces. The output doesn't depend on how they're divided.
pub unique type Encoder {
  options: Options,
  blocks: BlockWriter,
  checksum: u32,
  has_header: Bool = false,
  has_block: Bool = false,
}
  claim is_set_up(@blocks, @options) and @blocks.tables.rings.is_uncut()
  claim @blocks.window.waiting_size() < frame.full_block_size(@options) + lookahead
  claim @has_block
    or (@blocks.window.at == context_size
      and @blocks.tables.rings.is_new()
      and @blocks.tables.is_blank())

spec fn is_set_up(blocks: BlockWriter, options: Options) -> Bool {
  blocks.has_recorded()
    and blocks.window.size == frame.window_size(options)
    and blocks.depth() == frame.depth(options)
}

pub fn Encoder.new(options: Options = Options {}) -> Encoder {
  claim never panics

  blocks = BlockWriter.new(frame.window_size(options), frame.depth(options))
  Encoder { options, blocks, checksum: frame.first_checksum(options) }
}

// Takes the next bytes, and appends to `out` any blocks that they complete.
pub fn Encoder.write(edit self, bytes: [u8], edit out: List<u8>) {
  claim never panics
  claim terminates
  claim @options == old @options and @blocks.window.waiting_size() >= min(bytes.size, lookahead)

  if not @has_header {
    out.extend(frame.stream_header(@options))
    @has_header = true
  }

  // A block waits for the bytes that its search reads ahead, so that it sees the same ones however
  // they arrive.
  full_size = frame.full_block_size(@options)
  var taken: Size = 0
  while taken < bytes.size {
    invariant is_set_up(@blocks, @options)
      and @blocks.tables.rings.is_uncut()
      and taken <= bytes.size
    invariant min(taken, lookahead) <= @blocks.window.waiting_size() < full_size + lookahead
    invariant @has_block
      or (@blocks.window.at == context_size
        and @blocks.tables.rings.is_new()
        and @blocks.tables.is_blank())
    decreases bytes.size - taken

    piece = bytes[taken..].first_items(full_size + lookahead - @blocks.window.waiting_size())
    @blocks.add_text(piece)
    taken += piece.size
    if @blocks.window.waiting_size() == full_size + lookahead {
      write_block(edit @blocks, edit @checksum, full_size, edit out)
      @has_block = true
    }
  }
}

// Appends the rest of the stream to `out`. Without this, a reader refuses it as cut short.
pub fn Encoder.finish(take self, edit out: List<u8>) {
  claim never panics
  claim terminates

  // These are only read ahead, and never coded.
  @write([u8(0); lookahead], edit out)
  var Encoder { blocks, checksum, has_block, .. } = take self
  size = blocks.window.waiting_size() - lookahead
  if not has_block { blocks.plan_for_only(size) }
  write_block(edit blocks, edit checksum, size, edit out)
}

fn write_block(
  edit blocks: BlockWriter,
  edit checksum: u32,
  size: frame.BlockSize,
  edit out: List<u8>,
) {
  proved require blocks.is_ready_for(size)
  claim never panics
  claim terminates
  claim blocks.has_recorded()
    and blocks.tables.rings.is_uncut() == (old blocks).tables.rings.is_uncut()
  claim blocks.window.size == old blocks.window.size and blocks.depth() == (old blocks).depth()
  claim blocks.window.has_moved_on(old blocks.window, size)

  start = blocks.window.at
  checksum = frame.next_checksum(checksum, blocks.window.text[start..start + size])

  payload = blocks.encode(size)
  header = frame.BlockHeader {
    size,
    kinds_size: payload.kinds.size,
    details_size: payload.details.size,
    checksum,
  }

  out.extend(frame.block_header(header))
  out.extend(payload.kinds)
  out.extend(payload.details)
}
