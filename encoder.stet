part of rolz

// Compresses bytes that arrive in pieces. The output doesn't depend on how they're divided.
pub unique type Encoder {
  pub readonly options: Options,
  prepared: Frozen<Prepared>?,
  blocks: BlockWriter,
  checksum: u32,
  has_header: Bool = false,

  // For claims, all that it has been given, and all that it has appended to any `out`.
  pub readonly given: ProofOnly<List<u8>> = proof_only([]),
  pub readonly written: ProofOnly<List<u8>> = proof_only([]),
}
  claim if @has_header {
    has_written(@written, @given, @options, bytes_of(@prepared), @blocks, @checksum)
  } else {
    @written.size == 0 and is_at_start(@given, @options, bytes_of(@prepared), @blocks, @checksum)
  }
  claim is_set_up(@blocks, @options)
    and @blocks.tables.rings.is_uncut()
    and @blocks.is_between_blocks()
  claim @blocks.window.waiting_size() < frame.full_block_size(@options) + lookahead
  // A slot takes 4 bytes for its place and 1 for its tag.
  claim @blocks.window.text.size + 5 * @blocks.tables.rings.size() <= ceiling(@options)

pub spec fn Encoder.sample_bytes(self) -> [u8] { bytes_of(@prepared) }

spec fn is_set_up(blocks: BlockWriter, options: Options) -> Bool {
  context_size <= blocks.window.at <= blocks.window.text.size
    and blocks.window.size == frame.window_size(options)
    and blocks.depth() == frame.depth(options)
    and blocks.window.at <= most_coded(options)
}

pub fn Encoder.new(options: Options = Options {}, sample: Sample? = none) -> Encoder {
  claim never panics
  claim result.options == options and result.given == [] and result.written == []
  claim result.sample_bytes() == sample_bytes(sample)

  prepared = prepared_of(sample)
  blocks = BlockWriter.new(frame.window_size(options), frame.depth(options), prepared)
  Encoder { options, prepared, blocks, checksum: frame.first_checksum(options, prepared?.label) }
}

// Takes the next bytes, and appends to `out` any blocks that they complete.
pub fn Encoder.write(edit self, bytes: [u8], edit out: List<u8>) {
  claim never panics
  claim terminates
  claim @options == old @options and @blocks.window.waiting_size() >= min(bytes.size, lookahead)
  claim identical(@prepared, old @prepared)
  claim @has_header and @given == old @given + bytes
  claim (old out).is_prefix_of(out) and @written == old @written + out[old out.size..]

  if not @has_header {
    header = frame.stream_header(frame.header_for(@options, @prepared?.label))
    out.extend(header)
    @written = proof_only(header)
    @has_header = true
  }

  // A block waits for the bytes that its search reads ahead, so that it sees the same ones however
  // they arrive.
  full_size = frame.full_block_size(@options)
  var taken: Size = 0
  while taken < bytes.size {
    invariant is_set_up(@blocks, @options)
      and @blocks.tables.rings.is_uncut()
      and taken <= bytes.size
    invariant @blocks.is_between_blocks()
    invariant min(taken, lookahead) <= @blocks.window.waiting_size() < full_size + lookahead

    // What's written is always the start of a valid stream of what has been taken.
    invariant has_written(@written, @given, @options, bytes_of(@prepared), @blocks, @checksum)
      and @given == old @given + bytes[..taken]
    decreases bytes.size - taken

    piece = bytes[taken..].first_items(full_size + lookahead - @blocks.window.waiting_size())
    spec without_piece = @blocks
    @blocks.add_text(piece)
    proof text_can_wait(
      @written,
      @given,
      piece,
      @options,
      bytes_of(@prepared),
      without_piece,
      @blocks,
      @checksum,
    )
    @given = proof_only(@given + piece)
    taken += piece.size
    if @blocks.window.waiting_size() == full_size + lookahead {
      spec (blocks, checksum, out_size) = (@blocks, @checksum, out.size)
      write_block(edit @blocks, edit @checksum, full_size, is_last: false, edit out)
      proof full_block_goes_on(
        @written,
        @given,
        @options,
        bytes_of(@prepared),
        blocks,
        checksum,
        out[out_size..],
        @blocks,
        @checksum,
      )
      @written = proof_only(@written + out[out_size..])
    }
  }
}

// Appends the rest of the stream to `out`. Without this, a reader refuses it as cut short.
pub fn Encoder.finish(take self, edit out: List<u8>) {
  claim never panics
  claim terminates
  claim (old out).is_prefix_of(out)
  claim Encoding {
    text: @given,
    options: @options,
    sample: @sample_bytes(),
    bytes: @written + out[old out.size..],
  }.is_valid()

  spec (text, options, sample) = (@given, @options, @sample_bytes())

  // These are only read ahead, and never coded.
  @write([u8(0); lookahead], edit out)
  spec (written, given, before, last_checksum, out_size) =
    (@written, @given, @blocks, @checksum, out.size)
  var Encoder { blocks, checksum, .. } = take self
  size = blocks.window.waiting_size() - lookahead
  write_block(edit blocks, edit checksum, size, is_last: true, edit out)

  proof last_block_ends(
    written,
    given,
    text,
    options,
    sample,
    before,
    last_checksum,
    out[out_size..],
    blocks,
    checksum,
  )
}

fn write_block(
  edit blocks: BlockWriter,
  edit checksum: u32,
  size: frame.BlockSize,
  is_last: Bool,
  edit out: List<u8>,
) {
  proved require blocks.is_between_blocks()
  proved require blocks.window.at + size + lookahead <= blocks.window.text.size < 1 << 32
  claim never panics
  claim terminates
  claim blocks.has_recorded() and (is_last or blocks.is_between_blocks())
  claim blocks.window.size == old blocks.window.size and blocks.depth() == (old blocks).depth()
  claim blocks.window.at <= most_kept(blocks.window.size, most_size(blocks.depth())) + size
  claim (old out).is_prefix_of(out)
  claim is_written_block(out[old out.size..], size, old blocks, old checksum, blocks, checksum)

  start = blocks.window.at
  checksum = frame.next_checksum(checksum, blocks.window.text[start..start + size])

  payload = blocks.encode(size, is_last)
  header = frame.BlockHeader {
    size,
    kinds_size: payload.kinds.size,
    details_size: payload.details.size,
    checksum,
  }

  out.extend(frame.block_header(header))
  out.extend(payload.kinds)
  out.extend(payload.details)
}
