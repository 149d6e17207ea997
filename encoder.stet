part of rolz

// Compresses bytes that arrive in pieces. The output doesn't depend on how they're divided.
pub unique type Encoder {
  pub readonly options: Options,
  prepared: Frozen<Prepared>?,
  blocks: BlockWriter,
  checksum: u32,
  has_header: Bool = false,

  // For claims, all that it has been given, and all that it has appended to any `out`.
  pub readonly given: ProofOnly<List<u8>> = proof_only([]),
  pub readonly written: ProofOnly<List<u8>> = proof_only([]),
}
  claim if @has_header { @state().is_on_track() } else { @state().is_at_start() }
  claim follows_options(@blocks, @options) and @blocks.is_between_blocks()
  claim @blocks.window.waiting_size() < frame.full_block_size(@options) + lookahead
  // A slot takes 4 bytes for its place and 1 for its tag.
  claim @blocks.window.text.size + 5 * @blocks.tables.rings.size() <= ceiling(@options)

pub spec fn Encoder.sample_bytes(self) -> [u8] { bytes_of(@prepared) }

spec fn follows_options(blocks: BlockWriter, options: Options) -> Bool {
  context_size <= blocks.window.at <= blocks.window.text.size
    and blocks.window.size == frame.window_size(options)
    and blocks.depth() == frame.depth(options)
    and blocks.window.at <= most_coded(options)
}

pub fn Encoder.new(options: Options = Options {}, sample: Sample? = none) -> Encoder {
  claim never panics
  claim result.options == options and result.given == [] and result.written == []
  claim result.sample_bytes() == sample_bytes(sample)

  prepared = prepared_of(sample)
  blocks = BlockWriter.new(frame.window_size(options), frame.depth(options), prepared)
  Encoder { options, prepared, blocks, checksum: frame.first_checksum(options, prepared?.label) }
}

// Takes the next bytes, and appends to `out` any blocks that they complete.
pub fn Encoder.write(edit self, bytes: [u8], edit out: List<u8>) {
  claim never panics
  claim terminates
  claim @options == old @options and @blocks.window.waiting_size() >= min(bytes.size, lookahead)
  claim identical(@prepared, old @prepared)
  claim @has_header and @given == old @given + bytes
  claim (old out).is_prefix_of(out) and @written == old @written + out[old out.size..]

  if not @has_header { @write_header(edit out) }

  var taken: Size = 0
  while taken < bytes.size {
    invariant @has_header and taken <= bytes.size and @given == old @given + bytes[..taken]
    invariant min(taken, lookahead) <= @blocks.window.waiting_size()
    decreases bytes.size - taken

    piece = bytes[taken..].first_items(@room())
    @write_piece(piece, edit out)
    taken += piece.size
  }
}

// Appends the rest of the stream to `out`. Without this, a reader refuses it as cut short.
pub fn Encoder.finish(take self, edit out: List<u8>) {
  claim never panics
  claim terminates
  claim (old out).is_prefix_of(out)
  claim Encoding {
    text: @given,
    options: @options,
    sample: @sample_bytes(),
    bytes: @written + out[old out.size..],
  }.is_valid()

  spec text = @given

  // These are only read ahead, and never coded.
  @write([u8(0); lookahead], edit out)
  spec (before, start) = (@state(), out.size)
  var Encoder { blocks, checksum, .. } = take self
  size = blocks.window.waiting_size() - lookahead
  write_block(edit blocks, edit checksum, size, is_last: true, edit out)
  proof last_block_ends(before, before.after_block(out[start..], blocks, checksum), text)
}

fn Encoder.write_header(edit self, edit out: List<u8>) {
  proved require not @has_header

  header = frame.stream_header(frame.header_for(@options, @prepared?.label))
  out.extend(header)
  @written = proof_only(header)
  @has_header = true
}

// How many more bytes make the next block ready. It waits for those that its search reads ahead, so
// that it sees the same ones however they arrive.
fn Encoder.room(self) -> Size {
  frame.full_block_size(@options) + lookahead - @blocks.window.waiting_size()
}

// Takes bytes that there's room for, and writes a block if they fill it.
fn Encoder.write_piece(edit self, piece: [u8], edit out: List<u8>) {
  proved require @has_header and piece.size <= @room()
  claim @has_header and @given == old @given + piece
  claim (old out).is_prefix_of(out) and @written == old @written + out[old out.size..]

  is_full = piece.size == @room()
  @blocks.add_text(piece)
  @given = proof_only(@given + piece)
  proof text_can_wait((old self).state(), @state(), piece)
  if not is_full { return }

  spec before = @state()
  size = frame.full_block_size(@options)
  write_block(edit @blocks, edit @checksum, size, is_last: false, edit out)
  @written = proof_only(@written + out[old out.size..])
  proof full_block_goes_on(before, @state())
}

fn write_block(
  edit blocks: BlockWriter,
  edit checksum: u32,
  size: frame.BlockSize,
  is_last: Bool,
  edit out: List<u8>,
) {
  proved require blocks.is_between_blocks()
  proved require blocks.window.at + size + lookahead <= blocks.window.text.size < 1 << 32
  claim never panics
  claim terminates
  claim blocks.has_recorded() and (is_last or blocks.is_between_blocks())
  claim blocks.window.size == old blocks.window.size and blocks.depth() == (old blocks).depth()
  claim blocks.window.at <= most_kept(blocks.window.size, most_size(blocks.depth())) + size
  claim (old out).is_prefix_of(out)
  claim is_written_block(out[old out.size..], size, old blocks, old checksum, blocks, checksum)

  start = blocks.window.at
  checksum = frame.next_checksum(checksum, blocks.window.text[start..start + size])

  payload = blocks.encode(size, is_last)
  header = frame.BlockHeader {
    size,
    kinds_size: payload.kinds.size,
    details_size: payload.details.size,
    checksum,
  }

  out.extend(frame.block_header(header))
  out.extend(payload.kinds)
  out.extend(payload.details)
}
