// Takes each block of a stream from the input, and checks it. codec/block_reader.stet decodes it.

part of rolz

// `prepared` is the sample that it was written with. `blocks` is made at the first block, which
// shows whether the text is short.
type Stream {
  options: Options,
  prepared: Frozen<Prepared>?,
  blocks: BlockReader? = none,
  checksum: u32,
  text_size: Size = 0,
}

fn Stream.new(options: Options, take prepared: Frozen<Prepared>?) -> Stream {
  checksum = frame.first_checksum(options, prepared?.label)
  Stream { options, prepared, checksum }
}

spec fn Stream.is_ready(self, max_bytes: Int) -> Bool {
  @text_size <= max_bytes
    and if @blocks is some(blocks) {
      blocks.tables is :long(_)
        and blocks.is_ready_for(0)
        and blocks.window.size == frame.window_size(@options)
        and blocks.depth() == frame.depth(@options)
        and blocks.window.at <= most_coded(@options)
    } else {
      true
    }
}

// Whether some of the next block has yet to arrive.
spec fn lacks_block(waiting: [u8], options: Options) -> Bool {
  start = frame.block_header_size
  waiting.size < start
    or (frame.parse_block_header(waiting[..start], frame.full_block_size(options)) is some(header)
      and waiting.size < start + header.kinds_size + header.details_size)
}

// Appends a block's text to `out`, and returns its size. Returns none, and takes no input, until
// the whole block has arrived.
fn Stream.read_block(
  edit self,
  edit input: streams.Buffer,
  max_bytes: Size,
  edit out: List<u8>,
  _pushed: ProofOnly<List<u8>>,
) -> Size? fails DecodeError {
  proved require @is_ready(max_bytes)
  claim never panics
  claim terminates
  claim @options == old @options
  claim if fails { out == old out }
  claim if succeeds {
    (result is none) == lacks_block((old input).buffered(), @options)
  }

  claim if succeeds and result is none {
    out == old out
      and identical(self, old self)
      and identical(input, old input)
      and input.size() < frame.block_header_size + frame.max_block_size
  }

  claim if succeeds and result is some(size) {
    out.size == old out.size + size
      and size <= frame.max_block_size
      and @text_size == old @text_size + size <= max_bytes
      and input.size() < (old input).size()
      and (size < frame.full_block_size(@options) or @is_ready(max_bytes))
  }

  // No text comes out unless it has the checksum that's in its block's header.
  claim if succeeds and result is not none {
    out[..old out.size] == old out
      and @checksum == frame.next_checksum(old @checksum, out[old out.size..])
      and (old input).buffered().le32(format.checksum_offset) == @checksum
  }

  spec first = old self
  spec waiting = (old input).buffered()
  claim every encoding: Encoding {
    if is_readable_start(encoding, _pushed, max_bytes, encoding.sample)
        and first.follows(encoding, waiting, _pushed) {
      succeeds
        and if result is some(size) {
          @has_read(encoding, size, input.buffered(), _pushed)
            and out == old out + encoding.text[first.text_size..@text_size]
        } else {
          _pushed.size < encoding.bytes.size
        }
    }
  }

  damaged = DecodeError.damaged(input.position())
  bytes = input.buffered()
  kinds_start = frame.block_header_size
  header_bytes = try bytes.slice(0, kinds_start)
  header = frame.parse_block_header(header_bytes, frame.full_block_size(@options)) else fail damaged
  if header.size > max_bytes - @text_size { fail :too_large(max_bytes) }

  details_start = kinds_start + header.kinds_size
  end = details_start + header.details_size
  details = try bytes.slice(details_start, end)

  if @blocks is none {
    total_size = if header.size < frame.full_block_size(@options) { header.size } else { none }
    @blocks =
      BlockReader.new(frame.window_size(@options), frame.depth(@options), total_size, @prepared)
  }

  edit blocks = @blocks else panic("it was just made")
  proof block_has_come(first, waiting, _pushed, header, blocks)
  blocks.decode(header.size, bytes[kinds_start..details_start], details) catch _ { fail damaged }
  text = blocks.window.text.last_items(header.size)
  @checksum = frame.next_checksum(@checksum, text)
  if @checksum != header.checksum { fail damaged }

  @text_size += text.size
  input.skip(end)
  out.extend(text)
  text.size
}
