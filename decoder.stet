part of rolz

// An offset counts from the start of the compressed stream.
pub type DecodeError =
  | not_rolz
  | truncated
  | damaged(offset: Size)
  | trailing_bytes(offset: Size)
  | too_large(max_bytes: Size)
  | needs_sample(id: u32)

DecodeError is Shown {
  fn text(self) -> Text {
    match self {
      :not_rolz => "this doesn't start as a rolz stream does"
      :truncated => "the compressed data is cut short"
      :damaged(offset) => "the block at byte {offset} is damaged"
      :trailing_bytes(offset) => "there's more data after the last block, at byte {offset}"
      :too_large(max_bytes) => "the data expands to more than max_bytes, which is {max_bytes}"
      :needs_sample(id) => "this needs the sample whose id is {id} (0x{id.hex(8)})"
    }
  }
}

// Returns the id of the sample that a stream needs, or none if it needs none. The stream's first 16
// bytes are always enough, and nothing after its header is checked.
pub fn needed_sample(stream: [u8]) -> u32? fails DecodeError {
  claim never panics
  claim every encoding: Encoding {
    if encoding.is_valid() and stream.is_prefix_of(encoding.bytes) {
      if encoding.sample.size == 0 {
        if stream.size >= format.header_size_without_sample {
          succeeds and result is none
        } else {
          fails :truncated
        }
      } else {
        if stream.size >= format.header_size_with_sample {
          succeeds and result == encoding.sample_id()
        } else {
          fails :truncated
        }
      }
    }
  }

  header = stream_header_in(stream) else fail :truncated
  header.sample_id
}

fn stream_header_in(bytes: [u8]) -> frame.StreamHeader? fails DecodeError {
  frame.parse_stream_header(bytes) catch _ { fail :not_rolz }
}

// Decompresses bytes that arrive in pieces. `push` each piece, call `next` until it returns none,
// and call `finish` after the last piece.
pub unique type Decoder {
  input: streams.Buffer,
  pub readonly max_bytes: Size,
  prepared: Frozen<Prepared>?,
  stage: Stage,

  // For claims, all the input that it has been given, and all the text that it has returned.
  pub readonly pushed: ProofOnly<List<u8>> = proof_only([]),
  pub readonly returned: ProofOnly<List<u8>> = proof_only([]),
}
  claim @stage.is_ready(@max_bytes)
  claim @returned.size + @stage.allowance(@max_bytes) <= @max_bytes
  // A slot takes 4 bytes. No other stage has any text or tables.
  claim if @stage is :reading(stream) and stream.blocks is some(blocks) {
    blocks.tables is :long(rings)
      and blocks.window.text.size + 4 * rings.size() <= ceiling(stream.options)
  }
  claim every encoding: Encoding {
    if is_readable_start(encoding, @pushed, @max_bytes, bytes_of(@prepared)) {
      @stage.follows(encoding, @input.buffered(), @pushed, @returned)
    }
  }
  claim every encoding: Encoding {
    if needs_another_sample(encoding, @pushed, bytes_of(@prepared)) {
      @returned.size == 0
        and if @stage is :starting {
          @input.buffered() == @pushed
        } else {
          @stage == :failed(:needs_sample(encoding.sample_id()))
            and @pushed.size >= format.header_size_with_sample
        }
    }
  }

pub spec fn Decoder.sample_bytes(self) -> [u8] { bytes_of(@prepared) }

pub spec fn Decoder.has_ended(self) -> Bool { @stage is :ended }

// Whether `next` has no more text to return from the input so far.
pub spec fn Decoder.is_drained(self) -> Bool { @stage.is_drained(@input.buffered()) }

type Stage = starting | reading(Stream) | ended | failed(DecodeError)

// `prepared` is the sample that it was written with. `blocks` is made at the first block, which
// shows whether the text is short.
type Stream {
  options: Options,
  prepared: Frozen<Prepared>?,
  blocks: BlockReader? = none,
  checksum: u32,
  text_size: Size = 0,
}

fn Stream.new(options: Options, take prepared: Frozen<Prepared>?) -> Stream {
  checksum = frame.first_checksum(options, prepared?.label)
  Stream { options, prepared, checksum }
}

spec fn Stage.is_ready(self, max_bytes: Int) -> Bool {
  if self is :reading(stream) { stream.is_ready(max_bytes) } else { true }
}

spec fn Stream.is_ready(self, max_bytes: Int) -> Bool {
  @text_size <= max_bytes
    and if @blocks is some(blocks) {
      blocks.tables is :long(_)
        and blocks.is_ready_for(0)
        and blocks.window.size == frame.window_size(@options)
        and blocks.depth() == frame.depth(@options)
        and blocks.window.at <= most_coded(@options)
    } else {
      true
    }
}

spec fn Stage.is_drained(self, waiting: [u8]) -> Bool {
  match self {
    :starting => lacks_header(waiting)
    :reading(stream) => lacks_block(waiting, stream.options)
    :ended | :failed(_) => true
  }
}

spec fn lacks_header(waiting: [u8]) -> Bool {
  frame.parse_stream_header(waiting) returns header and header is none
}

// Whether some of the next block has yet to arrive.
spec fn lacks_block(waiting: [u8], options: Options) -> Bool {
  start = frame.block_header_size
  waiting.size < start
    or (frame.parse_block_header(waiting[..start], frame.full_block_size(options)) is some(header)
      and waiting.size < start + header.kinds_size + header.details_size)
}

// How much more text may be returned.
spec fn Stage.allowance(self, max_bytes: Int) -> Int {
  match self {
    :starting => max_bytes
    :reading(stream) => max_bytes - stream.text_size
    :ended | :failed(_) => 0
  }
}

// A few bytes can stand for megabytes, so set `max_bytes` if strangers choose the input. The
// sample is only used if the stream needs one.
pub fn Decoder.new(
  max_bytes: Size = system.default_decode_limit,
  sample: Sample? = none,
) -> Decoder {
  claim never panics
  claim result.max_bytes == max_bytes and result.pushed == [] and result.returned == []
  claim result.sample_bytes() == sample_bytes(sample)

  Decoder {
    input: streams.Buffer.new(),
    max_bytes,
    prepared: prepared_of(sample),
    stage: :starting,
  }
}

// Adds input, which is held until `next` decodes it.
pub fn Decoder.push(edit self, bytes: [u8]) {
  claim never panics
  claim @pushed == old @pushed + bytes
    and @returned == old @returned
    and @max_bytes == old @max_bytes
  claim identical(@stage, old @stage) and identical(@prepared, old @prepared)

  if @stage is not :failed(_) { @input.push(bytes) }
  @pushed = proof_only(@pushed + bytes)
}

// Returns the next block of text, of at most 128 KiB, or none if that takes more input or the
// stream has ended. The text has passed its checksum. Once this has failed, it fails at every call.
pub fn Decoder.next(edit self) -> List<u8>? fails DecodeError {
  claim never panics
  claim terminates
  claim if fails error { @stage == :failed(error) }
  claim if old @stage is :failed(error) { fails error }
  claim if (old self).has_ended() { succeeds == (old @input).is_empty() }
  claim if fails or result is none { @is_drained() }
  claim if (old self).is_drained() and succeeds { result is none }
  claim @pushed == old @pushed
    and @max_bytes == old @max_bytes
    and identical(@prepared, old @prepared)
  claim if succeeds { @returned == old @returned + (result else []) }
  claim @returned.size <= @max_bytes
  claim if succeeds and result is some(block) { 0 < block.size <= format.max_block_size }

  // It never waits for more than a block of input.
  claim if succeeds and result is none {
    @input.size() < format.block_header_size + format.max_block_size
  }

  // A valid stream is never refused, and gives just its own text. All of that comes out once the
  // whole stream is in.
  claim every encoding: Encoding {
    if is_readable_start(encoding, @pushed, @max_bytes, @sample_bytes()) {
      succeeds
        and @returned.is_prefix_of(encoding.text)
        and (result is not none or (@stage is :ended) == (@pushed == encoding.bytes))
        and (@stage is not :ended or @returned == encoding.text)
    }
  }

  // Without the sample that it needs, a stream gives no text, and fails once its header is in.
  claim every encoding: Encoding {
    if needs_another_sample(encoding, @pushed, @sample_bytes()) {
      @returned.size == 0
        and if @pushed.size >= format.header_size_with_sample {
          fails :needs_sample(encoding.sample_id())
        } else {
          succeeds and result is none
        }
    }
  }

  var text = List<u8>()
  if @advance(edit text) { text } else { none }
}

// Fails unless the input was one whole stream. Without this, one that's cut short goes unnoticed.
pub fn Decoder.finish(take self) fails DecodeError {
  claim never panics except [finished_early]
  claim terminates
  claim if @stage is :failed(error) { fails error }
  claim if @has_ended() { succeeds == @input.is_empty() }
  claim every encoding: Encoding {
    if is_readable_start(encoding, @pushed, @max_bytes, @sample_bytes()) {
      if @pushed == encoding.bytes {
        succeeds and @returned == encoding.text
      } else {
        fails :truncated
      }
    }
  }

  if @next() is not none { finished_early() }
  @expect_end()
}

fn finished_early() -> never { panic("call `next` until it returns none, before `finish`") }

fn Decoder.expect_end(self) fails DecodeError {
  if @stage is not :ended { fail :truncated }
}

// Appends the next block of text to `out`, and returns whether there was one.
fn Decoder.advance(edit self, edit out: List<u8>) -> Bool fails DecodeError {
  has_text = @stage.advance(
    edit @input,
    @max_bytes,
    @prepared,
    edit out,
    @pushed,
    @returned,
  ) catch error {
    @stage = :failed(error)
    fail error
  }

  @returned = proof_only(@returned + out[old out.size..])
  has_text
}

fn Stage.advance(
  edit self,
  edit input: streams.Buffer,
  max_bytes: Size,
  prepared: Frozen<Prepared>?,
  edit out: List<u8>,
  pushed: ProofOnly<List<u8>>,
  _returned: ProofOnly<List<u8>>,
) -> Bool fails DecodeError {
  proved require @is_ready(max_bytes)
  claim never panics
  claim terminates
  claim if old self is :failed(error) { fails error }
  claim if old self is :ended { succeeds == (old input).is_empty() }
  claim if succeeds and not result { @is_drained(input.buffered()) }
  claim if succeeds and (old self).is_drained((old input).buffered()) { not result }
  claim if succeeds {
    @is_ready(max_bytes)
      and out.size + @allowance(max_bytes) <= old out.size + (old self).allowance(max_bytes)
      and (old out).is_prefix_of(out)
      and if result {
        0 < out.size - old out.size <= frame.max_block_size
          and input.size() < (old input).size()
          and old self is not :ended
      } else {
        out == old out and input.size() < frame.block_header_size + frame.max_block_size
      }
  }

  claim every encoding: Encoding {
    if is_readable_start(encoding, pushed, max_bytes, bytes_of(prepared))
        and (old self).follows(encoding, (old input).buffered(), pushed, _returned) {
      succeeds
        and @follows(encoding, input.buffered(), pushed, _returned + out[old out.size..])
        and (result or (self is :ended) == (pushed == encoding.bytes))
    }
  }

  claim every encoding: Encoding {
    if needs_another_sample(encoding, pushed, bytes_of(prepared))
        and old self is :starting
        and (old input).buffered() == pushed {
      if pushed.size >= format.header_size_with_sample {
        fails :needs_sample(encoding.sample_id())
      } else {
        succeeds and not result and self is :starting and input.buffered() == pushed
      }
    }
  }

  if self is :failed(error) { fail error }
  if self is :starting {
    self = :reading(read_stream_header(edit input, prepared, pushed) else return false)
  }

  if edit self is :reading(stream) {
    size = stream.read_block(edit input, max_bytes, edit out, pushed) else return false
    if size < frame.full_block_size(stream.options) { self = :ended }
    if size > 0 { return true }
  }

  if not input.is_empty() { fail :trailing_bytes(input.position()) }
  false
}

// Returns none, and takes no input, until the whole header has arrived.
fn read_stream_header(
  edit input: streams.Buffer,
  prepared: Frozen<Prepared>?,
  _pushed: ProofOnly<List<u8>>,
) -> Stream? fails DecodeError {
  claim if succeeds { (result is none) == lacks_header((old input).buffered()) }

  claim if succeeds and result is some(stream) {
    stream.blocks is none and stream.text_size == 0 and input.size() < (old input).size()
  }

  claim if succeeds and result is none { identical(input, old input) }

  claim every encoding: Encoding {
    if is_readable_start(encoding, _pushed, encoding.text.size, bytes_of(prepared))
        and (old input).buffered() == _pushed {
      succeeds
        and if result is some(stream) {
          stream.follows(encoding, input.buffered(), _pushed)
        } else {
          _pushed.size < encoding.bytes.size
        }
    }
  }

  claim every encoding: Encoding {
    if needs_another_sample(encoding, _pushed, bytes_of(prepared))
        and (old input).buffered() == _pushed {
      if _pushed.size >= format.header_size_with_sample {
        fails :needs_sample(encoding.sample_id())
      } else {
        succeeds and result is none
      }
    }
  }

  header = try stream_header_in(input.buffered())
  if header.sample_id is some(id) and prepared?.label.id != id { fail :needs_sample(id) }

  input.skip(header.size())
  Stream.new(header.options, if header.sample_id is none { none } else { prepared })
}

// Appends a block's text to `out`, and returns its size. Returns none, and takes no input, until
// the whole block has arrived.
fn Stream.read_block(
  edit self,
  edit input: streams.Buffer,
  max_bytes: Size,
  edit out: List<u8>,
  _pushed: ProofOnly<List<u8>>,
) -> Size? fails DecodeError {
  proved require @is_ready(max_bytes)
  claim never panics
  claim terminates
  claim @options == old @options
  claim if fails { out == old out }
  claim if succeeds {
    (result is none) == lacks_block((old input).buffered(), @options)
  }

  claim if succeeds and result is none {
    out == old out
      and identical(self, old self)
      and identical(input, old input)
      and input.size() < frame.block_header_size + frame.max_block_size
  }

  claim if succeeds and result is some(size) {
    out.size == old out.size + size
      and size <= frame.max_block_size
      and @text_size == old @text_size + size <= max_bytes
      and input.size() < (old input).size()
      and (size < frame.full_block_size(@options) or @is_ready(max_bytes))
  }

  // No text comes out unless it has the checksum that's in its block's header.
  claim if succeeds and result is not none {
    out[..old out.size] == old out
      and @checksum == frame.next_checksum(old @checksum, out[old out.size..])
      and (old input).buffered().le32(format.checksum_offset) == @checksum
  }

  spec first = old self
  spec waiting = (old input).buffered()
  claim every encoding: Encoding {
    if is_readable_start(encoding, _pushed, max_bytes, encoding.sample)
        and first.follows(encoding, waiting, _pushed) {
      succeeds
        and if result is some(size) {
          @has_read(encoding, size, input.buffered(), _pushed)
            and out == old out + encoding.text[first.text_size..@text_size]
        } else {
          _pushed.size < encoding.bytes.size
        }
    }
  }

  damaged = DecodeError.damaged(input.position())
  bytes = input.buffered()
  kinds_start = frame.block_header_size
  header_bytes = try bytes.slice(0, kinds_start)
  header = frame.parse_block_header(header_bytes, frame.full_block_size(@options)) else fail damaged
  if header.size > max_bytes - @text_size { fail :too_large(max_bytes) }

  details_start = kinds_start + header.kinds_size
  end = details_start + header.details_size
  details = try bytes.slice(details_start, end)

  if @blocks is none {
    total_size = if header.size < frame.full_block_size(@options) { header.size } else { none }
    @blocks =
      BlockReader.new(frame.window_size(@options), frame.depth(@options), total_size, @prepared)
  }

  edit blocks = @blocks else panic("it was just made")
  proof block_has_come(first, waiting, _pushed, header, blocks)
  blocks.decode(header.size, bytes[kinds_start..details_start], details) catch _ { fail damaged }
  text = blocks.window.text.last_items(header.size)
  @checksum = frame.next_checksum(@checksum, text)
  if @checksum != header.checksum { fail damaged }

  @text_size += text.size
  input.skip(end)
  out.extend(text)
  text.size
}
