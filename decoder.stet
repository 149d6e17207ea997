// The public reader. Its inner steps are in decoding/.

part of rolz

// Decompresses bytes that arrive in pieces. `push` each piece, call `next` until it returns none,
// and call `finish` after the last piece.
pub unique type Decoder {
  input: streams.Buffer,
  pub readonly max_bytes: Size,
  prepared: Frozen<Prepared>?,
  stage: Stage,

  // For claims, all the input that it has been given, and all the text that it has returned.
  pub readonly pushed: ProofOnly<List<u8>> = proof_only([]),
  pub readonly returned: ProofOnly<List<u8>> = proof_only([]),
}
  claim @stage.is_ready(@max_bytes)
  claim @returned.size + @stage.allowance(@max_bytes) <= @max_bytes
  // A slot takes 4 bytes. No other stage has any text or tables.
  claim if @stage is :reading(stream) and stream.blocks is some(blocks) {
    blocks.tables is :long(rings)
      and blocks.window.text.size + 4 * rings.size() <= ceiling(stream.options)
  }
  claim every encoding: Encoding {
    if is_readable_start(encoding, @pushed, @max_bytes, bytes_of(@prepared)) {
      @stage.follows(encoding, @input.buffered(), @pushed, @returned)
    }
  }
  claim every encoding: Encoding {
    if needs_another_sample(encoding, @pushed, bytes_of(@prepared)) {
      @returned.size == 0
        and if @stage is :starting {
          @input.buffered() == @pushed
        } else {
          @stage == :failed(:needs_sample(encoding.sample_id()))
            and @pushed.size >= format.header_size_with_sample
        }
    }
  }

pub spec fn Decoder.sample_bytes(self) -> [u8] { bytes_of(@prepared) }

pub spec fn Decoder.has_ended(self) -> Bool { @stage is :ended }

// Whether `next` has no more text to return from the input so far.
pub spec fn Decoder.is_drained(self) -> Bool { @stage.is_drained(@input.buffered()) }

// A few bytes can stand for megabytes, so set `max_bytes` if strangers choose the input. The
// sample is only used if the stream needs one.
pub fn Decoder.new(
  max_bytes: Size = system.default_decode_limit,
  sample: Sample? = none,
) -> Decoder {
  claim never panics
  claim result.max_bytes == max_bytes and result.pushed == [] and result.returned == []
  claim result.sample_bytes() == sample_bytes(sample)

  Decoder {
    input: streams.Buffer.new(),
    max_bytes,
    prepared: prepared_of(sample),
    stage: :starting,
  }
}

// Adds input, which is held until `next` decodes it.
pub fn Decoder.push(edit self, bytes: [u8]) {
  claim never panics
  claim @pushed == old @pushed + bytes
    and @returned == old @returned
    and @max_bytes == old @max_bytes
  claim identical(@stage, old @stage) and identical(@prepared, old @prepared)

  if @stage is not :failed(_) { @input.push(bytes) }
  @pushed = proof_only(@pushed + bytes)
}

// Returns the next block of text, of at most 128 KiB, or none if that takes more input or the
// stream has ended. The text has passed its checksum. Once this has failed, it fails at every call.
pub fn Decoder.next(edit self) -> List<u8>? fails DecodeError {
  claim never panics
  claim terminates
  claim if fails error { @stage == :failed(error) }
  claim if old @stage is :failed(error) { fails error }
  claim if (old self).has_ended() { succeeds == (old @input).is_empty() }
  claim if fails or result is none { @is_drained() }
  claim if (old self).is_drained() and succeeds { result is none }
  claim @pushed == old @pushed
    and @max_bytes == old @max_bytes
    and identical(@prepared, old @prepared)
  claim if succeeds { @returned == old @returned + (result else []) }
  claim @returned.size <= @max_bytes
  claim if succeeds and result is some(block) { 0 < block.size <= format.max_block_size }

  // It never waits for more than a block of input.
  claim if succeeds and result is none {
    @input.size() < format.block_header_size + format.max_block_size
  }

  // A valid stream is never refused, and gives just its own text. All of that comes out once the
  // whole stream is in.
  claim every encoding: Encoding {
    if is_readable_start(encoding, @pushed, @max_bytes, @sample_bytes()) {
      succeeds
        and @returned.is_prefix_of(encoding.text)
        and (result is not none or (@stage is :ended) == (@pushed == encoding.bytes))
        and (@stage is not :ended or @returned == encoding.text)
    }
  }

  // Without the sample that it needs, a stream gives no text, and fails once its header is in.
  claim every encoding: Encoding {
    if needs_another_sample(encoding, @pushed, @sample_bytes()) {
      @returned.size == 0
        and if @pushed.size >= format.header_size_with_sample {
          fails :needs_sample(encoding.sample_id())
        } else {
          succeeds and result is none
        }
    }
  }

  var text = List<u8>()
  if @advance(edit text) { text } else { none }
}

// Fails unless the input was one whole stream. Without this, one that's cut short goes unnoticed.
pub fn Decoder.finish(take self) fails DecodeError {
  claim never panics except [finished_early]
  claim terminates
  claim if @stage is :failed(error) { fails error }
  claim if @has_ended() { succeeds == @input.is_empty() }
  claim every encoding: Encoding {
    if is_readable_start(encoding, @pushed, @max_bytes, @sample_bytes()) {
      if @pushed == encoding.bytes {
        succeeds and @returned == encoding.text
      } else {
        fails :truncated
      }
    }
  }

  if @next() is not none { finished_early() }
  @expect_end()
}

fn finished_early() -> never { panic("call `next` until it returns none, before `finish`") }

fn Decoder.expect_end(self) fails DecodeError {
  if @stage is not :ended { fail :truncated }
}

// Appends the next block of text to `out`, and returns whether there was one.
fn Decoder.advance(edit self, edit out: List<u8>) -> Bool fails DecodeError {
  has_text = @stage.advance(
    edit @input,
    @max_bytes,
    @prepared,
    edit out,
    @pushed,
    @returned,
  ) catch error {
    @stage = :failed(error)
    fail error
  }

  @returned = proof_only(@returned + out[old out.size..])
  has_text
}
