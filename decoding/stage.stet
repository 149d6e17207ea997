// How far a Decoder has got: to the stream's header, its blocks, its end or a failure.

part of rolz

type Stage = starting | reading(Stream) | ended | failed(DecodeError)

spec fn Stage.is_ready(self, max_bytes: Int) -> Bool {
  if self is :reading(stream) { stream.is_ready(max_bytes) } else { true }
}

spec fn Stage.is_drained(self, waiting: [u8]) -> Bool {
  match self {
    :starting => lacks_header(waiting)
    :reading(stream) => lacks_block(waiting, stream.options)
    :ended | :failed(_) => true
  }
}

spec fn lacks_header(waiting: [u8]) -> Bool {
  frame.parse_stream_header(waiting) returns header and header is none
}

// How much more text may be returned.
spec fn Stage.allowance(self, max_bytes: Int) -> Int {
  match self {
    :starting => max_bytes
    :reading(stream) => max_bytes - stream.text_size
    :ended | :failed(_) => 0
  }
}

// Goes through the stages until it has appended a block of text to `out`, or has used all the input
// that it can. Returns whether there was text.
fn Stage.advance(
  edit self,
  edit input: streams.Buffer,
  max_bytes: Size,
  prepared: Frozen<Prepared>?,
  edit out: List<u8>,
  pushed: ProofOnly<List<u8>>,
  _returned: ProofOnly<List<u8>>,
) -> Bool fails DecodeError {
  proved require @is_ready(max_bytes)
  claim never panics
  claim terminates
  claim if old self is :failed(error) { fails error }
  claim if old self is :ended { succeeds == (old input).is_empty() }
  claim if succeeds and not result { @is_drained(input.buffered()) }
  claim if succeeds and (old self).is_drained((old input).buffered()) { not result }
  claim if succeeds {
    @is_ready(max_bytes)
      and out.size + @allowance(max_bytes) <= old out.size + (old self).allowance(max_bytes)
      and (old out).is_prefix_of(out)
      and if result {
        0 < out.size - old out.size <= frame.max_block_size
          and input.size() < (old input).size()
          and old self is not :ended
      } else {
        out == old out and input.size() < frame.block_header_size + frame.max_block_size
      }
  }

  claim every encoding: Encoding {
    if is_readable_start(encoding, pushed, max_bytes, bytes_of(prepared))
        and (old self).follows(encoding, (old input).buffered(), pushed, _returned) {
      succeeds
        and @follows(encoding, input.buffered(), pushed, _returned + out[old out.size..])
        and (result or (self is :ended) == (pushed == encoding.bytes))
    }
  }

  claim every encoding: Encoding {
    if needs_another_sample(encoding, pushed, bytes_of(prepared))
        and old self is :starting
        and (old input).buffered() == pushed {
      if pushed.size >= format.header_size_with_sample {
        fails :needs_sample(encoding.sample_id())
      } else {
        succeeds and not result and self is :starting and input.buffered() == pushed
      }
    }
  }

  if self is :failed(error) { fail error }
  if self is :starting {
    self = :reading(read_stream_header(edit input, prepared, pushed) else return false)
  }

  if edit self is :reading(stream) {
    size = stream.read_block(edit input, max_bytes, edit out, pushed) else return false
    if size < frame.full_block_size(stream.options) { self = :ended }
    if size > 0 { return true }
  }

  if not input.is_empty() { fail :trailing_bytes(input.position()) }
  false
}

// Returns none, and takes no input, until the whole header has arrived.
fn read_stream_header(
  edit input: streams.Buffer,
  prepared: Frozen<Prepared>?,
  _pushed: ProofOnly<List<u8>>,
) -> Stream? fails DecodeError {
  claim if succeeds { (result is none) == lacks_header((old input).buffered()) }

  claim if succeeds and result is some(stream) {
    stream.blocks is none and stream.text_size == 0 and input.size() < (old input).size()
  }

  claim if succeeds and result is none { identical(input, old input) }

  claim every encoding: Encoding {
    if is_readable_start(encoding, _pushed, encoding.text.size, bytes_of(prepared))
        and (old input).buffered() == _pushed {
      succeeds
        and if result is some(stream) {
          stream.follows(encoding, input.buffered(), _pushed)
        } else {
          _pushed.size < encoding.bytes.size
        }
    }
  }

  claim every encoding: Encoding {
    if needs_another_sample(encoding, _pushed, bytes_of(prepared))
        and (old input).buffered() == _pushed {
      if _pushed.size >= format.header_size_with_sample {
        fails :needs_sample(encoding.sample_id())
      } else {
        succeeds and result is none
      }
    }
  }

  header = try stream_header_in(input.buffered())
  if header.sample_id is some(id) and prepared?.label.id != id { fail :needs_sample(id) }

  input.skip(header.size())
  Stream.new(header.options, if header.sample_id is none { none } else { prepared })
}
