// The package's main rules, proved of the calls that a user makes.

import ./rolz { Decoder, Encoder, Options, Sample, sample_bytes }
import ./codec/stream_rules { Encoding, id_of, samples_agree }

pub spec fn agree(writers: Sample?, readers: Sample?) -> Bool {
  samples_agree(sample_bytes(writers), sample_bytes(readers))
}

pub proof fn bytes_come_back(bytes: [u8], options: Options, writers: Sample?, readers: Sample?) {
  require agree(writers, readers)

  spec stream = rolz.compress(bytes, options, writers)
  claim rolz.decompress(stream, sample: readers) == bytes

  // `compress` writes a valid stream, and `decompress` reads any of those.
  prove Encoding { text: bytes, options, sample: sample_bytes(writers), bytes: stream }.is_valid()
}

pub proof fn a_cut_stream_is_refused(
  bytes: [u8],
  options: Options,
  size: Size,
  writers: Sample?,
  readers: Sample?,
) {
  require agree(writers, readers)

  spec stream = rolz.compress(bytes, options, writers)
  claim if size < stream.size {
    rolz.decompress(stream[..size], sample: readers) fails :truncated
  }
}

pub proof fn a_stream_needs_its_sample(
  bytes: [u8],
  options: Options,
  writers: Sample,
  readers: Sample?,
) {
  require sample_bytes(writers).size > 0

  spec stream = rolz.compress(bytes, options, writers)
  claim rolz.needed_sample(stream.first_items(16)) == writers.id
  claim if id_of(sample_bytes(readers)) != writers.id {
    rolz.decompress(stream, sample: readers) fails :needs_sample(writers.id)
  }

  prove Encoding { text: bytes, options, sample: sample_bytes(writers), bytes: stream }.is_valid()
}

// `own` is the sample that the page was written with.
pub proof fn a_moved_page_reads_with_the_new_sample(
  text: [u8],
  options: Options,
  own: Sample?,
  from: Sample?,
  to: Sample?,
) {
  require sample_bytes(own) == sample_bytes(to)
    or (agree(own, from) and id_of(sample_bytes(own)) != id_of(sample_bytes(to)))

  spec stored = rolz.compress(text, options, own)
  claim rolz.decompress(rolz.move_page(stored, from, to), sample: to) == text

  prove Encoding { text, options, sample: sample_bytes(own), bytes: stored }.is_valid()
}

// This is for any bytes and samples, even two that have the same id.
pub proof fn moving_again_changes_nothing(stored: [u8], from: Sample?, to: Sample?) {
  claim if rolz.move_page(stored, from, to) returns moved {
    rolz.move_page(moved, from, to) == moved
  }
}

// Writes the text in pieces of one list of sizes, and pushes the stream in pieces of the other.
pub fn round_trip(
  text: [u8],
  options: Options,
  text_sizes: [Size],
  stream_sizes: [Size],
  writers: Sample? = none,
  readers: Sample? = none,
) -> List<u8> {
  proved require agree(writers, readers)
  claim succeeds and result == text
  claim never panics
  claim terminates

  stream = write_in_pieces(text, options, writers, text_sizes)
  spec encoding = Encoding { text, options, sample: sample_bytes(writers), bytes: stream }
  read_in_pieces(stream, readers, stream_sizes, proof_only(encoding))
}

fn write_in_pieces(text: [u8], options: Options, sample: Sample?, sizes: [Size]) -> List<u8> {
  claim Encoding { text, options, sample: sample_bytes(sample), bytes: result }.is_valid()

  var encoder = Encoder.new(options, sample), stream = List<u8>(), at: Size = 0
  for size in sizes {
    invariant encoder.given == text[..at] and encoder.written == stream

    piece = text[at..].first_items(size)
    encoder.write(piece, edit stream)
    at += piece.size
  }

  encoder.write(text[at..], edit stream)
  encoder.finish(edit stream)
  stream
}

fn read_in_pieces(
  stream: [u8],
  sample: Sample?,
  sizes: [Size],
  encoding: ProofOnly<Encoding>,
) -> List<u8> {
  proved require encoding.is_valid() and encoding.bytes == stream and encoding.text.size <= 1 << 48
  proved require samples_agree(encoding.sample, sample_bytes(sample))
  claim succeeds and result == encoding.text

  var decoder = Decoder.new(sample: sample), text = List<u8>(), at: Size = 0
  for size in sizes {
    invariant decoder.pushed == stream[..at] and decoder.returned == text

    piece = stream[at..].first_items(size)
    decoder.push(piece)
    at += piece.size
    drain(edit decoder, edit text, encoding)
  }

  decoder.push(stream[at..])
  drain(edit decoder, edit text, encoding)
  decoder.finish()
  text
}

fn drain(edit decoder: Decoder, edit text: List<u8>, _encoding: ProofOnly<Encoding>) {
  proved require _encoding.is_valid() and decoder.pushed.is_prefix_of(_encoding.bytes)
  proved require decoder.returned == text and decoder.max_bytes >= _encoding.text.size
  proved require samples_agree(_encoding.sample, decoder.sample_bytes())
  claim decoder.sample_bytes() == (old decoder).sample_bytes()
  claim succeeds and decoder.returned == text
  claim decoder.pushed == old decoder.pushed and decoder.max_bytes == old decoder.max_bytes
  claim if decoder.pushed == _encoding.bytes { decoder.has_ended() }

  loop {
    invariant decoder.returned == text
    decreases max(_encoding.text.size - text.size, 0)

    text.extend(decoder.next() else break)
  }
}

// Reads bytes that may be anything, in pieces of these sizes, as README.md says to.
pub fn read_any_bytes(
  bytes: [u8],
  sizes: [Size],
  max_bytes: Size,
  sample: Sample? = none,
) -> List<u8> {
  claim never panics
  claim terminates
  claim if succeeds { result.size <= max_bytes }

  var decoder = Decoder.new(max_bytes, sample), text = List<u8>(), at: Size = 0
  for size in sizes {
    piece = bytes[at..].first_items(size)
    decoder.push(piece)
    at += piece.size
    drain_any(edit decoder, edit text)
  }

  decoder.push(bytes[at..])
  drain_any(edit decoder, edit text)
  decoder.finish()
  text
}

fn drain_any(edit decoder: Decoder, edit text: List<u8>) {
  proved require decoder.returned == text
  claim decoder.max_bytes == old decoder.max_bytes
  claim if succeeds { decoder.is_drained() and decoder.returned == text }

  loop {
    invariant decoder.returned == text
    decreases decoder.max_bytes - text.size

    text.extend(decoder.next() else break)
  }
}
