// A compressor for text, which looks for a match only where the same two bytes came before.

pub module

part sample, errors, header, encoder, decoder, move
part decoding/stage, decoding/stream
part proofs/encoder, proofs/decoder

import crc
import streams
import system
import ./codec/block_reader { BlockReader, Meant }
import ./codec/block_writer { BlockWriter }
import ./codec/contexts { context_size }
import ./codec/format
import ./codec/frame
import ./codec/prepared { Prepared, bytes_of }
import ./codec/rings { most_size }
import ./codec/rules { Source }
import ./codec/search { lookahead }
import ./codec/stream_rules {
  Encoding, Progress, first_progress, id_of, is_readable_start, needs_another_sample,
}
import ./codec/tokens { Beliefs }
import ./codec/window { most_kept }

pub type Options = frame.Options
pub type Level = frame.Level
pub type WindowBits = frame.WindowBits

// The most bytes of text and tables that either end holds between calls. README.md's figures add
// the odds, which have a fixed size, and room to work on one block.
spec fn ceiling(options: Options) -> Int {
  if options.level <= 4 { 8_200_000 } else { 30_000_000 }
}

// The most coded text that a window has after a block.
spec fn most_coded(options: Options) -> Int {
  claim result + frame.max_block_size + lookahead + 5 * most_size(frame.depth(options))
      <= ceiling(options) by {
    cases options.level, options.window_bits
  }

  most_kept(frame.window_size(options), most_size(frame.depth(options))) + frame.max_block_size
}

pub fn compress(bytes: [u8], options: Options = Options {}, sample: Sample? = none) -> List<u8> {
  claim never panics
  claim terminates
  claim Encoding { text: bytes, options, sample: sample_bytes(sample), bytes: result }.is_valid()

  var encoder = Encoder.new(options, sample), out = List<u8>()
  encoder.write(bytes, edit out)
  encoder.finish(edit out)
  out
}

// A few bytes can stand for megabytes, so set `max_bytes` if strangers choose the input. The
// sample is only used if the stream needs one.
pub fn decompress(
  bytes: [u8],
  max_bytes: Size = system.default_decode_limit,
  sample: Sample? = none,
) -> List<u8> fails DecodeError {
  claim never panics
  claim terminates
  claim if succeeds { result.size <= max_bytes }
  claim every encoding: Encoding {
    if is_readable_start(encoding, bytes, max_bytes, sample_bytes(sample)) {
      if bytes == encoding.bytes { succeeds and result == encoding.text } else { fails :truncated }
    }
  }

  claim every encoding: Encoding {
    if needs_another_sample(encoding, bytes, sample_bytes(sample)) {
      if bytes.size >= format.header_size_with_sample {
        fails :needs_sample(encoding.sample_id())
      } else {
        fails :truncated
      }
    }
  }

  var decoder = Decoder.new(max_bytes, sample), out = List<u8>()
  decoder.push(bytes)
  loop {
    invariant decoder.pushed == bytes and decoder.returned == out
    decreases decoder.input.size()

    if not decoder.advance(edit out) { break }
  }

  decoder.expect_end()
  out
}
