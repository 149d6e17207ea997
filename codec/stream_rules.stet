// What the claims mean by a stream that keeps the rules. None of this is built into a program.

import crc
import ./contexts { context_size }
import ./frame { BlockHeader, Options, block_header_size }
import ./rules { Source }
import ./tokens { Beliefs, first_beliefs }

// A text, and bytes that may be its stream. The sample is empty if there's none.
pub spec data Encoding { text: List<u8>, options: Options, sample: List<u8>, bytes: List<u8> }

// The id that a stream's header has for this sample. Having none isn't the same as having the id 0,
// which a real sample can.
pub spec fn id_of(sample: [u8]) -> u32? {
  if sample.size == 0 { none } else { crc.crc32_of(0, sample) }
}

// Whether a stream was written with no sample, or with the same bytes as the reader's sample has.
pub spec fn samples_agree(writers: [u8], readers: [u8]) -> Bool {
  writers.size == 0 or writers == readers
}

// Where an end has got to between blocks, in the text and in the bytes.
pub spec data Progress { text_size: Int, offset: Int, beliefs: Beliefs, checksum: u32 }

pub spec fn first_progress(options: Options, sample: [u8]) -> Progress {
  label = frame.label_for(sample)
  Progress {
    text_size: 0,
    offset: frame.header_for(options, label).size(),
    beliefs: first_beliefs(),
    checksum: frame.first_checksum(options, label),
  }
}

pub spec fn Encoding.is_valid(self) -> Bool {
  opaque
  frame.stream_header(frame.header_for(@options, frame.label_for(@sample))).is_prefix_of(@bytes)
    and @goes_on_from(first_progress(@options, @sample))
}

// This is only for a stream that has a sample.
pub spec fn Encoding.sample_id(self) -> u32 { crc.crc32_of(0, @sample) }

// The text, after the sample and the two zeros that are the first context.
pub spec fn Encoding.history(self) -> List<u8> { [0, 0] + @sample + @text }

// Where a position in the text is in that.
pub spec fn Encoding.place_of(self, position: Int) -> Int { context_size + @sample.size + position }

pub spec fn Encoding.source_up_to(self, text_size: Int) -> Source {
  Source {
    text: @history(),
    end: @place_of(text_size),
    window_size: frame.window_size(@options),
    depth: frame.depth(@options),
  }
}

pub spec fn Encoding.header_at(self, offset: Int) -> BlockHeader? {
  if not (0 <= offset <= @bytes.size - block_header_size) { return none }
  frame.parse_block_header(
    @bytes[offset..offset + block_header_size],
    frame.full_block_size(@options),
  )
}

// Whether the rest of the bytes are blocks that give the rest of the text.
pub spec fn Encoding.goes_on_from(self, now: Progress) -> Bool {
  opaque

  decreases max(@bytes.size - now.offset, 0)

  header = @header_at(now.offset) else return false
  any beliefs: Beliefs {
    @has_block(now, header, beliefs)
      and if header.size < frame.full_block_size(@options) {
        @ends_at(now.after(header, beliefs))
      } else {
        @goes_on_from(now.after(header, beliefs))
      }
  }
}

pub spec fn Encoding.ends_at(self, now: Progress) -> Bool {
  (now.text_size, now.offset) == (@text.size, @bytes.size)
}

pub spec fn Progress.after(self, header: BlockHeader, beliefs: Beliefs) -> Progress {
  Progress {
    text_size: @text_size + header.size,
    offset: @offset + block_header_size + header.kinds_size + header.details_size,
    beliefs,
    checksum: header.checksum,
  }
}

// Whether the next block has the right checksum and payload, and leaves these odds.
pub spec fn Encoding.has_block(self, now: Progress, header: BlockHeader, beliefs: Beliefs) -> Bool {
  (next, kinds_start) = (now.after(header, beliefs), now.offset + block_header_size)
  details_start = kinds_start + header.kinds_size
  now.text_size >= 0
    and now.offset >= 0
    and next.text_size <= @text.size
    and next.offset <= @bytes.size
    and header.checksum == frame.next_checksum(now.checksum, @text[now.text_size..next.text_size])
    and @source_up_to(next.text_size).is_block(
      @place_of(now.text_size),
      @bytes[kinds_start..details_start],
      @bytes[details_start..next.offset],
      now.beliefs,
      beliefs,
    )
}

// Whether the input is the start, or all, of a valid stream that this reader has to accept. Its
// text is within `max_bytes`, and the reader has any sample that it needs.
pub spec fn is_readable_start(
  encoding: Encoding,
  input: [u8],
  max_bytes: Int,
  sample: [u8],
) -> Bool {
  encoding.is_valid()
    and input.is_prefix_of(encoding.bytes)
    and encoding.text.size <= max_bytes
    and samples_agree(encoding.sample, sample)
}

// Whether the input is the start, or all, of a valid stream that has a sample, and the reader has
// none or one with another id.
pub spec fn needs_another_sample(encoding: Encoding, input: [u8], sample: [u8]) -> Bool {
  encoding.is_valid()
    and input.is_prefix_of(encoding.bytes)
    and encoding.sample.size > 0
    and id_of(sample) != id_of(encoding.sample)
}
