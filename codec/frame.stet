// The headers of a stream and of its blocks. FORMAT.md describes them.

import crc
import sha256
import ./contexts { Depth }
import ./window { WindowSize }

const magic: [u8; 4] = ['R', 'L', 'Z', '1']
const sample_magic: [u8; 4] = ['R', 'L', 'Z', 'S']

// Where a sample's id is in a stream's header. Without a sample, the header stops before that.
const id_start = 6
const id_end = 10

pub const block_header_size = 13
pub const max_block_size = 1 << 17

pub type Level = Int where 1 <= it <= 7
pub type WindowBits = Int where 10 <= it <= 22
pub type BlockSize = Int where 0 <= it <= max_block_size

pub data Options {
  // Each level doubles the tables' depth, from 16 slots to 1024.
  level: Level = 4,
  // A copy can reach back 2^window_bits bytes.
  window_bits: WindowBits = 22,
}

pub fn depth(options: Options) -> Depth { 8 << options.level }

pub fn window_size(options: Options) -> WindowSize { 1 << options.window_bits }

// Every block has this many bytes of text, except the last, which has fewer.
pub fn full_block_size(options: Options) -> BlockSize { min(window_size(options), max_block_size) }

// `sample_id` is that of the sample which the stream was written with, if it had one.
pub data StreamHeader { options: Options, sample_id: u32? = none }

pub fn StreamHeader.size(self) -> Size {
  if @sample_id is none { id_start } else { id_end }
}

pub fn stream_header(header: StreamHeader) -> List<u8> {
  claim never panics
  claim result.size == header.size() and parse_stream_header(result) == header

  settings = [u8(header.options.level), u8(header.options.window_bits)]
  id = header.sample_id else return concat([magic, settings])
  concat([sample_magic, settings, id.le_bytes()])
}

pub data Foreign {}

// Reads the header that the bytes start with, or returns none if they're too few to tell.
pub fn parse_stream_header(bytes: [u8]) -> StreamHeader? fails Foreign {
  claim never panics

  start = bytes.first_items(magic.size)
  if not (magic.starts_with(start) or sample_magic.starts_with(start)) { fail Foreign {} }
  if bytes.size < id_start { return none }

  level = Level.of(bytes[4]) else fail Foreign {}
  window_bits = WindowBits.of(bytes[5]) else fail Foreign {}
  options = Options { level, window_bits }
  if start == magic { return StreamHeader { options } }
  StreamHeader { options, sample_id: try bytes.le32(id_start) }
}

// What a stream's header and checksums take from its sample.
pub data Label { id: u32, digest: [u8; 32] }

pub fn Label.of(sample: [u8]) -> Label {
  require sample.size > 0
  claim result == label_for(sample)

  Label { id: crc.crc32(0, sample), digest: sha256.sha256(sample) }
}

pub spec fn label_for(sample: [u8]) -> Label? {
  opaque

  claim (result is none) == (sample.size == 0)
  claim if result is some(label) { label.id == crc.crc32_of(0, sample) }

  if sample.size == 0 { return none }
  Label { id: crc.crc32_of(0, sample), digest: sha256.sha256_of(sample) }
}

pub fn header_for(options: Options, label: Label?) -> StreamHeader {
  StreamHeader { options, sample_id: label?.id }
}

// A block's checksum covers the stream's header and all the text so far, so a block that's missing
// or out of order is noticed too.
//
// It also covers a digest of the sample. Another CRC wouldn't do: if two samples have the same id,
// a page that copies all of either one has the same CRC too.
pub fn first_checksum(options: Options, label: Label?) -> u32 {
  claim never panics

  checksum = crc.crc32(0, stream_header(header_for(options, label)))
  if label is some(known) { crc.crc32(checksum, known.digest) } else { checksum }
}

pub fn next_checksum(checksum: u32, text: [u8]) -> u32 { crc.crc32(checksum, text) }

// A payload is never longer than its text, so a reader never has to wait for more than a block.
pub data BlockHeader {
  size: BlockSize,
  kinds_size: BlockSize,
  details_size: BlockSize,
  checksum: u32,
} where kinds_size + details_size <= size

pub fn block_header(header: BlockHeader) -> List<u8> {
  claim result.size == block_header_size
  claim parse_block_header(result, max_block_size) == header

  var bytes = List<u8>()
  put_le24(edit bytes, header.size)
  put_le24(edit bytes, header.kinds_size)
  put_le24(edit bytes, header.details_size)
  bytes.put_le32(header.checksum)
  bytes
}

pub fn parse_block_header(bytes: [u8], full_size: BlockSize) -> BlockHeader? {
  require bytes.size == block_header_size
  claim never panics
  claim if result is some(header) { header.size <= full_size }

  (size, kinds_size, details_size) = (le24(bytes, 0), le24(bytes, 3), le24(bytes, 6))
  if size > full_size or kinds_size + details_size > size { return none }
  BlockHeader { size, kinds_size, details_size, checksum: bytes.load_le32(9) }
}

fn put_le24(edit bytes: List<u8>, size: BlockSize) {
  bytes.extend([u8(size % 256), u8(size / 256 % 256), u8(size / 65536)])
}

fn le24(bytes: [u8], at: Size) -> Size {
  require at + 3 <= bytes.size

  Int(bytes[at]) + 256 * Int(bytes[at + 1]) + 65536 * Int(bytes[at + 2])
}
