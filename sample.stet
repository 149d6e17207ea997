// A sample, and how each layer of the package says "a sample, or none".
//
// - A caller passes a `Sample?`, and an empty `Sample` is the same as none. Only the public calls
//   and move.stet, which is built on them, see these. They're named `sample`.
// - An Encoder or a Decoder turns that into a `Frozen<Prepared>?`, by `prepared_of`, and the codec
//   gets that. It's never empty, so there's just one way to have none. It's named `prepared`.
// - Claims and windows only need the text. They take bytes, which are empty if there's no sample.
// - A header and a checksum only need the id and the digest, so frame.stet takes a `Label?`.

part of rolz

pub const max_sample_size = prepared.max_size

pub data SampleTooLarge { size: Size }

SampleTooLarge is Shown {
  fn text(self) -> Text {
    "a sample can have {max_sample_size} bytes, and this one has {@size}"
  }
}

// Text that counts as coming just before each page, so that pages can copy from it. It never
// changes, and copies of it share their memory. Careful: a page that's written with a sample can't
// be read without exactly the same bytes.
pub type Sample {
  // The CRC-32 of its bytes, as in gzip.
  pub readonly id: u32,
  prepared: Frozen<Prepared>?,
}
  claim @id == crc.crc32_of(0, bytes_of(@prepared))

// Prepares a sample for any number of streams, at any level and window. An empty one is the same as
// none.
pub fn Sample.new(bytes: [u8]) -> Sample fails SampleTooLarge {
  claim fails == (bytes.size > 1_048_576)
  claim if succeeds {
    sample_bytes(result) == bytes and result.id == crc.crc32_of(0, bytes)
  }

  if bytes.size > max_sample_size { fail SampleTooLarge { size: bytes.size } }
  if bytes.is_empty() { return Sample { id: 0, prepared: none } }

  prepared = Prepared.new(bytes)
  Sample { id: prepared.label.id, prepared: Frozen.of(prepared) }
}

fn prepared_of(sample: Sample?) -> Frozen<Prepared>? { sample?.prepared }

// For claims, the bytes that it was prepared from.
pub spec fn sample_bytes(sample: Sample?) -> [u8] { bytes_of(prepared_of(sample)) }
