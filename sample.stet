part of rolz

pub const max_sample_size = prepared.max_size

pub data SampleTooLarge { size: Size }

SampleTooLarge is Shown {
  fn text(self) -> Text {
    "a sample can have {max_sample_size} bytes, and this one has {@size}"
  }
}

// Text that counts as coming just before each page, so that pages can copy from it. It never
// changes, and copies of it share their memory. Careful: a page that's written with a sample can't
// be read without exactly the same bytes.
pub type Sample {
  // The CRC-32 of its bytes, as in gzip.
  pub readonly id: u32,
  prepared: Frozen<Prepared>?,
}
  claim @id == crc.crc32_of(0, bytes_of(@prepared))

// Prepares a sample for any number of streams, at any level and window. An empty one is the same as
// none.
pub fn Sample.new(bytes: [u8]) -> Sample fails SampleTooLarge {
  claim fails == (bytes.size > 1_048_576)
  claim if succeeds {
    sample_bytes(result) == bytes and result.id == crc.crc32_of(0, bytes)
  }

  if bytes.size > max_sample_size { fail SampleTooLarge { size: bytes.size } }
  if bytes.is_empty() { return Sample { id: 0, prepared: none } }

  ready = Prepared.new(bytes)
  Sample { id: ready.label.id, prepared: Frozen.of(ready) }
}

// For claims, the bytes that it was prepared from.
pub spec fn sample_bytes(sample: Sample?) -> [u8] { bytes_of(sample?.prepared) }
